import cursor

const shape = Shape { places: 300, hours: 2, forecasts: 50 }

fn read_header(bytes: [u8]) -> Header {
  var input = cursor.new(bytes)
  Header.read(edit input)
}

test "a header, worked by hand" {
  header = Header.new(shape, 0.5, [2.0, 1.0, 2.0])
  var bytes = List<u8>()
  header.write(edit bytes)
  expect bytes == [0xac, 2, 2, 50, 0, 0, 0, 0x3f, 2, 0, 0, 0x80, 0x3f, 0, 0, 0, 0x40]
  expect read_header(bytes) == header
  expect header.block_count() == 19

  bytes[12] = 0x41  // The first threshold is now 16.
  expect read_header(bytes) fails Unreadable.malformed
}

test "settings that make no sense are refused" {
  expect Header.new(Shape { ..shape, places: 0 }, 1.0, []) fails :empty
  expect Header.new(Shape { ..shape, hours: 0 }, 1.0, []) fails :empty
  expect Header.new(Shape { ..shape, forecasts: 0 }, 1.0, []) fails :empty
  expect Header.new(Shape { ..shape, forecasts: 256 }, 1.0, []) fails :too_many_forecasts
  expect Header.new(shape, -0.1, []) fails :bad_error_limit
  for bad in [F32.nan(), F32.infinity()] {
    expect Header.new(shape, bad, []) fails :bad_error_limit
    expect Header.new(shape, 1.0, [5.0, bad]) fails :bad_threshold
  }
}

test "a cell's forecasts are together, and so are a place's hours" {
  expect shape.index(0, 0, 7) == 7 and shape.index(0, 1, 0) == 50 and shape.index(1, 0, 0) == 100
  expect shape.value_count() == 30_000
  expect Shape { places: 1 << 40, hours: 1 << 40, forecasts: 1 }.value_count() is none
}
