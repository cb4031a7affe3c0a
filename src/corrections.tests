import ../helpers/numbers { finite }

const twos = Grid.new(1.0)
const shape = Shape { places: 1, hours: 4, forecasts: 8 }

// Applies every correction, or one forecast's, to the same values.
fn applied(bytes: [u8], rounded: [F32], only: Size? = none) -> List<F32> {
  var values = copy rounded
  each_at_place(bytes, shape, only, (_, hour, correction) => {
    values[hour] = correction.apply(values[hour], twos)
  })

  values
}

test "a forecast's corrections, worked by hand" {
  rounded: List<F32> = [2.0, 4.0, 6.0, 8.0]
  corrected: List<F32> = [2.0, 3.5, 6.0, 8.3]
  var bytes = List<u8>()
  write(7, [2.9, 3.499, 6.1, 8.3], rounded, corrected, twos, edit bytes)
  expect bytes == [7, 8, 1, 0xc0, 1, 0, 0xcd, 0xcc, 0x04, 0x41]
  expect applied(bytes, rounded) == corrected and applied(bytes, rounded, 7) == corrected
  expect applied(bytes, rounded, 6) == rounded
}

test "a correction moves a value, and never past its original" (value: F32, limit: F32) {
  (original, own_grid) = (finite(value), Grid.new(finite(limit).abs()))
  rounded = own_grid.value(own_grid.level(original))
  moved = Correction.toward(original, rounded, own_grid).apply(rounded, own_grid)
  expect min(original, rounded) <= moved <= max(original, rounded)
  expect moved != rounded or original == rounded
}

test "corrections that no encoder could have written are refused" {
  bytes: List<u8> = each(
    [8, 2, 0, 1],                    // There's no such forecast.
    [0, 4, 2, 1, 1, 1],              // There's no such hour.
    [0, 6, 0, 0, 0, 0, 0x80, 0x7f],  // The value is infinite.
    [0, 3, 0, 0, 0],
    [0, 3, 0, 1],
    [0],
  )
  expect applied(bytes, [2.0, 4.0, 6.0, 8.0]) fails Unreadable.malformed
}
