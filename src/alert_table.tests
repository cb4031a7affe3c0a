import cursor

fn table_of(
  file: [u8],
  places: Size,
  hours: Size,
  threshold_count: Size,
  can_be_short: Bool = false,
) -> AlertTable {
  var input = cursor.new(file)
  found = AlertTable.read(edit input, places, hours, threshold_count, can_be_short)
  expect input.is_at_end()
  found
}

test "two rows, worked by hand" {
  var file = List<u8>()
  write([u8(5), 8, 6].map(above => Tally { above, on: 0 }), edit file)
  expect file == [5 * 16 + 2, 0b01_11_00, 0]
}

test "a short pair has no second row, and is only read where it's allowed" {
  var file = List<u8>()
  write_short([u8(5), 8, 6].map(above => Tally { above, on: 0 }), edit file)
  expect file == [5 * 16 + 2 + short_mark, 0b01_11_00]
  expect table_of(file, 1, 3, 1, can_be_short: true).tally(file, 0, 1, 0, 9).above == 8
  expect table_of(file, 1, 3, 1) fails Unreadable.malformed
}

test "every tally reads back" (counts: [[(u8, u8); 11]; 6], shift: u8) {
  series = counts.map(hours => hours.map(((first, second)) => {
    above = first >> (shift % 8)
    Tally { above, on: min(second, 255 - above) }
  }))

  var file = List<u8>()
  is_short = each(false, true)
  for tallies in series {
    if is_short { write_short(tallies, edit file) } else { write(tallies, edit file) }
  }

  found = table_of(file, 3, 11, 2, is_short)
  for i, tallies in series {
    var first_on = [u8(0); 19], first_above = [u8(0); 19]
    found.find_bounds(file, i / 2, i % 2, 255, edit first_on, edit first_above)
    for hour, tally in tallies {
      expect found.tally(file, i / 2, hour, i % 2, 255) == tally
      expect first_above[hour] == 255 - tally.above
      expect first_on[hour] == 255 - tally.above - tally.on
    }

    is_steady = tallies.all(tally => tally == Tally { above: tallies[0].above, on: 0 })
    expect found.steady_count(i / 2, i % 2) == if is_steady { tallies[0].above } else { none }
  }
}

test "a row that can't be is refused" {
  expect table_of([9, 0, 0, 0], 1, 1, 1) fails Unreadable.malformed
  expect table_of([0x80, 0x20, 0], 1, 1, 1) fails Unreadable.malformed
  expect table_of([0, 0], 1 << 56, 1, 1 << 56) fails Unreadable.malformed
}

test "a tally can't have more forecasts than there are" {
  file: List<u8> = [3 * 16, 2 * 16]
  expect table_of(file, 1, 1, 1).tally(file, 0, 0, 0, 5) == Tally { above: 3, on: 2 }
  expect table_of(file, 1, 1, 1).tally(file, 0, 0, 0, 4) fails Unreadable.malformed

  var first_on = [u8(0); 9], first_above = [u8(0); 9]
  found = table_of(file, 1, 1, 1)
  expect found.find_bounds(
    file,
    0,
    0,
    4,
    edit first_on,
    edit first_above,
  ) fails Unreadable.malformed
}
