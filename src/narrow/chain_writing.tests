const shape = Shape { places: 2, hours: 2, forecasts: 4 }

fn drafted(values: [F32], thresholds: [F32]) -> Writer {
  var writer = Writer.new(shape)
  is_narrow = writer.draft(Header.new(shape, 0.5, thresholds), values)
  expect is_narrow
  writer
}

test "a chain's numbers, worked by hand" {
  first_place: List<F32> = [9.0, 5.0, 9.0, 5.0, 7.0, 6.0, 4.0, 4.0]
  second_place: List<F32> = [8.0, 5.0, 9.0, 6.0, 9.0, 8.0, 7.0, 6.0]
  draft = drafted(first_place + second_place, []).drafts[0]
  expect draft.first_lowests == [5, 5]

  // The first place's orders are 1, 3, 0, 2, and then a repair of that to 3, 2, 1, 0.
  expect draft.numbers[..8] == [0, 0, 4, 0, 1, 0, 2, 1]
  expect draft.numbers[8..16] == [1, 1, 0, 0, 1, 1, 0, 0]

  // The second place reuses both of them.
  expect draft.numbers[16..24] == [0, 1, 2, 1, 2, 1, 1, 1]
  expect draft.numbers[24..] == [0, 0, 0, 0, 0, 0, 0, 1]
}

test "an order that rounding would allow is repaired if it would cross a threshold" {
  values = [F32(5.2), 4.9, 7.0, 8.0].repeat(2)
  expect drafted(values, []).drafts[0].numbers[8..] == [0, 0, 0, 0, 0, 0, 0, 0]
  expect drafted(values, [5.0]).drafts[0].numbers[8..] == [1, 0, 0, 0, 0, 0, 0, 0]
}
