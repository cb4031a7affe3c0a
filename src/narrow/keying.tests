import ../header { Shape }

// Keys one place with a step of 1, and returns it with its alert rows.
fn keyed(values: [F32], forecasts: Size, thresholds: [F32]) -> (Place, List<u8>)? {
  hours = values.size / forecasts
  header = Header.new(Shape { places: 1, hours, forecasts }, 0.5, thresholds)
  var place = Place.new(hours), alert_rows = List<u8>(), keyer = Keyer.new(hours, forecasts)
  if keyer.find(header, values, [], edit place, edit alert_rows) {
    (place, alert_rows)
  } else {
    none
  }
}

test "a threshold splits its level into three keys" {
  (place, _) = keyed([9.2, 7.1, 9.0, 8.8, 10.0, 9.3], 6, [9.0, 50.0]) else panic("it's narrow")
  expect place.lowest == [7] and place.heights[0][..6] == [2, 0, 2, 2, 3, 2]
  expect place.keys[0][..7] == [4, 0, 3, 2, 5, 4, padding]
}

test "the alert rows are the ones that counting each cell gives" (
  tenths: [i8; 12],
  threshold_tenths: [i16; 3],
) {
  values = tenths.map(tenth => F32(tenth) / 10.0)
  thresholds = Set.of(threshold_tenths.map(tenth => tenth % 160))
    .keys()
    .sorted()
    .map(tenth => F32(tenth) / 10.0)
  var plain = List<u8>()
  for value in thresholds {
    threshold = alerts.Threshold.new(value)
    alert_table.write_short(values.chunks(4).map(cell => threshold.tally(cell)), edit plain)
  }

  (_, alert_rows) = keyed(values, 4, thresholds) else panic("it's narrow")
  expect alert_rows == plain
}

test "a place is only narrow if its keys and changes fit in a byte" {
  expect keyed([0.0, 254.0], 2, []) is not none and keyed([0.0, 255.0], 2, []) is none
  expect keyed([0.0, 252.0], 2, [9.0]) is not none and keyed([0.0, 253.0], 2, [9.0]) is none
  expect keyed([0.0, 127.0, -1.0], 1, []) is not none
  expect keyed([0.0, 128.0], 1, []) is none and keyed([0.0, -129.0], 1, []) is none
  expect keyed([-1e37, 1e37], 2, []) is none
}

test "a place with a value that's near the end of the even levels or past it isn't narrow" {
  expect keyed([65_281.0], 1, []) is not none and keyed([-65_281.0], 1, []) is not none
  nan = F32.from_bits(0xffff_ffff)
  value = each(
    F32(65_282),
    -65_282.0,
    4_294_967_296.0,
    F32.max_value(),
    -F32.max_value(),
    F32.infinity(),
    -F32.infinity(),
    F32.nan(),
    nan,
  )
  expect keyed([value], 1, []) is none
}
