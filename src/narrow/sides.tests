import cursor
import ../header { Shape }

test "it moves values as applying every threshold in turn does" (
  tenths: [[i8; 5]; 3],
  threshold_tenths: List<i16>,
) {
  thresholds = threshold_tenths.map(tenth => F32(tenth % 200) / 10.0)
  header = Header.new(Shape { places: 1, hours: 3, forecasts: 5 }, 4.0, thresholds)
  originals = tenths.map(cell => cell.sorted().map(tenth => F32(tenth) / 10.0))
  rounded = originals.map(cell => cell.map(value => header.grid.value(header.grid.level(value))))
  var file = List<u8>(), plain = copy rounded
  for threshold in header.thresholds {
    tallies = originals.map(cell => threshold.tally(cell))
    alert_table.write(tallies, edit file)
    for hour, tally in tallies { threshold.keep_sides(tally, edit plain[hour]) }
  }

  var input = cursor.new(file), sides = Sides.new(3)
  sides.read(header, AlertTable.read(edit input, 1, 3, header.thresholds.size), file, 0)
  for hour in 0..3 {
    var spread = [F32(0); lanes]
    spread[..5].copy_from(rounded[hour])
    sides.keep_cell(hour, rows.counting, edit spread)
    expect spread[..5] == plain[hour]
  }

  var history = [rounded[0][4], rounded[1][0], rounded[2][2]]
  sides.keep_history([4, 0, 2], edit history)
  expect history == [plain[0][4], plain[1][0], plain[2][2]]
}
