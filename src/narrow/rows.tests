test "a scan gives running sums" (row: Row) {
  sums = running_sums(row)
  for lane in 0..lanes {
    expect sums[lane] == min(row[..lane + 1].sum(byte => Int(byte)), 255)
  }
}

test "a row is stored and loaded at any offset" (row: Row) {
  var bytes = List.filled(lanes + 4, u8(7))
  store(edit bytes, 3, row)
  expect load(bytes, 3) == row and bytes[2] == 7 and bytes[lanes + 3] == 7
}
