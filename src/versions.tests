import cursor

test "just the numbers from 1 to 4 are versions" {
  number = u8(each(0..256))
  expect Version.numbered(number)?.number == if 1 <= number <= 4 { number } else { none }
}

test "each set of features has its version and bytes, and reads back from them" {
  (has_narrow_blocks, has_mean_alerts, number, block_version) =
    each((false, false, 1, 0), (true, false, 2, 0), (false, true, 3, 1), (true, true, 3, 2))
  features = Features { has_narrow_blocks, has_mean_alerts }
  var bytes = List<u8>()
  features.write(edit bytes)
  expect features.version().number == number
  expect bytes == List.filled(Int(has_mean_alerts), u8(block_version))

  var input = cursor.new(bytes)
  expect Features.read(edit input, features.version()) == features and input.is_at_end()
}
