type Width = Int where 0 <= it <= word_bits

test "numbers read back in the opposite order, and reading further is noticed" (
  numbers: List<(u64, Width)>,
) {
  var writer = Writer.new(numbers.sum(pair => Int(pair.1)))
  for (number, width) in reverse numbers {
    writer.put(number, width)
    writer.flush()
  }

  bytes = writer.finish()
  followed = bytes + [0xff]
  var reader = Reader.new(followed, bytes.size)
  for (number, width) in numbers { expect reader.next(width) == number % (u64(1) << width) }
  expect reader.check_in_bounds() succeeds
  _ = reader.next(1)
  expect reader.check_in_bounds() fails Unreadable.malformed
}
