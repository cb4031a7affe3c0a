import ./entropy { coded }

const hours = 3

fn slots_of(cell: Size) -> Slots { Slots.new(cell / hours, cell % hours) }

fn tokens_of(spreads: [List<i32>]) -> Tokens {
  var coder = Coder.new(hours, spreads[0].size), tokens = Tokens.new()
  for cell, spread in spreads { coder.write(slots_of(cell), spread, edit tokens) }
  tokens
}

fn read_back(spreads: [List<i32>], highest: i32 = i32.max_value()) -> List<List<i32>> {
  (bytes, decoder) = coded(tokens_of(spreads))
  var coder = Coder.new(hours, spreads[0].size), reader = decoder.reader(bytes)
  var found = List.filled(spreads.size, List.filled(spreads[0].size, i32(0)))
  for cell in 0..spreads.size {
    coder.read(slots_of(cell), edit reader, highest, edit found[cell])
  }

  found
}

type Level = i32 where it >= -i32.max_value()

test "spreads read back as they were written" (first: [Level; 5], rest: List<[Level; 5]>) {
  size = each(1, 2, 5)
  spreads = ([first] + rest).map(levels => levels[..size].map(level => i32(level)).sorted())
  expect read_back(spreads) == spreads
}

test "a spread is stored as a change and some gaps" {
  tokens = tokens_of([[3, 3, 5], [2, 3, 3]]).tokens
  expect tokens.map(token => token % symbols.row_size) == [6, 0, 2, 1, 1, 0]

  // The first spread is 2 wide, and its gaps of 0 and 2 count twice, for want of another neighbor.
  contexts = tokens[3..].map(token => Int(token) / symbols.row_size)
  expect contexts == [lowest_context, 2 * width_classes, 2 * width_classes + 3]
}

test "a level that's out of range is refused" {
  expect read_back([[-9, 9]], 9) succeeds
  expect read_back([[-10, 9]], 9) fails Unreadable.malformed
  expect read_back([[-9, 10]], 9) fails Unreadable.malformed
}

test "a gap's class is its width in bits, up to the last class" (gap_size: u32) {
  expect width_class(gap_size) == min(gap_size.bit_width(), width_classes - 1)
}
