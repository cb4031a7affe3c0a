import random
import ./entropy { coded }

const hours = 3

fn slots_of(cell: Size) -> Slots { Slots.new(cell / hours, cell % hours) }

fn tokens_of(cells: [List<F32>]) -> Tokens {
  var writer = Writer.new(hours, cells[0].size), tokens = Tokens.new()
  for cell, values in cells {
    var ranks = empty_row
    for forecast, value in values { ranks[forecast] = u8(values.count(other => other < value)) }
    writer.write(slots_of(cell), values.sorted(), ranks, edit tokens)
  }

  tokens
}

fn symbols_of(cells: [List<F32>]) -> List<u16> {
  tokens_of(cells).tokens.map(token => token % symbols.row_size)
}

fn read_orders(tokens: Tokens, cells: [List<F32>]) -> List<List<u8>> {
  (bytes, decoder) = coded(tokens)
  var reader = Reader.new(hours, cells[0].size), input = decoder.reader(bytes)
  var orders = List<List<u8>>()
  for cell, values in cells {
    reader.read(slots_of(cell), values.sorted(), edit input)
    orders.push(reader.slots[cell % hours].forecasts)
  }

  orders
}

fn expect_right_orders(cells: [List<F32>]) {
  for cell, order in read_orders(tokens_of(cells), cells) {
    expect order.map(forecast => cells[cell][forecast]) == cells[cell].sorted()
    expect order.sorted() == List.filled_by(order.size, i => u8(i))
  }
}

test "a repair, worked by hand" {
  // The low tier passes over forecast 0 to take 1, and then over 2 as well to take 3.
  cells: List<List<F32>> = [[9.0, 5.0, 9.0, 5.0]]
  expect symbols_of(cells) == [0, 2, 1, 1, 0, 0]
  expect read_orders(tokens_of(cells), cells) == [[1, 3, 0, 2]]
}

test "the hour before's order is reused while it still fits" {
  cells: List<List<F32>> = [[3.0, 2.0, 1.0], [7.0, 7.0, 4.0], [8.0, 8.0, 8.0]]
  expect symbols_of(cells).last_items(4) == [0, 0, 0, 0]
  expect read_orders(tokens_of(cells), cells) == [[2, 1, 0], [2, 1, 0], [2, 1, 0]]
}

test "the place before's order is reused where it fits better" {
  place: List<List<F32>> = [[1.0, 2.0, 3.0], [3.0, 2.0, 1.0], [2.0, 3.0, 1.0]]
  expect symbols_of(place + place).last_items(6) == [0, 0, 1, 0, 1, 0]
}

test "each forecast reads back in its own tier" (first: [u8; 6], rest: List<[u8; 6]>) {
  expect_right_orders(([first] + rest).map(cell => cell.map(value => F32(value % 4))))
}

test "any number of forecasts reads back, with few ties or many" {
  size = each(1, 2, 50, 63, 64, 65, 128, 129, 255)
  distinct_values = each(3, 40, 100_000)
  var rng = random.new(size)
  expect_right_orders(
    List.filled_by(7, _ => List.filled_by(size, _ => F32(rng.below(distinct_values))))
  )
}

test "the largest order can be reversed" {
  expect_right_orders([List.filled_by(max_forecasts, i => F32(-i))])
}

test "a source, an activity or a skip that can't be is refused" {
  var tokens = Tokens.new()
  (source, activity, skip) = each((u32(2), u32(1), u32(1)), (0, 16, 1), (0, 1, 2))
  tokens.add(source_context, source)
  tokens.add(activity_context, activity)
  for number in [skip, 0] {
    tokens.add(contexts_per_activity + starts_tier + ends_tier, number)
  }

  expect read_orders(tokens, [[1.0, 2.0]]) fails Unreadable.malformed
}

test "a repair of a single forecast is refused" {
  var tokens = Tokens.new()
  tokens.add(source_context, 0)
  tokens.add(activity_context, 1)
  expect read_orders(tokens, [[1.0]]) fails Unreadable.malformed
}
