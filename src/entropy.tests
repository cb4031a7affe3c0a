import cursor
import leb128
import random
import ./symbols { model_of }

// Codes the tokens with a model of their own, and returns the stream and each kind of decoder.
pub fn coded(tokens: Tokens) -> (List<u8>, Decoder) {
  model = model_of(tokens)
  (Encoder.new(model).encode(tokens), Decoder.new(model, has_table: each(true, false)))
}

// Checks that the numbers read back, and returns their size in bytes.
fn round_trip(numbers: [(Context, u32)]) -> Int {
  var tokens = Tokens.new()
  for (context, number) in numbers { tokens.add(context, number) }
  (bytes, decoder) = coded(tokens)

  var reader = decoder.reader(bytes)
  for (context, number) in numbers { expect reader.next(context) == number }
  expect reader.position() == 8 * bytes.size and reader.first == 0 and reader.second == 0

  // Reading them in batches gives the same, wherever a batch ends.
  var batch_reader = decoder.reader(bytes)
  for batch in numbers.chunks(11) {
    var found = List.filled(batch.size, u32(0))
    batch_reader.fill(batch.map(pair => u8(pair.0)), edit found)
    expect found == batch.map(pair => pair.1)
  }

  bytes.size
}

test "numbers read back as they were written" (numbers: List<(Context, u32)>) {
  _ = round_trip(numbers)
}

test "every width of number reads back, mixed in a few contexts" {
  var rng = random.new(1)
  _ = round_trip(List.filled_by(20_000, i => (i % 3, u32.wrap(rng.next()) >> rng.below(32))))
}

test "a number that never varies costs nothing" {
  expect round_trip(List.filled(10_000, (5, u32(3)))) == 4
}

test "skewed numbers cost little more than their entropy" {
  var rng = random.new(2)
  numbers: List<(Context, u32)> = List.filled_by(40_000, _ => (0, u32(rng.chance(0.1))))

  // One chance in ten is 0.469 bits, which makes 2,345 bytes.
  expect round_trip(numbers) < 2_400
}

test "reading past the end is noticed" {
  var tokens = Tokens.new()
  for number in 0..100 { tokens.add(0, u32(number)) }
  (bytes, decoder) = coded(tokens)

  var whole = decoder.reader(bytes), cut = decoder.reader(bytes[..bytes.size - 1])
  for _ in 0..100 { _ = (whole.next(0), cut.next(0)) }
  expect whole.check_in_bounds() succeeds
  expect cut.check_in_bounds() fails Unreadable.malformed
}

// That `open` can't panic is proved apart from this table, so here it's made from any row that a
// file could have, which `of_counts` might never give.
test "a decoder can be made from any frequencies that add up" (cuts: List<u16>, context: u8) {
  var ends =
    cuts.first_items(symbols.symbol_count - 1).map(cut => Int(cut) % (state_count + 1)).sorted()
  ends.push(state_count)
  var bytes: List<u8> = [1, context, u8(ends.size)]
  for symbol, end in ends {
    leb128.put(edit bytes, u64(end - if symbol > 0 { ends[symbol - 1] } else { 0 }))
  }

  var input = cursor.new(bytes)
  model = Model.read(edit input)
  (tabled, compact) = (Decoder.new(model), Decoder.new(model, has_table: false))
  entries = entries_in(tabled, context)
  for symbol, frequency in model.row(context) {
    expect entries.count(entry => entry.symbol == symbol) == frequency
  }

  // A forged stream can also reach a context that its model doesn't have.
  for reached in [context, context +% 1] {
    expect entries_in(compact, reached) == entries_in(tabled, reached)
  }
}

fn entries_in(decoder: Decoder, context: Context) -> List<Entry> {
  List.filled_by(state_count, state => decoder.entry(context, u16(state)))
}

test "a decoder with no table has a table's entries, with every symbol in every context" {
  var rng = random.new(3)
  model = Model.of_counts(List.filled_by(symbols.token_count, token => {
    if token % row_size < symbols.symbol_count { 1 << rng.below(12) } else { 0 }
  }))

  (tabled, compact) = (Decoder.new(model), Decoder.new(model, has_table: false))
  for context in 0..context_count {
    expect entries_in(compact, context) == entries_in(tabled, context)
  }
}
