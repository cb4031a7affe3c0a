import random
import ./frequencies { Count }

// Contexts 0 to 3 are for linked runs. Every context lists the symbols below 100, and favors the
// low ones by an amount of its own.
fn sample_model() -> Model {
  Model.of_counts(context => {
    List.filled_by(100, symbol => Count { symbol, count: 100_000 / (1 + symbol * context).pow(2) })
  })
}

const model = sample_model()
const encoder = Encoder.new(model)

const decoder = Decoder.new(model, (context, symbol) => {
  Meaning { value: u16(600 * symbol), next: if context < 4 { symbol % 4 } else { 0 } }
})

fn encoded(tokens: [Token], lanes: LaneCount) -> List<u8> {
  var scratch = tokens + List.filled(lanes, u32(0))
  encoder.encode(edit scratch, lanes, (_, token) => token / symbol_count * symbol_count + 99)
}

fn symbols_in(slots: [Slot], lanes: LaneCount) -> List<Int> {
  slots[lanes..].map(slot => Int(value_in(slot)) / 600)
}

test "a linked run and a given one read back, with a stand-in for what isn't listed" (
  lanes: LaneCount,
  numbers: List<u8>,
) {
  symbols = numbers.first_items(numbers.size / lanes * lanes).map(number => Int(number % 110))
  coded = symbols.map(symbol => min(symbol, 99))
  linked = List.filled_by(symbols.size, at => if at < lanes { 3 } else { coded[at - lanes] % 4 })
  given = List.filled_by(symbols.size, at => 4 + at % (context_count - 4))
  contexts = linked + given
  bytes = encoded(
    List.filled_by(
      contexts.size,
      at => u32(contexts[at] * symbol_count + symbols[at % symbols.size]),
    ),
    lanes,
  )

  var reader = decoder.reader(bytes, lanes), slots = List.filled(lanes + symbols.size, u32(0))
  reader.read_linked([3; 16], edit slots)
  expect symbols_in(slots, lanes) == coded
  reader.read_given(given.map(context => u16(context * state_count)), edit slots)
  expect symbols_in(slots, lanes) == coded
  expect reader.bits.position == 8 * bytes.size and reader.states == [0; 16]
}

test "skewed symbols cost little more than their entropy" {
  counts = [Count { symbol: 0, count: 9 }, Count { symbol: 1, count: 1 }]
  var rng = random.new(2), tokens = List.filled_by(40_010, _ => u32(rng.chance(0.1)))
  skewed = Encoder.new(Model.of_counts(_ => counts))

  // One chance in ten is 0.469 bits, which makes 2,345 bytes.
  expect skewed.encode(edit tokens, 10, (_, token) => token).size < 2_400
}
