import random
import ./frequencies { Count }

// Every context lists the symbols below 100, and favors the low ones by an amount of its own.
const model = Model.of_counts(context => {
  List.filled_by(100, symbol => Count { symbol, count: 100_000 / (1 + symbol * context).pow(2) })
})

const encoder = Encoder.new(model)

const decoder =
  Decoder.new(model, (_, symbol) => Meaning { value: u16(600 * symbol), link: symbol % 4 })

const spare = 2 * word_lanes

fn encoded(runs: [List<Int>], contexts: [Int], lanes: LaneCount) -> List<u8> {
  var rules = List<Rule>()
  for run in runs {
    for at, symbol in run {
      link = if at < lanes { 0 } else { run[at - lanes] % 4 }
      rules.push(encoder.rule_for(u32((contexts[at] + link) * symbol_count + symbol)))
    }
  }

  rules.grow_by(lanes, 0)
  encoder.encode(edit rules, lanes)
}

test "runs read back, from one stream or from a group side by side" (lanes: LaneCount, seed: u16) {
  var rng = random.new(seed)
  streams = each(1, group_size)
  size = lanes * (1 + rng.below(5))
  contexts = List.filled_by(size + spare, _ => rng.below(context_count - 3))
  symbols = List.filled_by(
    streams,
    _ => List.filled_by(2, _ => List.filled_by(size, _ => rng.below(1 + rng.below(100)))),
  )
  coded = symbols.map(own => encoded(own, contexts, lanes))
  followed = coded.map(bytes => bytes + List.filled(window_size, u8(0xff)))

  var runs = Runs.new(streams, lanes, size, spare)
  var readers = List.filled_by(streams, stream => {
    Reader.new(bit_streams.Reader.new(followed[stream], coded[stream].size), lanes)
  })

  offsets: List<Offset> = contexts.map(context => u16(context * state_count))
  for run in 0..2 {
    runs.read(decoder, edit readers, offsets, 0)
    for stream, own in symbols {
      values = runs.of(stream).map(slot => Int(value_in(slot)))
      expect values == own[run].map(symbol => 600 * symbol) + List.filled(spare, 0)
    }
  }

  for reader in readers {
    expect reader.bits.position == 8 * reader.bits.size
      and reader.states[..lanes].all(state => state == 0)
  }
}

test "a group that reads far past its streams' ends is noticed" {
  bytes = List.filled(window_size + 19, u8(0xff))  // The first states just fit.
  var runs = Runs.new(group_size, 16, 320, spare)
  var readers = List.filled(group_size, Reader.new(bit_streams.Reader.new(bytes, 19), 16))
  runs.read(decoder, edit readers, List<Offset>.filled(320 + spare, 0), 0)
  expect readers[0].bits.check_in_bounds() fails
  expect runs.read(decoder, edit readers, List<Offset>.filled(320 + spare, 0), 0) fails
}

test "skewed symbols cost little more than their entropy" {
  counts = [Count { symbol: 0, count: 9 }, Count { symbol: 1, count: 1 }]
  skewed = Encoder.new(Model.of_counts(_ => counts))
  var rng = random.new(2)
  var rules = List.filled_by(40_010, _ => skewed.rule_for(u32(rng.chance(0.1))))

  // One chance in ten is 0.469 bits, which makes 2,345 bytes.
  expect skewed.encode(edit rules, 10).size < 2_400
}
