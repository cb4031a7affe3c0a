import random
import ./lane_coding { Decoder }

fn padded(numbers: [u8]) -> List<u8> { numbers + List.filled(4 * spare_quads, u8(0)) }

// Codes a place's gaps and skips, with a model that has counted `seen` of their quads, and checks
// that they read back. It returns the size of the escapes in bytes.
fn round_trip(layout: Layout, gaps: [u8], skips: [u8], seen: Size) -> Size {
  count = layout.quad_count()
  numbers = padded(gaps + skips)
  var offsets = List<Offset>.filled(layout.padded_count(), 0)
  layout.find_skip_offsets(padded(gaps.map(gap => u8(gap > 0) * 0x80)), true, edit offsets)
  var tokens = List.filled(2 * count + spare_quads, u32(0))
  layout.find_gap_tokens(numbers, edit tokens)
  layout.find_skip_tokens(numbers[4 * count..], offsets, edit tokens[count..])

  var counts = List.filled(lane_coding.token_count, 0)
  count_into(tokens[..2 * count].first_items(seen), numbers, edit counts)
  model = model_of(counts)
  encoder = Encoder.new(model)
  var rules = copy tokens, scratch = List.filled(tokens.size + spare_quads, 0)
  escape_bytes = find_rules(encoder, tokens[..2 * count], numbers, edit scratch, edit rules)
  stream = encoder.encode(edit rules[..2 * count + layout.lanes], layout.lanes)

  decoder = Decoder.new(model, meaning_of)
  var readers = [lane_coding.Reader.new(bit_streams.Reader.new(stream, stream.size), layout.lanes)]
  var escaped = bit_streams.Reader.new(escape_bytes, escape_bytes.size)
  var runs = lane_coding.Runs.new(1, layout.lanes, count, spare_quads)
  var found = List.filled(4 * layout.padded_count(), u8(0))
  for (own_offsets, expected) in [(layout.gap_offsets(), gaps), (offsets, skips)] {
    runs.read(decoder, edit readers, own_offsets, 0)
    layout.unpack(runs.of(0), edit escaped, edit scratch, edit found)
    expect found[..expected.size] == expected
  }

  escape_bytes.size
}

test "a quad's symbol is its position in the list" {
  expect numbered_quads.size == 3_876 and last_skip_context == context_count - 2
  for symbol, quad in numbered_quads { expect symbol_of(running_sums(quad)) == symbol }
  for quad in [u32(0x0404_0404), 0x10, 0x8080_0000, 0x0100_00ff] {
    expect symbol_of(running_sums(quad)) == oversized
  }
}

test "small and large numbers read back, whatever the model has seen" {
  layout = Layout.new(9, each(1, 7, 50, 64))
  largest = each(1, 3, 6, 40, 255)
  var rng = random.new(largest)
  numbers = List.filled_by(8 * layout.quad_count(), _ => u8(rng.below(rng.below(largest + 1) + 1)))
  _ = round_trip(layout, numbers[..numbers.size / 2], numbers[numbers.size / 2..], each(0, 10_000))
}

test "common quads need no escapes" {
  layout = Layout.new(20, 16)
  numbers = [u8(0), 2, 0, 1].repeat(layout.quad_count())

  // Only the first hour's first and last gap quads, and two between them, are rare.
  expect round_trip(layout, numbers, numbers, 10_000) == 5
}

test "a symbol that stands for nothing is refused" {
  expect meaning_of(0, first_escape + escape_widths.size - 1) succeeds
  expect meaning_of(0, first_escape + escape_widths.size) fails Unreadable.malformed
}
