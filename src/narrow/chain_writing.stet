// Codes a block as four chains of four places. A chain is coded independently, and each of its
// cells reuses or repairs the rank order of the hour before or the place before. A chain has:
//
//   for each place   its first hour's lowest level, as a zigzag varint
//   the escapes      a bit stream, after a varint size
//   the symbols      a bit stream, with a run of gaps and then a run of skips for each place
//
// A cell's gaps are each level's distance above the one below it in the spread. The lowest level
// has none, so that byte holds its change from the hour before, zigzagged. The highest rank never
// skips, so that byte is 1 if the cell starts from the place before, and 0 for the hour before.
// The first hour always starts from the place before, and the first place from 0, 1, 2 and so on.

import cursor
import leb128
import ../header { Header, Shape, block_places }
import ./keying { Keyer, Place }
import ./lane_coding { Encoder, Offset, Rule, Token }
import ./quads { Layout, spare_quads }
import ./repairs { Batch, batch_size, tier_start }
import ./rows { Row }

// More places would reuse more orders, but reading one means decoding those before it in its chain.
pub const chain_places = block_places / batch_size

// A chain that's ready for the entropy coder. It has four of `numbers` for each token.
type Draft { first_lowests: List<i32> = [], numbers: List<u8> = [], tokens: List<Token> }

// One place's numbers, laid out in quads.
type Numbers { gaps: List<u8>, skips: List<u8>, starts: List<u8> }

// Holds one block at a time, and the scratch space for making it.
pub type Writer {
  pub readonly alert_rows: List<u8> = [],
  layout: Layout,
  drafts: List<Draft>,
  keyer: Keyer,
  places: List<Place>,
  orders: List<Batch>,  // each chain's latest order for each hour
  numbers: List<Numbers>,
  skip_offsets: List<Offset>,
  rules: List<Rule>,
  escaped: List<Int>,
}

pub fn Writer.new(shape: Shape) -> Writer {
  layout = Layout.new(shape.hours, shape.forecasts)
  bytes = List.filled(4 * layout.padded_count(), u8(0))
  places = min(shape.places, block_places)
  tokens = List.filled(2 * min(places, chain_places) * layout.quad_count() + spare_quads, u32(0))
  Writer {
    layout,
    drafts: List.filled(places.ceil_div(chain_places), Draft { tokens }),
    keyer: Keyer.new(shape.hours, shape.forecasts),
    places: List.filled(places, Place.new(shape.hours)),
    orders: List.filled(shape.hours, repairs.empty_batch),
    numbers: List.filled(batch_size, Numbers { gaps: bytes, skips: bytes, starts: bytes }),
    skip_offsets: List<Offset>.filled(layout.padded_count(), 0),
    rules: tokens,
    escaped: List.filled(tokens.size, 0),
  }
}

// Takes a block's values as far as tokens, in place of the last block's. It returns false if one of
// the places isn't narrow.
pub fn Writer.draft(edit self, header: Header, values: [F32]) -> Bool {
  place_size = header.shape.hours * header.shape.forecasts
  place_count = values.size / place_size
  @alert_rows.clear()
  for place in 0..place_count {
    own = values.chunk(place, place_size)
    if not @keyer.find(
      header,
      own,
      values[(place + 1) * place_size..],
      edit @places[place],
      edit @alert_rows,
    ) {
      return false
    }
  }

  for edit draft in @drafts {
    draft.first_lowests.clear()
    draft.numbers.clear()
  }

  @orders.fill([rows.counting; batch_size])
  for step in 0..min(place_count, chain_places) {
    rank_places(
      @places[..place_count],
      step,
      header.shape.forecasts,
      @layout,
      edit @orders,
      edit @numbers,
    )
    for chain in 0..(place_count - step).ceil_div(chain_places) {
      @add_place(chain, @places[chain * chain_places + step].lowest[0])
    }
  }

  true
}

// Sorts the cells of each chain's place at `step`, side by side, and finds their numbers. A chain
// that has no such place repeats the block's last, and its numbers aren't used.
simd fn rank_places(
  places: [Place],
  step: Size,
  forecasts: Size,
  layout: Layout,
  edit orders: [Batch],
  edit numbers: [Numbers],
) {
  used = keying.used_lanes(forecasts)
  highest_rank = u8(forecasts - 1)
  var chosen = [0; batch_size]
  for chain in 0..batch_size {
    chosen[chain] = min(chain * chain_places + step, places.size - 1)
  }

  for hour in 0..layout.hours {
    var keys = repairs.empty_batch, sorted = repairs.empty_batch, is_beside = [false; batch_size]
    for chain in 0..batch_size {
      own_keys = places[chosen[chain]].keys[hour]
      earlier_descents =
        repairs.count_descents(rows.pick(own_keys, orders[max(hour - 1, 0)][chain]))
      beside_descents = repairs.count_descents(rows.pick(own_keys, orders[hour][chain]))
      is_beside[chain] = beside_descents < earlier_descents
      sorted[chain] = orders[max(hour - Int(not is_beside[chain]), 0)][chain]
      keys[chain] = rows.pick(own_keys, sorted[chain])
    }

    passes = repairs.sort(edit keys, edit sorted)
    for chain in 0..batch_size {
      orders[hour][chain] = sorted[chain]
      place = places[chosen[chain]]
      change = u8(zigzag(Int(place.lowest[hour]) - place.lowest[max(hour - 1, 0)]))
      gaps = rises(rows.pick(place.heights[hour], sorted[chain]))
      key_rises = rises(keys[chain])
      starts = rows.of(rank => if key_rises[rank] != 0 { tier_start } else { 0 })
      skips = repairs.skips_of(passes[chain], starts)

      at = hour * layout.stride()
      source = u8(is_beside[chain])
      edit own = numbers[chain]
      rows.store(edit own.starts, at, starts)
      rows.store(edit own.gaps, at, rows.of(rank => {
        if rows.counting[rank] == 0 { change } else { gaps[rank] & used[rank] }
      }))

      rows.store(edit own.skips, at, rows.of(rank => {
        if rows.counting[rank] == highest_rank { source } else { skips[rank] }
      }))
    }
  }
}

inline fn rises(row: Row) -> Row {
  below = rows.shift_up(row, 1)
  rows.of(lane => row[lane] -% below[lane])
}

// Numbers 0, -1, 1, -2, 2 and so on from 0.
inline fn zigzag(number: Int) -> Int { (2 * number) ^ (number >> 63) }

fn Writer.add_place(edit self, chain: Size, first_lowest: i32) {
  edit draft = @drafts[chain]
  numbers = @numbers[chain]
  count = @layout.quad_count()
  start = draft.numbers.size / 4
  @layout.find_gap_tokens(numbers.gaps, edit draft.tokens[start..])
  @layout.find_skip_offsets(numbers.starts, start > 0, edit @skip_offsets)
  @layout.find_skip_tokens(numbers.skips, @skip_offsets, edit draft.tokens[start + count..])
  draft.numbers.extend(numbers.gaps[..4 * count])
  draft.numbers.extend(numbers.skips[..4 * count])
  draft.first_lowests.push(first_lowest)
}

// Adds to `counts` how often each token appears in the drafted block.
pub fn Writer.count_into(self, edit counts: [Int]) {
  for draft in @drafts {
    quads.count_into(draft.tokens[..draft.numbers.size / 4], draft.numbers, edit counts)
  }
}

// Appends the drafted block's chains, each after a varint size.
pub fn Writer.encode(edit self, encoder: Encoder, edit out: List<u8>) {
  var head = List<u8>()
  for draft in @drafts {
    if draft.first_lowests.is_empty() { break }

    tokens = draft.tokens[..draft.numbers.size / 4]
    escapes = quads.find_rules(encoder, tokens, draft.numbers, edit @escaped, edit @rules)
    symbols = encoder.encode(edit @rules[..tokens.size + @layout.lanes], @layout.lanes)

    head.clear()
    for lowest in draft.first_lowests { leb128.put(edit head, u64(zigzag(lowest))) }
    cursor.put_length_prefixed(edit head, escapes)
    leb128.put(edit out, u64(head.size + symbols.size))
    out.extend(head)
    out.extend(symbols)
  }
}
