// Codes a block as four chains of four places. A chain is coded independently, and each of its
// cells reuses or repairs the rank order of the hour before or the place before. A chain has:
//
//   for each place   its first hour's lowest level, as a zigzag varint
//   the escapes      a bit stream, after a varint size
//   the symbols      a bit stream, with a run of gaps and then a run of skips for each place
//
// A cell's gaps are each level's distance above the one below it in the spread. The lowest level
// has none, so that byte holds its change from the hour before, zigzagged. The highest rank never
// skips, so that byte is 1 if the cell starts from the place before, and 0 for the hour before.
// The first hour always starts from the place before, and the first place from 0, 1, 2 and so on.

part proofs/chain_writing

import cursor
import leb128
import ../alert_table
import ../header { Header, Shape, block_places }
import ../neighbors { cell_of }
import ../rank_order
import ./keying { Keyer, Place }
import ./lane_coding { Encoder, Offset, Rule, Token }
import ./quads { Layout, spare_quads }
import ./repairs { Batch, batch_size, tier_start }
import ./rows { Row, is_order, lanes }

// More places would reuse more orders, but reading one means decoding those before it in its chain.
pub const chain_places = block_places / batch_size

// A chain that's ready for the entropy coder. It has four of `numbers` for each token.
type Draft { first_lowests: List<i32> = [], numbers: List<u8> = [], tokens: List<Token> }

// One place's numbers, laid out in quads.
type Numbers { gaps: List<u8>, skips: List<u8>, starts: List<u8> }
  where skips.size == gaps.size and starts.size == gaps.size

// Holds one block at a time, and the scratch space for making it.
pub type Writer {
  pub readonly alert_rows: List<u8> = [],
  layout: Layout,
  drafts: List<Draft>,
  keyer: Keyer,
  places: List<Place>,
  orders: List<Batch>,  // each chain's latest order for each hour
  numbers: List<Numbers>,
  skip_offsets: List<Offset>,
  rules: List<Rule>,
  escaped: List<Int>,
}

pub fn Writer.new(shape: Shape) -> Writer {
  layout = Layout.new(shape.hours, shape.forecasts)
  bytes = List.filled(4 * layout.padded_count(), u8(0))
  places = min(shape.places, block_places)
  tokens = List.filled(2 * min(places, chain_places) * layout.quad_count() + spare_quads, u32(0))
  Writer {
    layout,
    drafts: List.filled(places.ceil_div(chain_places), Draft { tokens }),
    keyer: Keyer.new(shape.hours, shape.forecasts),
    places: List.filled(places, Place.new(shape.hours)),
    orders: List.filled(shape.hours, repairs.empty_batch),
    numbers: List.filled(batch_size, Numbers { gaps: bytes, skips: bytes, starts: bytes }),
    skip_offsets: List<Offset>.filled(layout.padded_count(), 0),
    rules: tokens,
    escaped: List.filled(tokens.size + spare_quads, 0),
  }
}

// Takes a block's values as far as tokens, in place of the last block's. It returns false if one of
// the places isn't narrow.
pub fn Writer.draft(edit self, header: Header, values: [F32]) -> Bool {
  require header.shape.forecasts <= lanes,
    @layout == Layout.new(header.shape.hours, header.shape.forecasts)

  spec size = header.shape.hours * header.shape.forecasts

  claim if result {
    alert_table.are_rows_of_places(@alert_rows, header, values, values.size / size)
  }

  claim if result {
    every place in 0..values.size / size {
      @places[place].is_for(header, cell_of(values, size, place))
    }
  }

  place_size = header.shape.hours * header.shape.forecasts
  place_count = values.size / place_size
  @alert_rows.clear()
  for place in 0..place_count {
    invariant place <= @places.size
      and alert_table.are_rows_of_places(@alert_rows, header, values, place)

    spec before = @alert_rows
    own = values.chunk(place, place_size)
    if not @keyer.find(
      header,
      own,
      values[(place + 1) * place_size..],
      edit @places[place],
      edit @alert_rows,
    ) {
      return false
    }

    proof alert_table.next_place(@alert_rows, before, header, values, place)
  }

  prove every place in 0..place_count {
    @places[place].is_sortable(header.shape.hours, header.shape.forecasts)
  } by {
    @places[place].can_be_sorted(header, cell_of(values, size, place))
  }

  for edit draft in @drafts {
    draft.first_lowests.clear()
    draft.numbers.clear()
  }

  @orders.fill([rows.counting; batch_size])
  for step in 0..min(place_count, chain_places) {
    rank_places(
      @places[..place_count],
      step,
      header.shape.forecasts,
      @layout,
      edit @orders,
      edit @numbers,
    )
    for chain in 0..(place_count - step).ceil_div(chain_places) {
      @add_place(chain, @places[chain * chain_places + step].lowest[0])
    }
  }

  true
}

// Whether some gaps and skips stand for a cell. They give an order that sorts its keys, as a repair
// of one of its neighbors' orders, and each rank's height is that of the forecast that holds it.
spec fn is_cell(
  gaps: [u8],
  skips: [u8],
  starts: [u8],
  place: Place,
  hour: Int,
  forecasts: Int,
  order: Row,
  earlier: Row,
  beside: Row,
) -> Bool {
  opaque
  if not (0 <= hour < place.lowest.size
      and 1 <= forecasts <= gaps.size
      and skips.size == starts.size == gaps.size) {
    return false
  }

  if not is_order(order, forecasts) { return false }

  (keys, heights) = (rows.pick(place.keys[hour], order), rows.pick(place.heights[hour], order))
  start = if skips[forecasts - 1] != 0 { beside } else { earlier }
  gaps[0] == zigzag(place.lowest[hour] - place.lowest[max(hour - 1, 0)])
    and heights[0] == 0
    and (every rank in 1..forecasts {
      keys[rank - 1] <= keys[rank]
        and gaps[rank] == heights[rank] - heights[rank - 1]
        and (starts[rank] == 0) == (keys[rank - 1] == keys[rank])
    })
    and any passes: Row {
      repairs.are_passes(passes, forecasts)
        and repairs.are_skips(skips, starts, passes, forecasts - 1)
        and repairs.is_moved(order, start, passes)
    }
}

spec fn Numbers.have_cell(
  self,
  stride: Int,
  place: Place,
  hour: Int,
  forecasts: Int,
  order: Row,
  earlier: Row,
  beside: Row,
) -> Bool {
  is_cell(
    cell_of(@gaps, stride, hour),
    cell_of(@skips, stride, hour),
    cell_of(@starts, stride, hour),
    place,
    hour,
    forecasts,
    order,
    earlier,
    beside,
  )
}

// Whether the numbers stand for the first hours of a chain's place, whose orders were `before`.
spec fn Numbers.have_hours(
  self,
  hours: Int,
  layout: Layout,
  place: Place,
  forecasts: Int,
  chain: Int,
  orders: [Batch],
  before: [Batch],
) -> Bool {
  opaque
  hours <= orders.size == before.size and 0 <= chain < batch_size and every hour in 0..hours {
    earlier = if hour > 0 { orders[hour - 1][chain] } else { before[0][chain] }
    @have_cell(
      4 * layout.lanes,
      place,
      hour,
      forecasts,
      orders[hour][chain],
      earlier,
      before[hour][chain],
    )
  }
}

spec fn are_orders(batch: Batch, forecasts: Int) -> Bool {
  every order in batch { is_order(order, forecasts) }
}

// Sorts the cells of each chain's place at `step`, side by side, and finds their numbers. A chain
// that has no such place repeats the block's last, and its numbers aren't used.
simd fn rank_places(
  places: [Place],
  step: Size,
  forecasts: Size,
  layout: Layout,
  edit orders: [Batch],
  edit numbers: [Numbers],
) {
  require step < places.size,
    1 <= forecasts <= layout.stride(),
    orders.size == layout.hours,
    numbers.size == batch_size
  proved require every place in places { place.is_sortable(layout.hours, forecasts) }
  proved require every batch in orders { are_orders(batch, forecasts) }

  claim every batch in orders { are_orders(batch, forecasts) }
  claim every chain, own in numbers { own.gaps.size == (old numbers)[chain].gaps.size }
  claim every chain, own in numbers {
    own.have_hours(
      layout.hours,
      layout,
      places[min(chain * chain_places + step, places.size - 1)],
      forecasts,
      chain,
      orders,
      old orders,
    )
  }

  used = keying.used_lanes(forecasts)
  last = places.size - 1
  for hour in 0..layout.hours {
    invariant every batch in orders { are_orders(batch, forecasts) }
    invariant every later in hour..orders.size { orders[later] == (old orders)[later] }
    invariant every chain, own in numbers {
      own.have_hours(
        hour,
        layout,
        places[min(chain * chain_places + step, last)],
        forecasts,
        chain,
        orders,
        old orders,
      )
    }

    var keys = repairs.empty_batch, sorted = repairs.empty_batch, is_beside = [false; batch_size]
    for chain in 0..batch_size {
      own_keys = places[min(chain * chain_places + step, last)].keys[hour]
      earlier_descents =
        repairs.count_descents(rows.pick(own_keys, orders[max(hour - 1, 0)][chain]))
      beside_descents = repairs.count_descents(rows.pick(own_keys, orders[hour][chain]))
      is_beside[chain] = beside_descents < earlier_descents
      sorted[chain] = orders[max(hour - Int(not is_beside[chain]), 0)][chain]
      keys[chain] = rows.pick(own_keys, sorted[chain])
    }

    spec before = orders
    spec unsorted_keys = keys
    spec unsorted = sorted
    passes = repairs.sort(edit keys, edit sorted)
    prove every chain in 0..batch_size {
      is_order(sorted[chain], forecasts)
        and is_ranked(
          keys[chain],
          sorted[chain],
          passes[chain],
          unsorted[chain],
          places[min(chain * chain_places + step, last)].keys[hour],
          forecasts,
        )
    } by {
      sorting_ranks(
        keys[chain],
        sorted[chain],
        passes[chain],
        unsorted_keys[chain],
        unsorted[chain],
        places[min(chain * chain_places + step, last)],
        hour,
        layout.hours,
        forecasts,
      )
    }

    orders[hour] = sorted
    spec numbers_before = numbers
    for chain in 0..batch_size {
      place = places[min(chain * chain_places + step, last)]
      cell = CellNumbers.new(
        place,
        hour,
        keys[chain],
        sorted[chain],
        passes[chain],
        is_beside[chain],
        used,
        forecasts,
      )
      numbers[chain].store(hour, layout.stride(), cell)
      proof numbers_make_a_cell(
        cell,
        layout.stride(),
        place,
        hour,
        layout.hours,
        forecasts,
        keys[chain],
        sorted[chain],
        passes[chain],
        is_beside[chain],
        before[max(hour - 1, 0)][chain],
        before[hour][chain],
      )
      proof one_more_hour(
        numbers[chain],
        numbers_before[chain],
        hour,
        layout,
        place,
        forecasts,
        chain,
        orders,
        before,
        old orders,
      )
    }
  }
}

data CellNumbers { gaps: Row, skips: Row, starts: Row }

// Finds a cell's numbers, from its sorted keys and the order and passes that go with them.
inline fn CellNumbers.new(
  place: Place,
  hour: Size,
  keys: Row,
  order: Row,
  passes: Row,
  is_beside: Bool,
  used: Row,
  forecasts: Size,
) -> CellNumbers {
  require hour < place.lowest.size, 1 <= forecasts <= lanes
  proved require every lane in 0..forecasts { used[lane] == 0xff }

  claim result.are_for(place, hour, keys, order, passes, is_beside, forecasts)

  change = u8(zigzag(Int(place.lowest[hour]) - place.lowest[max(hour - 1, 0)]))
  gaps = rises(rows.pick(place.heights[hour], order))
  key_rises = rises(keys)
  starts = rows.of(rank => if key_rises[rank] != 0 { tier_start } else { 0 })
  skips = repairs.skips_of(passes, starts)
  (highest_rank, source) = (u8(forecasts - 1), u8(is_beside))
  CellNumbers {
    gaps: rows.of(rank => if rows.counting[rank] == 0 { change } else { gaps[rank] & used[rank] }),
    skips: rows.of(rank => if rows.counting[rank] == highest_rank { source } else { skips[rank] }),
    starts,
  }
}

// The lanes past `stride` are overwritten by the next hour's.
inline fn Numbers.store(edit self, hour: Size, stride: Size, cell: CellNumbers) {
  require stride <= lanes

  claim @gaps.size == old @gaps.size and @extend(old self, hour, stride)
  claim cell_of(@gaps, stride, hour) == cell.gaps[..stride]
  claim cell_of(@skips, stride, hour) == cell.skips[..stride]
  claim cell_of(@starts, stride, hour) == cell.starts[..stride]

  rows.store(edit @starts, hour * stride, cell.starts)
  rows.store(edit @gaps, hour * stride, cell.gaps)
  rows.store(edit @skips, hour * stride, cell.skips)
}

inline fn rises(row: Row) -> Row {
  claim every lane in 1..lanes { result[lane] == row[lane] -% row[lane - 1] }

  below = rows.shift_up(row, 1)
  rows.of(lane => row[lane] -% below[lane])
}

// Numbers 0, -1, 1, -2, 2 and so on from 0.
inline fn zigzag(number: Int) -> Int { (2 * number) ^ (number >> 63) }

fn Writer.add_place(edit self, chain: Size, first_lowest: i32) {
  edit draft = @drafts[chain]
  numbers = @numbers[chain]
  count = @layout.quad_count()
  start = draft.numbers.size / 4
  @layout.find_gap_tokens(numbers.gaps, edit draft.tokens[start..])
  @layout.find_skip_offsets(numbers.starts, start > 0, edit @skip_offsets)
  @layout.find_skip_tokens(numbers.skips, @skip_offsets, edit draft.tokens[start + count..])
  draft.numbers.extend(numbers.gaps[..4 * count])
  draft.numbers.extend(numbers.skips[..4 * count])
  draft.first_lowests.push(first_lowest)
}

// Adds to `counts` how often each token appears in the drafted block.
pub fn Writer.count_into(self, edit counts: [Int]) {
  for draft in @drafts {
    quads.count_into(draft.tokens[..draft.numbers.size / 4], draft.numbers, edit counts)
  }
}

// Appends the drafted block's chains, each after a varint size.
pub fn Writer.encode(edit self, encoder: Encoder, edit out: List<u8>) {
  var head = List<u8>()
  for draft in @drafts {
    if draft.first_lowests.is_empty() { break }

    tokens = draft.tokens[..draft.numbers.size / 4]
    escapes = quads.find_rules(encoder, tokens, draft.numbers, edit @escaped, edit @rules)
    symbols = encoder.encode(edit @rules[..tokens.size + @layout.lanes], @layout.lanes)

    head.clear()
    for lowest in draft.first_lowests { leb128.put(edit head, u64(zigzag(lowest))) }
    cursor.put_length_prefixed(edit head, escapes)
    leb128.put(edit out, u64(head.size + symbols.size))
    out.extend(head)
    out.extend(symbols)
  }
}
