// Decodes the chains that chain_writing.stet describes, a place at a time.

import cursor
import masks
import ../grid { Grid }
import ../header { Header }
import ../unreadable { Unreadable }
import ./bit_streams
import ./chain_writing { chain_places }
import ./keying
import ./lane_coding { Decoder, Slot }
import ./quads { Layout, spare_quads }
import ./repairs { tier_start, undo_batch_size }
import ./rows { Row, lanes }
import ./sides { Sides }

// What's left to read of one chain.
pub type Input {
  first_lowests: [Int; chain_places],
  escapes: bit_streams.Reader,
  symbols: lane_coding.Reader,
  places_read: Size = 0,
}

pub fn Input.new(header: Header, decoder: Decoder, bytes: [u8], places: Size) -> Input
    fails Unreadable {
  require places <= chain_places

  lane_count = Layout.new(header.shape.hours, header.shape.forecasts).lanes
  var input = cursor.new(bytes), first_lowests = [0; chain_places]
  escapes = {
    for place in 0..places { first_lowests[place] = unzigzag(input.varint_size()) }
    input.length_prefixed()
  } catch _ {
    fail Unreadable.malformed
  }

  Input {
    first_lowests,
    escapes: bit_streams.Reader.new(escapes),
    symbols: decoder.reader(bytes[input.position()..], lane_count),
  }
}

inline fn unzigzag(code: Size) -> Int { (code >> 1) ^ -(code & 1) }

// The place that was read last. Its lists are all padded, and are reused for the next.
pub type Place {
  layout: Layout,
  forecasts: Size,
  grid: Grid,
  sides: Sides = Sides.new(),
  first_lowest: Int = 0,
  gaps: List<u8>,
  orders: List<Row>,
  slots: List<Slot>,
  skip_offsets: List<u16>,
  starts: List<u8>,
  skips: List<u8>,
  passes: List<Row>,
  ranks: List<u8>,
  levels: List<i32>,
}

pub fn Place.new(header: Header) -> Place {
  hours = header.shape.hours
  layout = Layout.new(hours, header.shape.forecasts)
  padded_count = layout.quad_count() + spare_quads
  Place {
    layout,
    forecasts: header.shape.forecasts,
    grid: header.grid,
    gaps: List.filled(4 * padded_count, u8(0)),
    orders: List.filled(hours.round_up(undo_batch_size), rows.zeros),
    passes: List.filled(hours.round_up(undo_batch_size), rows.zeros),
    slots: List.filled(layout.lanes + padded_count, u32(0)),
    skip_offsets: List.filled(padded_count, u16(0)),
    starts: List.filled(4 * padded_count, u8(0)),
    skips: List.filled(4 * padded_count + undo_batch_size * lanes, u8(0)),
    ranks: List.filled(hours, u8(0)),
    levels: List.filled(hours, i32(0)),
  }
}

// Moves on to a chain's next place, whose sides `read_sides` has to find.
pub inline fn Place.read(edit self, edit input: Input, read_sides: fn(edit Sides) fails Unreadable)
    fails Unreadable {
  read_sides(edit @sides)
  @read_cells(edit input)
}

simd fn Place.read_cells(edit self, edit input: Input) fails Unreadable {
  is_first = input.places_read == 0
  if is_first { @orders.fill(rows.counting) }
  @first_lowest = input.first_lowests[input.places_read]
  input.places_read += 1

  layout = @layout
  run_end = layout.lanes + layout.quad_count()
  input.symbols.read_linked(layout.first_gap_contexts(), edit @slots[..run_end])
  layout.unpack(@slots[layout.lanes..], edit input.escapes, edit @gaps)

  for at in 0..4 * layout.quad_count() by lanes {
    gaps = rows.load(@gaps, at)
    rows.store(edit @starts, at, rows.of(lane => if gaps[lane] != 0 { tier_start } else { 0 }))
  }

  @sides.split_tiers(layout, edit @starts)
  layout.find_skip_offsets(@starts, not is_first, edit @skip_offsets)
  input.symbols.read_given(@skip_offsets[..layout.quad_count()], edit @slots[..run_end])
  layout.unpack(@slots[layout.lanes..], edit input.escapes, edit @skips)

  input.symbols.bits.check_in_bounds()
  input.escapes.check_in_bounds()
  find_passes(layout, @forecasts, @starts, @skips, edit @passes)
  repair_orders(layout, @forecasts, @skips, @passes, edit @orders)
}

// Turns a place's skips into passes.
simd fn find_passes(layout: Layout, forecasts: Size, starts: [u8], skips: [u8], edit passes: [Row])
    fails Unreadable {
  highest_rank = u8(forecasts - 1)
  can_skip = keying.used_lanes(forecasts - 1)
  var most = rows.zeros
  for hour in 0..layout.hours {
    at = hour * layout.stride()
    sums = repairs.passes_of(rows.load(skips, at), rows.load(starts, at))
    own = rows.of(rank => sums[rank] & can_skip[rank])
    most = rows.of(rank => max(most[rank], own[rank]))
    passes[hour] = own
  }

  if masks.bitmask_x64(rank => (most[rank] +% rows.counting[rank]) & can_skip[rank] > highest_rank)
      != 0 {
    fail :malformed
  }
}

// Turns the orders of the place before into this place's. The spare hours at the end have no
// passes.
simd fn repair_orders(
  layout: Layout,
  forecasts: Size,
  skips: [u8],
  passes: [Row],
  edit orders: [Row],
) {
  var order = orders[0]
  for first_hour in 0..layout.hours by undo_batch_size {
    own_passes = passes[first_hour..first_hour + undo_batch_size]
    var batch = [rows.zeros; undo_batch_size]
    for cell in 0..undo_batch_size { batch[cell] = own_passes[cell] }
    old_ranks = repairs.old_ranks(batch)
    edit own = orders[first_hour..first_hour + undo_batch_size]
    for cell in 0..undo_batch_size {
      source = skips[(first_hour + cell) * layout.stride() + forecasts - 1]
      sources = rows.of(_ => source)
      start = rows.of(rank => if sources[rank] != 0 { own[cell][rank] } else { order[rank] })
      order = rows.pick(start, old_ranks[cell])
      own[cell] = order
    }
  }
}

// Calls visit with each hour, its lowest level, and its gaps, which are 0 where a rank has none.
inline fn Place.each_cell(self, visit: fn(Size, i32, Row) fails Unreadable) fails Unreadable {
  used = keying.used_lanes(@forecasts)
  has_gap = rows.of(rank => if rows.counting[rank] == 0 { 0 } else { used[rank] })
  outermost = Int(keying.outermost_level(@grid))
  stride = @layout.stride()
  var lowest = @first_lowest
  for hour in 0..@layout.hours {
    gaps = rows.load(@gaps, hour * stride)
    lowest += unzigzag(@gaps[hour * stride])
    if not (-outermost <= lowest <= outermost) { fail :malformed }
    visit(hour, i32(lowest), rows.of(rank => gaps[rank] & has_gap[rank]))
  }
}

// Finds one forecast's value at each hour. That only needs the gaps up to its rank.
pub simd fn Place.find_history(edit self, forecast: u8, edit values: [F32]) fails Unreadable {
  require values.size == @layout.hours, forecast < @forecasts

  var ranks = @ranks.take(), levels = @levels.take()
  @each_cell((hour, lowest, gaps) => {
    order = @orders[hour]
    rank = u8(masks.first_set_bit(masks.bitmask_x64(lane => order[lane] == forecast)))
    height = rows.sum(rows.of(lane => if rows.counting[lane] <= rank { gaps[lane] } else { 0 }))
    if height >= keying.padding { fail Unreadable.malformed }
    ranks[hour] = rank
    levels[hour] = lowest + i32(height)
  })

  grid = @grid
  for hour, level in levels[..values.size] { values[hour] = grid.value(level) }
  @sides.keep_history(ranks, edit values)
  (@ranks, @levels) = (ranks, levels)
}

// Calls visit with each hour, its spread and its rank order.
pub inline fn Place.each_ranking(self, visit: fn(Size, [F32], [u8])) fails Unreadable {
  grid = @grid
  var spread = [F32(0); lanes]
  @each_cell((hour, lowest, gaps) => {
    heights = rows.scan(gaps, (own, lower) => own.saturating_add(lower))
    if masks.bitmask_x64(rank => heights[rank] == keying.padding) != 0 { fail Unreadable.malformed }
    for rank in 0..lanes { spread[rank] = grid.value(lowest +% i32(heights[rank])) }
    @sides.keep_spread(hour, edit spread)
    visit(hour, spread[..@forecasts], @orders[hour][..@forecasts])
  })
}

// Finds every value, by hour and then by forecast.
pub simd fn Place.find_values(self, edit values: [F32]) fails Unreadable {
  @each_ranking((hour, spread, order) => {
    edit cell = values.chunk(hour, spread.size)
    for rank, forecast in order { cell[forecast] = spread[rank] }
  })
}
