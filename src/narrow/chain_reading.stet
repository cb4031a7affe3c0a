// Decodes the chains that chain_writing.stet describes, a place at a time.

part proofs/chain_reading

import cursor
import masks
import ../alert_table { AlertTable }
import ../grid { Grid }
import ../header { Header, Shape }
import ../neighbors { cell_of }
import ../unreadable { Unreadable }
import ./bit_streams
import ./chain_writing { chain_places }
import ./keying
import ./lane_coding { Decoder, Offset, Runs, group_size }
import ./quads { Layout, spare_quads }
import ./repairs { are_passes, tier_start, undo_batch_size }
import ./rows { Row, is_order, lanes }
import ./sides { Sides }

// Where a chain is in the file, and which places it has.
pub data Chain { start: Size, end: Size, first_place: Size, places: Size }
  where start <= end and places <= chain_places

pub fn can_be_narrow(shape: Shape) -> Bool {
  shape.forecasts <= lanes and quads.Hours.of(shape.hours) is not none
}

// Starts loading a share of the chain's bytes. There's a share for each of its places.
inline fn Chain.prefetch(self, file: [u8], share: Size) {
  for at in @start + share * cache_line..@end by chain_places * cache_line { file.prefetch(at) }
}

const cache_line = 64

// What chains are read from, and with.
pub data Source { file: [u8], header: read Header, table: read AlertTable, decoder: read Decoder }
  where can_be_narrow(header.shape)
    and table.places == header.shape.places
    and table.threshold_count == header.thresholds.size

// Decodes chains as far as `last_place`, and calls visit with each place. They're decoded in
// groups, so the places don't come in order.
pub inline fn each_place(
  source: Source,
  chains: [Chain],
  last_place: Size,
  visit: fn(Size, Place) fails Unreadable,
) fails Unreadable {
  require last_place < source.header.shape.places
  proved require every chain in chains { chain.end <= source.file.size }

  var group = Group.new(source.header, min(chains.size, group_size))
  for first in 0..chains.size by group_size {
    invariant group.is_for(source.header, min(chains.size, group_size))

    own = chains[first..].first_items(group_size)
    var inputs = Inputs.new(source, own)
    for step in 0..chain_places {
      invariant group.is_for(source.header, min(chains.size, group_size))
        and inputs.symbols.size == own.size

      // Only the last chain can end early.
      count = own.find_where(chain => step >= chain.places or chain.first_place + step > last_place)
        else own.size
      if count == 0 { break }
      prove every chain in own[..count] { chain.first_place + step <= last_place }
      group.read_symbols(source, own[..count], step, edit inputs)
      for index, chain in own[..count] {
        invariant group.is_for(source.header, min(chains.size, group_size))
          and inputs.symbols.size == own.size
        invariant every other in 0..count {
          group.places[other].has_sides_of(source, own[other].first_place + step)
        }

        if chains.get(first + group_size + index) is some(upcoming) {
          upcoming.prefetch(source.file, step)
        }

        group.finish_place(index, step, edit inputs)

        // So `Place.value_is_restored` applies to each value that's found there.
        prove group.places[index].is_for(source.header)
          and group.places[index].has_sides_of(source, chain.first_place + step)
        visit(chain.first_place + step, group.places[index])
      }
    }
  }
}

// What's left to read of each chain in a group.
type Inputs {
  first_lowests: List<Int>,  // `chain_places` for each chain
  escapes: List<bit_streams.Reader>,
  symbols: List<lane_coding.Reader>,
}
  claim @escapes.size == @symbols.size and @first_lowests.size == chain_places * @symbols.size
  claim every lowest in @first_lowests { lowest.abs() <= 1 << 56 }

fn Inputs.new(source: Source, chains: [Chain]) -> Inputs fails Unreadable {
  proved require every chain in chains { chain.end <= source.file.size }

  claim if succeeds { result.symbols.size == chains.size }

  lane_count = Layout.new(source.header.shape.hours, source.header.shape.forecasts).lanes
  var first_lowests = List<Int>()
  var escapes = List<bit_streams.Reader>()
  var symbols = List<lane_coding.Reader>()
  for chain in chains {
    invariant every lowest in first_lowests { lowest.abs() <= 1 << 56 }

    var input = cursor.new(source.file[chain.start..chain.end])
    escapes_size = {
      for step in 0..chain_places {
        first_lowests.push(if step < chain.places { unzigzag(input.varint_size()) } else { 0 })
      }

      input.length_prefixed().size
    } catch _ {
      fail Unreadable.malformed
    }

    symbols_start = chain.start + input.position()
    escapes.push(bit_streams.Reader.new(source.file[symbols_start - escapes_size..], escapes_size))
    bits = bit_streams.Reader.new(source.file[symbols_start..], chain.end - symbols_start)
    symbols.push(lane_coding.Reader.new(bits, lane_count))
  }

  Inputs { first_lowests, escapes, symbols }
}

inline fn unzigzag(code: Size) -> Int { (code >> 1) ^ -(code & 1) }

// The place that was read last in a chain. Its lists are padded, and are reused for the next.
pub type Place {
  pub readonly layout: Layout,
  pub readonly forecasts: Size,
  grid: Grid,
  sides: Sides,
  first_lowest: Int = 0,
  gaps: List<u8>,
  starts: List<u8>,
  orders: List<Row>,
}
  where 1 <= forecasts <= lanes
    and sides.hours == layout.hours
    and forecasts <= layout.stride()
    and gaps.size == starts.size == 4 * layout.padded_count()
    and orders.size == layout.hours.round_up(undo_batch_size)
  claim @first_lowest.abs() <= 1 << 56
  // Whatever bytes it was read from, each rank order has every forecast once.
  claim every order in @orders { is_order(order, @forecasts) }

spec fn Place.is_for(self, header: Header) -> Bool {
  @forecasts == header.shape.forecasts
    and @layout.hours == header.shape.hours
    and @layout.lanes == @forecasts.ceil_div(4)
    and identical(@grid, header.grid)
}

// Whether its ranks' sides are those that the alert table has for a place.
spec fn Place.has_sides_of(self, source: Source, place: Int) -> Bool {
  @sides.are_for(source.header, source.table, source.file, place)
}

fn Place.new(header: Header) -> Place {
  require can_be_narrow(header.shape)

  claim result.is_for(header)

  layout = Layout.new(header.shape.hours, header.shape.forecasts)
  Place {
    layout,
    forecasts: header.shape.forecasts,
    grid: header.grid,
    sides: Sides.new(layout.hours),
    gaps: List.filled(4 * layout.padded_count(), u8(0)),
    starts: List.filled(4 * layout.padded_count(), u8(0)),
    orders: List.filled(layout.hours.round_up(undo_batch_size), rows.counting),
  }
}

// A place of each of some chains, and the scratch space for reading them.
type Group {
  layout: Layout,
  places: List<Place>,
  runs: Runs,
  gap_offsets: List<Offset>,
  skip_offsets: List<Offset>,
  escaped: List<Int>,
  skips: List<u8>,
  passes: List<Row>,
} where passes.size == layout.hours.round_up(undo_batch_size)
  claim every hour in @layout.hours..@passes.size { @passes[hour] == rows.zeros }
  claim @runs.streams == @places.size <= group_size and @runs.size == @layout.quad_count()
  claim @runs.stride == @runs.lanes + @layout.padded_count()
  claim @gap_offsets.size == @layout.padded_count()
    and @skip_offsets.size == @places.size * @layout.padded_count()
  claim @escaped.size == @layout.padded_count() + spare_quads
  claim @skips.size == 4 * @layout.padded_count() + undo_batch_size * lanes
  claim every place in @places { place.layout == @layout }

spec fn Group.is_for(self, header: Header, chains: Int) -> Bool {
  @places.size == chains and every place in @places { place.is_for(header) }
}

fn Group.new(header: Header, chains: Size) -> Group {
  require can_be_narrow(header.shape), chains <= group_size

  claim result.is_for(header, chains)

  layout = Layout.new(header.shape.hours, header.shape.forecasts)
  Group {
    layout,
    places: List.filled_by(chains, _ => Place.new(header)),
    runs: Runs.new(chains, layout.lanes, layout.quad_count(), spare_quads),
    gap_offsets: layout.gap_offsets(),
    skip_offsets: List<Offset>.filled(chains * layout.padded_count(), 0),
    escaped: List.filled(layout.padded_count() + spare_quads, 0),
    skips: List.filled(4 * layout.padded_count() + undo_batch_size * lanes, u8(0)),
    passes: List.filled(layout.hours.round_up(undo_batch_size), rows.zeros),
  }
}

// Reads the gaps of each chain's place at `step`, and leaves its skips' symbols in `runs`.
fn Group.read_symbols(edit self, source: Source, chains: [Chain], step: Size, edit inputs: Inputs)
    fails Unreadable {
  require 1 <= chains.size <= min(@places.size, inputs.symbols.size)
  proved require @is_for(source.header, @places.size)
  proved require every chain in chains { chain.first_place + step < source.header.shape.places }

  claim @is_for(source.header, old @places.size) and inputs.symbols.size == old inputs.symbols.size
  claim if succeeds {
    every index, chain in chains {
      @places[index].has_sides_of(source, chain.first_place + step)
    }
  }

  layout = @layout
  @runs.read(source.decoder, edit inputs.symbols[..chains.size], @gap_offsets, 0)
  for index, chain in chains {
    invariant every place in @places { place.is_for(source.header) and place.layout == layout }
    invariant every done in 0..index {
      @places[done].has_sides_of(source, chains[done].first_place + step)
    }

    edit place = @places[index]
    layout.unpack(@runs.of(index), edit inputs.escapes[index], edit @escaped, edit place.gaps)
    place.sides.read(source.header, source.table, source.file, chain.first_place + step)
    place.find_starts()
    layout.find_skip_offsets(
      place.starts,
      step > 0,
      edit @skip_offsets.chunk(index, layout.padded_count()),
    )
  }

  @runs.read(
    source.decoder,
    edit inputs.symbols[..chains.size],
    @skip_offsets,
    layout.padded_count(),
  )
}

simd fn Place.find_starts(edit self) {
  proved require @sides.are_within(@forecasts)

  claim identical(self, Place { ..old self, starts: @starts })
  claim every hour in 0..@layout.hours {
    every rank in 1..@forecasts {
      at = hour * @layout.stride() + rank
      @starts[at] == if @gaps[at] != 0 or @sides.part(hour, rank) { tier_start } else { 0 }
    }
  }

  for row in 0..(4 * @layout.quad_count()).ceil_div(lanes) {
    invariant every done in 0..row * lanes {
      @starts[done] == if @gaps[done] != 0 { tier_start } else { 0 }
    }

    at = row * lanes
    gaps = rows.load(@gaps, at)
    rows.store(edit @starts, at, rows.of(lane => if gaps[lane] != 0 { tier_start } else { 0 }))
  }

  if @forecasts > 1 {
    @sides.split_tiers(@layout, edit @starts, proof_only(@forecasts))
  }
}

// Finds the rank orders of a place whose symbols have been read.
fn Group.finish_place(edit self, index: Size, step: Size, edit inputs: Inputs) fails Unreadable {
  require index < min(@places.size, inputs.symbols.size), step < chain_places

  claim @places.size == old @places.size and inputs.symbols.size == old inputs.symbols.size
  claim every other, place in @places {
    before = (old @places)[other]
    identical(place, Place { ..before, first_lowest: place.first_lowest, orders: place.orders })
  }

  @layout.unpack(@runs.of(index), edit inputs.escapes[index], edit @escaped, edit @skips)
  inputs.symbols[index].bits.check_in_bounds()
  inputs.escapes[index].check_in_bounds()

  edit place = @places[index]
  place.first_lowest = inputs.first_lowests[index * chain_places + step]
  if step == 0 { place.orders.fill(rows.counting) }
  find_passes(@layout, place.forecasts, place.starts, @skips, edit @passes)
  repair_orders(@layout, place.forecasts, @skips, @passes, edit place.orders)
}

spec fn are_from_skips(passes: Row, skips: [u8], starts: [u8], forecasts: Int) -> Bool {
  opaque
  every sent: Row {
    if are_passes(sent, forecasts) and repairs.are_skips(skips, starts, sent, forecasts - 1) {
      passes == sent
    }
  }
}

// Turns a place's skips into passes.
simd fn find_passes(layout: Layout, forecasts: Size, starts: [u8], skips: [u8], edit passes: [Row])
    fails Unreadable {
  require min(starts.size, skips.size) >= (layout.hours - 1) * layout.stride() + lanes
  require 1 <= forecasts <= lanes, passes.size >= layout.hours

  claim passes[layout.hours..] == (old passes)[layout.hours..]
  claim if succeeds {
    every hour in 0..layout.hours { are_passes(passes[hour], forecasts) }
  }

  // They're the passes that the encoder's skips were made from.
  claim every hour in 0..layout.hours {
    if succeeds {
      are_from_skips(
        passes[hour],
        skips[hour * layout.stride()..],
        starts[hour * layout.stride()..],
        forecasts,
      )
    }
  }

  highest_rank = u8(forecasts - 1)
  can_skip = keying.used_lanes(forecasts - 1)
  var most = rows.zeros
  for hour in 0..layout.hours {
    invariant passes[layout.hours..] == (old passes)[layout.hours..]
    invariant every rank in 0..lanes {
      most[rank] < tier_start and (rank < forecasts - 1 or most[rank] == 0)
    }

    invariant every done in 0..hour {
      every rank in 0..lanes { passes[done][rank] <= most[rank] }
    }

    invariant every done in 0..hour {
      are_from_skips(
        passes[done],
        skips[done * layout.stride()..],
        starts[done * layout.stride()..],
        forecasts,
      )
    }

    at = hour * layout.stride()
    (own_skips, own_starts) = (rows.load(skips, at), rows.load(starts, at))
    sums = repairs.passes_of(own_skips, own_starts)
    own = rows.of(rank => sums[rank] & can_skip[rank])
    prove every sent: Row {
      if are_passes(sent, forecasts)
          and repairs.are_skips(skips[at..], starts[at..], sent, forecasts - 1) {
        own == sent
      }
    } by {
      prove every rank in 0..forecasts - 1 { sums[rank] == sent[rank] } by {
        prove repairs.are_skips(own_skips, own_starts, sent, rank + 1)
      }
    }

    prove are_from_skips(own, skips[at..], starts[at..], forecasts)
    most = rows.of(rank => max(most[rank], own[rank]))
    passes[hour] = own
  }

  furthest = rows.of(rank => (most[rank] +% rows.counting[rank]) & can_skip[rank])
  if masks.bitmask_x64(rank => furthest[rank] > highest_rank) != 0 { fail :malformed }
  prove every rank in 0..lanes { furthest[rank] <= highest_rank }
  prove are_passes(most, forecasts)
}

// Whether an hour's order is what its passes make of the place before's, or of the hour before's.
spec fn is_repaired(
  orders: [Row],
  before: [Row],
  passes: [Row],
  hour: Int,
  is_beside: Bool,
) -> Bool {
  0 <= hour < orders.size
    and orders.size == before.size == passes.size
    and repairs.is_moved(
      orders[hour],
      if is_beside or hour == 0 { before[hour] } else { orders[hour - 1] },
      passes[hour],
    )
}

// Turns the orders of the place before into this place's. The spare hours at the end have no
// passes.
simd fn repair_orders(
  layout: Layout,
  forecasts: Size,
  skips: [u8],
  passes: [Row],
  edit orders: [Row],
) {
  require 1 <= forecasts <= lanes, layout.hours > 0
  require passes.size == orders.size == layout.hours.round_up(undo_batch_size)
  proved require every row in passes { are_passes(row, forecasts) }
  proved require every row in orders { is_order(row, forecasts) }
  require forecasts <= layout.stride(),
    skips.size >= (layout.hours + undo_batch_size) * layout.stride()

  claim every row in orders { is_order(row, forecasts) }
  claim every hour in 0..layout.hours {
    is_repaired(
      orders,
      old orders,
      passes,
      hour,
      skips[hour * layout.stride() + forecasts - 1] != 0,
    )
  }

  var order = orders[0]
  for group in 0..orders.size / undo_batch_size {
    invariant order == orders[max(group * undo_batch_size - 1, 0)]
    invariant every later in group * undo_batch_size..orders.size {
      orders[later] == (old orders)[later]
    }

    invariant is_order(order, forecasts) and every row in orders { is_order(row, forecasts) }

    first_hour = group * undo_batch_size
    own_passes = passes[first_hour..first_hour + undo_batch_size]
    var batch = [rows.zeros; undo_batch_size]
    for cell in 0..undo_batch_size { batch[cell] = own_passes[cell] }
    old_ranks = repairs.old_ranks(batch)
    for cell in 0..undo_batch_size {
      invariant order == orders[max(first_hour + cell - 1, 0)]

      invariant every done in 0..first_hour + cell {
        is_repaired(
          orders,
          old orders,
          passes,
          done,
          skips[done * layout.stride() + forecasts - 1] != 0,
        )
      }

      source = skips[(first_hour + cell) * layout.stride() + forecasts - 1]
      sources = rows.of(_ => source)
      beside = orders[first_hour + cell]
      start = rows.of(rank => if sources[rank] != 0 { beside[rank] } else { order[rank] })
      prove start == if source != 0 { beside } else { order }
      order = rows.pick(start, old_ranks[cell])
      proof repairs.old_ranks_are_an_order(old_ranks[cell], batch[cell], forecasts)
      proof rows.picking_keeps_order(order, start, old_ranks[cell], forecasts)
      orders[first_hour + cell] = order
    }
  }
}

// The lowest level after some hours, and then a rank's height above its hour's lowest.
spec fn Place.lowest_after(self, hours: Int) -> Int {
  if hours <= 0 { return @first_lowest }
  @lowest_after(hours - 1) + unzigzag(@gaps.get((hours - 1) * 4 * @layout.lanes) else 0)
}

spec fn Place.height(self, hour: Int, rank: Int) -> Int {
  if rank <= 0 { return 0 }
  @height(hour, rank - 1) + (@gaps.get(hour * 4 * @layout.lanes + rank) else 0)
}

// Whether a forecast has its rank's value at an hour. That's the value of the rank's level, moved
// to the rank's sides.
pub spec fn Place.has_value(self, hour: Int, forecast: Int, value: F32) -> Bool {
  opaque
  0 <= hour < @layout.hours and any rank in 0..@forecasts {
    @orders[hour][rank] == forecast and @is_value_of_rank(hour, rank, value)
  }
}

spec fn Place.is_value_of_rank(self, hour: Int, rank: Int, value: F32) -> Bool {
  level = @lowest_after(hour + 1) + @height(hour, rank)
  level.abs() <= @grid.edge_level
    and @sides.are_kept(hour, rank, @grid.even_value(i32(level)), value)
}

// Goes through a place's hours in order.
type Cells { gaps: [u8], stride: Size, has_gap: Row, outermost: i32, lowest: Int }

inline fn Place.cells(self) -> Cells {
  used = keying.used_lanes(@forecasts)
  Cells {
    gaps: @gaps,
    stride: @layout.stride(),
    has_gap: rows.of(rank => if rows.counting[rank] == 0 { 0 } else { used[rank] }),
    outermost: keying.outermost_level(@grid),
    lowest: @first_lowest,
  }
}

// Returns an hour's lowest level, and its gaps, which are 0 where a rank has none.
inline fn Cells.next(edit self, hour: Size, place: ProofOnly<Place>) -> (i32, Row)
    fails Unreadable {
  proved require @are_at(place, hour)

  claim if succeeds {
    @are_at(place, hour + 1) and result.0 == @lowest and @lowest.abs() <= @outermost
  }

  claim if succeeds { place.are_gaps(hour, result.1) }

  (gaps, has_gap) = (rows.load(@gaps, hour * @stride), @has_gap)
  @lowest += unzigzag(@gaps[hour * @stride])
  if not (-Int(@outermost) <= @lowest <= @outermost) { fail :malformed }

  own = rows.of(rank => gaps[rank] & has_gap[rank])

  // These steps save the prover a long search.
  prove hour * @stride == hour * 4 * place.layout.lanes
  prove every rank in 1..place.forecasts { own[rank] == gaps[rank] }
  prove every rank in 1..place.forecasts {
    own[rank] == place.gaps[hour * 4 * place.layout.lanes + rank]
  }

  (i32(@lowest), own)
}

// Finds one forecast's value at each hour. That only needs the gaps up to its rank.
pub simd fn Place.find_history(self, forecast: u8, edit values: [F32]) fails Unreadable {
  require values.size == @layout.hours, forecast < @forecasts

  claim if succeeds {
    every hour, value in values { @has_value(hour, forecast, value) }
  }

  var ranks = List.filled(values.size, u8(0)), levels = List.filled(values.size, i32(0))
  var cells = @cells()
  for hour in 0..values.size {
    invariant every done in 0..hour {
      ranks[done] < @forecasts
        and @orders[done][ranks[done]] == forecast
        and levels[done] == @lowest_after(done + 1) + @height(done, ranks[done])
        and Int(levels[done]).abs() <= @grid.edge_level
    }

    (lowest, gaps) = cells.next(hour, proof_only(self))
    rank = rows.rank_of(@orders[hour], forecast, proof_only(@forecasts))
    height = rows.sum_through(gaps, rank)
    proof @gaps_add_up(hour, gaps, rank)
    if height >= keying.padding { fail Unreadable.malformed }
    ranks[hour] = rank
    levels[hour] = lowest + i32(height)
  }

  grid = @grid
  for hour, level in levels {
    invariant every done in 0..hour { identical(values[done], grid.even_value(levels[done])) }

    values[hour] = grid.even_value(level)
  }

  @sides.keep_history(ranks, edit values)
}

// Finds every value, by hour and then by forecast.
pub fn Place.find_values(self, edit values: [F32]) fails Unreadable {
  require values.size == @layout.hours * @forecasts

  claim if succeeds {
    every hour in 0..@layout.hours { @has_values(hour, cell_of(values, @forecasts, hour)) }
  }

  // A crossed threshold takes a whole row's work for each cell, however few forecasts it has. A
  // history only takes one lane's.
  if 2 * @forecasts <= min(@sides.crossed, lanes / 2) {
    @find_each_history(edit values)
  } else {
    @find_each_cell(edit values)
  }
}

fn Place.find_each_history(self, edit values: [F32]) fails Unreadable {
  require values.size == @layout.hours * @forecasts

  claim if succeeds {
    every hour in 0..@layout.hours { @has_values(hour, cell_of(values, @forecasts, hour)) }
  }

  var histories = List<List<F32>>()
  for forecast in 0..@forecasts {
    invariant @are_histories(histories)

    var history = List.filled(@layout.hours, F32(0))
    @find_history(u8(forecast), edit history)
    histories.push(history)
  }

  var cell = [F32(0); lanes]
  for hour in 0..@layout.hours {
    invariant every done in 0..hour { @has_values(done, cell_of(values, @forecasts, done)) }

    for forecast, history in histories { cell[forecast] = history[hour] }
    store_cell(cell, @forecasts, hour, edit values)
  }
}

// Whether these are the first forecasts' values at each hour.
spec fn Place.are_histories(self, histories: [List<F32>]) -> Bool {
  every forecast, history in histories {
    history.size == @layout.hours
      and every hour, value in history { @has_value(hour, forecast, value) }
  }
}

simd fn Place.find_each_cell(self, edit values: [F32]) fails Unreadable {
  require values.size == @layout.hours * @forecasts

  claim if succeeds {
    every hour in 0..@layout.hours { @has_values(hour, cell_of(values, @forecasts, hour)) }
  }

  (grid, forecasts) = (@grid, @forecasts)
  all_ranks = invert(@orders[..@layout.hours], forecasts)
  var highest = rows.zeros, cells = @cells()
  for hour in 0..@layout.hours {
    invariant cells.are_at(self, hour)
    invariant if highest[lanes - 1] < keying.padding {
      every done in 0..hour { @has_values(done, cell_of(values, forecasts, done)) }
    }

    (lowest, gaps) = cells.next(hour, proof_only(self))
    spread = rows.running_sums(gaps)
    highest = rows.of(rank => max(highest[rank], spread[rank]))
    ranks = rows.load(all_ranks, hour * lanes)
    heights = rows.pick(spread, ranks)
    var cell = [F32(0); lanes]
    for lane in 0..lanes { cell[lane] = grid.even_value(lowest +% i32(heights[lane])) }

    @sides.keep_cell(hour, ranks, edit cell)
    prove if spread[lanes - 1] < keying.padding { @has_values(hour, cell[..forecasts]) } by {
      prove every forecast in 0..forecasts { @has_value(hour, forecast, cell[forecast]) } by {
        rank = Int(ranks[forecast])
        prove rank < forecasts and @orders[hour][rank] == forecast
        @gaps_add_up(hour, gaps, rank)
        prove gaps[..rank + 1].sum() <= gaps[..lanes].sum()
        prove heights[forecast] == @height(hour, rank) < keying.padding
        prove @is_value_of_rank(hour, rank, cell[forecast])
      }
    }

    store_cell(cell, forecasts, hour, edit values)
  }

  if highest[lanes - 1] == keying.padding { fail :malformed }
}

pub spec fn Place.has_values(self, hour: Int, cell: [F32]) -> Bool {
  cell.size == @forecasts and every forecast, value in cell { @has_value(hour, forecast, value) }
}

// The lanes that have no forecast are overwritten by the next hour's.
inline fn store_cell(cell: [F32; lanes], forecasts: Size, hour: Size, edit values: [F32]) {
  require forecasts <= lanes, hour * forecasts + forecasts <= values.size

  claim identical(cell_of(values, forecasts, hour), cell[..forecasts])
  claim identical(values[..hour * forecasts], (old values)[..hour * forecasts])

  edit rest = values[hour * forecasts..]
  if rest.size >= lanes {
    for lane in 0..lanes { rest[lane] = cell[lane] }
  } else {
    rest[..forecasts].copy_from(cell[..forecasts])
  }
}

// Returns a row for each order, with each forecast's rank.
inline fn invert(orders: [Row], forecasts: Size) -> List<u8> {
  proved require every order in orders { is_order(order, forecasts) }

  claim result.size == orders.size * lanes + 256
  claim every hour, order in orders {
    are_ranks_in(result[hour * lanes..hour * lanes + lanes], order, forecasts)
  }

  // A byte can reach past its own row, so this is padded to need no guards.
  var ranks = List.filled(orders.size * lanes + 256, u8(0))
  for hour, order in orders {
    invert_one(order, forecasts, edit ranks[hour * lanes..][..256])
  }

  ranks
}

inline fn invert_one(order: Row, forecasts: Size, edit ranks: [u8]) {
  require ranks.size == 256
  proved require is_order(order, forecasts)

  claim are_ranks_in(ranks[..lanes], order, forecasts)

  proof rows.order_has_each_once(order, forecasts)
  for group in 0..lanes / 4 {
    if 4 * group >= forecasts { break }
    for rank in 4 * group..4 * group + 4 {
      invariant every done in 0..rank { ranks[order[done]] == done }

      ranks[order[rank]] = u8(rank)
    }
  }
}

// Calls visit with each hour's spread and rank order.
pub inline fn Place.each_ranking(self, visit: fn([F32], [u8])) fails Unreadable {
  var values = List.filled(@layout.hours * @forecasts, F32(0))
  @find_values(edit values)
  for hour in 0..@layout.hours {
    order = @orders[hour][..@forecasts]
    proof rows.order_has_each_once(@orders[hour], @forecasts)
    cell = values.chunk(hour, @forecasts)
    visit(order.map(forecast => cell[forecast]), order)
  }
}
