part of chain_writing

// What `repairs.sort` leaves of a cell.
spec fn is_ranked(
  keys: Row,
  order: Row,
  passes: Row,
  start: Row,
  own_keys: Row,
  forecasts: Int,
) -> Bool {
  opaque
  repairs.is_sorted(keys)
    and repairs.are_passes(passes, forecasts)
    and repairs.is_moved(order, start, passes)
    and (every rank in 0..lanes { keys[rank] == own_keys[order[rank] % lanes] })
    and every rank in 1..lanes {
      keys[rank - 1] < keys[rank] or passes[rank - 1] <= passes[rank]
    }
}

proof fn sorting_ranks(
  keys: Row,
  order: Row,
  passes: Row,
  start_keys: Row,
  start: Row,
  place: Place,
  hour: Size,
  hours: Size,
  forecasts: Size,
) {
  require hour < hours, place.is_sortable(hours, forecasts), is_order(start, forecasts)
  require start_keys == rows.pick(place.keys[hour], start),
    repairs.spares_padding(passes, start_keys)
  require repairs.is_sorted(keys), repairs.is_repair(keys, order, passes, start_keys, start)

  claim is_order(order, forecasts)
    and is_ranked(keys, order, passes, start, place.keys[hour], forecasts)

  repairs.moving_keeps_order(order, start, passes, forecasts)
  prove every rank in 1..lanes {
    keys[rank - 1] < keys[rank] or passes[rank - 1] <= passes[rank]
  } by {
    repairs.neighbors_keep_their_order(passes, rank - 1)
  }
}

spec fn CellNumbers.are_for(
  self,
  place: Place,
  hour: Int,
  keys: Row,
  order: Row,
  passes: Row,
  is_beside: Bool,
  forecasts: Int,
) -> Bool {
  if not (0 <= hour < place.lowest.size and 1 <= forecasts <= lanes) { return false }

  heights = rows.pick(place.heights[hour], order)
  @gaps[0] == zigzag(place.lowest[hour] - place.lowest[max(hour - 1, 0)])
    and @skips[forecasts - 1] == u8(is_beside)
    and (@starts[0] == 0 or @starts[0] == tier_start)
    and (every rank in 1..forecasts {
      @gaps[rank] == heights[rank] -% heights[rank - 1]
        and @starts[rank] == if keys[rank] == keys[rank - 1] { 0 } else { tier_start }
    })
    and every rank in 0..forecasts - 1 {
      @skips[rank]
        == passes[rank] -% if rank > 0 and @starts[rank] == 0 { passes[rank - 1] } else { 0 }
    }
}

proof fn numbers_make_a_cell(
  cell: CellNumbers,
  stride: Int,
  place: Place,
  hour: Size,
  hours: Size,
  forecasts: Size,
  keys: Row,
  order: Row,
  passes: Row,
  is_beside: Bool,
  earlier: Row,
  beside: Row,
) {
  require hour < hours,
    forecasts <= stride <= lanes,
    place.is_sortable(hours, forecasts),
    is_order(order, forecasts)
  require cell.are_for(place, hour, keys, order, passes, is_beside, forecasts)
  require is_ranked(
    keys,
    order,
    passes,
    if is_beside { beside } else { earlier },
    place.keys[hour],
    forecasts,
  )

  claim is_cell(
    cell.gaps[..stride],
    cell.skips[..stride],
    cell.starts[..stride],
    place,
    hour,
    forecasts,
    order,
    earlier,
    beside,
  )

  heights = rows.pick(place.heights[hour], order)
  prove keys == rows.pick(place.keys[hour], order)
  prove every rank in 1..forecasts {
    keys[rank - 1] <= keys[rank] and heights[rank - 1] <= heights[rank]
  }

  prove every rank in 0..forecasts { heights[0] <= heights[rank] }
  rows.order_has_each_once(order, forecasts)
  prove keying.has_zero(place.heights[hour], forecasts)
}

// Whether the hours before this one are as they were.
spec fn Numbers.extend(self, before: Numbers, hour: Int, stride: Int) -> Bool {
  at = hour * stride
  0 <= at <= @gaps.size == before.gaps.size
    and @gaps[..at] == before.gaps[..at]
    and @skips[..at] == before.skips[..at]
    and @starts[..at] == before.starts[..at]
}

proof fn one_more_hour(
  numbers: Numbers,
  before: Numbers,
  hour: Size,
  layout: Layout,
  place: Place,
  forecasts: Int,
  chain: Int,
  orders: [Batch],
  orders_before: [Batch],
  first_orders: [Batch],
) {
  require before.have_hours(hour, layout, place, forecasts, chain, orders_before, first_orders)
  require numbers.extend(before, hour, 4 * layout.lanes), 0 <= chain < batch_size
  require hour < orders.size, orders.size == orders_before.size == first_orders.size
  require every done in 0..hour { orders[done] == orders_before[done] },
    orders_before[hour] == first_orders[hour]
  require numbers.have_cell(
    4 * layout.lanes,
    place,
    hour,
    forecasts,
    orders[hour][chain],
    orders_before[max(hour - 1, 0)][chain],
    orders_before[hour][chain],
  )

  claim numbers.have_hours(hour + 1, layout, place, forecasts, chain, orders, first_orders)

  stride = 4 * layout.lanes
  prove every done in 0..hour {
    cell_of(numbers.gaps, stride, done) == cell_of(before.gaps, stride, done)
      and cell_of(numbers.skips, stride, done) == cell_of(before.skips, stride, done)
      and cell_of(numbers.starts, stride, done) == cell_of(before.starts, stride, done)
  }
}

// Result: in a cell's numbers, each rank has the level and the sides of the forecast that holds it,
// and a tier starts just where one of those changes. README.md rests on this, though nothing calls
// it.
pub proof fn ranks_have_own_values(
  gaps: [u8],
  skips: [u8],
  starts: [u8],
  place: Place,
  hour: Size,
  order: Row,
  earlier: Row,
  beside: Row,
  header: Header,
  values: [F32],
  rank: Size,
) {
  spec forecasts = header.shape.forecasts
  spec cell = cell_of(values, forecasts, hour)

  require place.is_for(header, values),
    hour < header.shape.hours,
    rank < forecasts,
    cell.size == forecasts
  require is_cell(gaps, skips, starts, place, hour, forecasts, order, earlier, beside)

  claim place.lowest[hour] + gaps[1..rank + 1].sum() == header.grid.even_level(cell[order[rank]])
  claim every threshold in header.thresholds {
    threshold.counts(cell).side_of(forecasts, rank) == threshold.side_of(cell[order[rank]])
  }

  claim if rank > 0 {
    (starts[rank] != 0)
      == (gaps[rank] != 0
        or keying.are_parted(header.thresholds, cell[order[rank - 1]], cell[order[rank]]))
  }

  (keys, heights) = (place.keys[hour], place.heights[hour])
  prove is_order(order, forecasts) and forecasts <= gaps.size == starts.size
  prove every at in 0..forecasts { order[at] < forecasts }
  prove every at in 1..forecasts {
    keys[order[at - 1]] <= keys[order[at]]
      and gaps[at] == heights[order[at]] - heights[order[at - 1]]
      and (starts[at] == 0) == (keys[order[at - 1]] == keys[order[at]])
  }

  prove every at in 0..forecasts { gaps[1..at + 1].sum() == heights[order[at]] }

  sorted = order[..forecasts].map(forecast => cell.get(forecast) else 0.0)
  prove rank_order.is_order(order[..forecasts])
  prove every threshold in header.thresholds {
    threshold.counts(cell).side_of(forecasts, rank) == threshold.side_of(cell[order[rank]])
  } by {
    threshold.counts_give_sides(sorted, rank)
    rank_order.order_keeps_count(order[..forecasts], cell, sorted, value => value > threshold.value)
    rank_order.order_keeps_count(
      order[..forecasts],
      cell,
      sorted,
      value => value == threshold.value,
    )
  }
}
