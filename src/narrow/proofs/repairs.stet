part of repairs

proof fn undoing_keeps_order(passes: Row, moves: Int, lower: Int, higher: Int) {
  require lower < higher
  decreases moves

  claim undone(passes, moves, lower) < undone(passes, moves, higher)

  if 0 < moves <= lanes {
    reach = moves + passes[moves - 1]
    undoing_keeps_order(passes, moves - 1, lower - Int(lower < reach), higher - Int(higher < reach))
  }
}

// A forecast that had no rank yet isn't the one that a lower rank took.
proof fn taken_ranks_differ(passes: Row, taken: Int, moves: Int, rank: Int) {
  require 0 <= taken < moves <= lanes
  decreases moves

  claim undone(passes, moves, rank) != old_rank(passes, taken)

  before = rank - Int(rank < moves + passes[moves - 1])
  if taken < moves - 1 {
    taken_ranks_differ(passes, taken, moves - 1, before)
  } else if before < taken + passes[taken] {
    undoing_keeps_order(passes, taken, before, taken + passes[taken])
  } else {
    undoing_keeps_order(passes, taken, taken + passes[taken], before)
  }
}

proof fn spare_lanes_stay(passes: Row, forecasts: Int, moves: Int, lane: Int) {
  require are_passes(passes, forecasts), moves <= lane, forecasts <= lane
  decreases moves

  claim undone(passes, moves, lane) == lane

  if moves > 0 { spare_lanes_stay(passes, forecasts, moves - 1, lane) }
}

pub proof fn old_ranks_are_an_order(ranks: Row, passes: Row, forecasts: Int) {
  require 0 <= forecasts <= lanes, are_passes(passes, forecasts)
  require every lane in 0..lanes { ranks[lane] == old_rank(passes, lane) }

  claim is_order(ranks, forecasts)

  prove every lane in forecasts..lanes { ranks[lane] == lane } by {
    spare_lanes_stay(passes, forecasts, lane, lane)
  }

  prove every b in 0..lanes {
    every a in 0..b { ranks[a] != ranks[b] }
  } by {
    taken_ranks_differ(passes, a, b, b + passes[b])
  }
}

// Each lane has undone the moves of the `undos` ranks below it.
spec fn is_undoing(ranks: Row, reaches: Row, passes: Row, undos: Int) -> Bool {
  opaque
  undos >= 0 and every lane in 0..lanes {
    moves = lane - undos
    moves <= ranks[lane] < lanes
      and undone(passes, moves, ranks[lane]) == old_rank(passes, lane)
      and reaches[lane] == if moves >= 0 { moves + passes[moves] + 1 } else { 0 }
  }
}

spec fn is_undo(ranks: Row, reaches: Row, ranks_before: Row, reaches_before: Row) -> Bool {
  every lane in 0..lanes {
    reaches[lane] == (if lane > 0 { reaches_before[lane - 1] } else { 0 })
      and ranks[lane]
        == if ranks_before[lane] < reaches[lane] {
          ranks_before[lane] -% 1
        } else {
          ranks_before[lane]
        }
  }
}

proof fn one_more_undo(
  ranks: Row,
  reaches: Row,
  ranks_before: Row,
  reaches_before: Row,
  passes: Row,
  undos: Int,
) {
  require is_undoing(ranks_before, reaches_before, passes, undos),
    is_undo(ranks, reaches, ranks_before, reaches_before)

  claim is_undoing(ranks, reaches, passes, undos + 1)
}

// A row that's being undone never adds up to less than an order, and only to as much at the end.
proof fn sum_shows_the_end(ranks: Row, reaches: Row, passes: Row, undos: Int) {
  require is_undoing(ranks, reaches, passes, undos), are_passes(passes, lanes)

  claim ranks.sum() >= 2016
  claim if ranks.sum() == 2016 {
    every lane in 0..lanes { ranks[lane] == old_rank(passes, lane) }
  }

  last = old_rank_row(passes, lanes)
  old_ranks_are_an_order(last, passes, lanes)
  rows.order_sum(last)
  lower_rows_sum_to_less(last, ranks, lanes)
}

spec fn old_rank_row(passes: Row, count: Int) -> Row {
  require count <= lanes
  decreases count

  claim every lane in 0..count { result[lane] == u8.wrap(old_rank(passes, lane)) }

  if count <= 0 { return rows.zeros }
  var row = old_rank_row(passes, count - 1)
  row[count - 1] = u8.wrap(old_rank(passes, count - 1))
  row
}

proof fn lower_rows_sum_to_less(lower: Row, higher: Row, count: Int) {
  require 0 <= count <= lanes, every lane in 0..lanes { lower[lane] <= higher[lane] }
  decreases count

  claim lower[..count].sum() <= higher[..count].sum()
  claim if lower[..count].sum() == higher[..count].sum() {
    every lane in 0..count { lower[lane] == higher[lane] }
  }

  if count > 0 { lower_rows_sum_to_less(lower, higher, count - 1) }
}

proof fn sums_show_the_end(ranks: UndoBatch, reaches: UndoBatch, passes: UndoBatch, undos: Int) {
  require every cell in 0..undo_batch_size {
    is_undoing(ranks[cell], reaches[cell], passes[cell], undos) and are_passes(passes[cell], lanes)
  }

  require ranks.sum(row => row.sum()) == undo_batch_size * 2016

  claim every cell in 0..undo_batch_size {
    every lane in 0..lanes { ranks[cell][lane] == old_rank(passes[cell], lane) }
  }

  prove every cell in 0..undo_batch_size {
    ranks[cell].sum() >= 2016
      and (ranks[cell].sum() > 2016
        or every lane in 0..lanes { ranks[cell][lane] == old_rank(passes[cell], lane) })
  } by {
    sum_shows_the_end(ranks[cell], reaches[cell], passes[cell], undos)
  }

  prove every count in 0..undo_batch_size + 1 {
    total = ranks[..count].sum(row => row.sum())
    total >= 2016 * count
      and (total > 2016 * count or every cell in 0..count { ranks[cell].sum() == 2016 })
  }
}

// A fold either has reached the start of its tier, or has the passes that its lanes added.
proof fn folds_are_passes(
  marked: Row,
  skips: Row,
  starts: Row,
  passes: Row,
  rank: Int,
  doublings: Int,
) {
  require are_skips(skips, starts, passes, rank + 1), 0 <= doublings <= 6
  require every lane in 0..lanes { marked[lane] == skips[lane] | starts[lane] }
  decreases doublings

  spec sum = rows.folded(marked, rank, 1 << doublings, add_in_tier)
  spec own = passes.get(rank) else 0

  claim sum == tier_start + own or sum == own - (passes.get(rank - (1 << doublings)) else 0)

  if doublings > 0 {
    half = 1 << (doublings - 1)
    folds_are_passes(marked, skips, starts, passes, rank, doublings - 1)
    folds_are_passes(marked, skips, starts, passes, rank - half, doublings - 1)
  }
}

pub proof fn moving_keeps_order(order: Row, start: Row, passes: Row, forecasts: Int) {
  require is_order(start, forecasts), are_passes(passes, forecasts), is_moved(order, start, passes)

  claim is_order(order, forecasts)

  ranks = old_rank_row(passes, lanes)
  old_ranks_are_an_order(ranks, passes, forecasts)
  rows.picking_keeps_order(order, start, ranks, forecasts)
}
