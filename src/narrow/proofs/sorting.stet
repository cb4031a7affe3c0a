// Why `sort` works. A round swaps each pair of neighbors that's out of order.

part of repairs

spec fn partner(lane: Int, parity: Int) -> Int {
  (if (lane + parity) % 2 == 0 { lane + 1 } else { lane - 1 }).clamp(0, lanes - 1)
}

// Whether a round swaps a lane with the one above it.
spec fn swaps(keys: Row, parity: Int, lane: Int) -> Bool {
  0 <= lane < lanes - 1 and lane % 2 == parity and keys[lane] > keys[lane + 1]
}

// The lane that a round fills a lane from.
spec fn source(keys: Row, parity: Int, lane: Int) -> Int {
  claim if 0 <= lane < lanes { 0 <= result < lanes }

  if swaps(keys, parity, lane) {
    lane + 1
  } else if swaps(keys, parity, lane - 1) {
    lane - 1
  } else {
    lane
  }
}

spec fn is_round(
  keys: Row,
  order: Row,
  passes: Row,
  keys_before: Row,
  order_before: Row,
  passes_before: Row,
  parity: Int,
) -> Bool {
  every lane in 0..lanes {
    from = source(keys_before, parity, lane)
    keys[lane] == keys_before[from]
      and order[lane] == order_before[from]
      and passes[lane] == passes_before[from] +% u8(from > lane)
  }
}

spec fn is_sorting(
  keys: Row,
  order: Row,
  passes: Row,
  first_keys: Row,
  first_order: Row,
  rounds: Int,
) -> Bool {
  is_repair(keys, order, passes, first_keys, first_order)
    and spares_padding(passes, first_keys)
    and has_progress(keys, rounds)
}

proof fn sorting_starts(keys: Row, order: Row) {
  claim is_sorting(keys, order, rows.zeros, keys, order, 0)

  prove every lane in 0..lanes { old_rank(rows.zeros, lane) == lane }

  prove every bar in 0..256 {
    every lane in 0..lanes + 1 { is_on_time(keys, bar, lane, 0) }
  }
}

proof fn one_more_round(
  keys: Row,
  order: Row,
  passes: Row,
  keys_before: Row,
  order_before: Row,
  passes_before: Row,
  first_keys: Row,
  first_order: Row,
  rounds: Int,
) {
  require rounds >= 0,
    is_round(keys, order, passes, keys_before, order_before, passes_before, rounds % 2)
  require is_sorting(keys_before, order_before, passes_before, first_keys, first_order, rounds)

  claim is_sorting(keys, order, passes, first_keys, first_order, rounds + 1)

  round_keeps_repair(
    keys,
    order,
    passes,
    keys_before,
    order_before,
    passes_before,
    first_keys,
    first_order,
    rounds % 2,
  )
  prove every bar in 0..256 {
    every lane in 0..lanes + 1 { is_on_time(keys, bar, lane, rounds + 1) }
  } by {
    round_makes_progress(keys, keys_before, bar, lane, rounds)
  }
}

// The passes still say where each forecast came from.

pub proof fn neighbors_keep_their_order(passes: Row, rank: Int) {
  require 0 <= rank < lanes - 1

  claim (old_rank(passes, rank) < old_rank(passes, rank + 1)) == (passes[rank] <= passes[rank + 1])

  if passes[rank] <= passes[rank + 1] {
    undoing_keeps_order(passes, rank, rank + passes[rank], rank + 1 + passes[rank + 1])
  } else {
    undoing_keeps_order(passes, rank, rank + passes[rank + 1], rank + passes[rank])
  }
}

spec fn are_swapped_passes(passes: Row, before: Row, keys: Row, parity: Int) -> Bool {
  every lane in 0..lanes {
    if swaps(keys, parity, lane) {
      before[lane] <= before[lane + 1]
        and passes[lane] == before[lane + 1] + 1
        and passes[lane + 1] == before[lane]
    } else {
      swaps(keys, parity, lane - 1) or passes[lane] == before[lane]
    }
  }
}

proof fn swaps_undo_alike(passes: Row, before: Row, keys: Row, parity: Int, moves: Int, rank: Int) {
  require are_swapped_passes(passes, before, keys, parity)
  require 0 <= moves <= lanes, not swaps(keys, parity, moves - 1)
  decreases moves

  claim undone(passes, moves, rank) == undone(before, moves, rank)

  if moves == 0 { return }
  once = rank - Int(rank < moves + before[moves - 1])
  if swaps(keys, parity, moves - 2) {
    twice = once - Int(once < moves - 1 + before[moves - 2])
    swaps_undo_alike(passes, before, keys, parity, moves - 2, twice)
  } else {
    swaps_undo_alike(passes, before, keys, parity, moves - 1, once)
  }
}

proof fn old_ranks_are_swapped(passes: Row, before: Row, keys: Row, parity: Int, lane: Int) {
  require are_swapped_passes(passes, before, keys, parity), 0 <= lane < lanes

  claim old_rank(passes, lane) == old_rank(before, source(keys, parity, lane))

  if swaps(keys, parity, lane - 1) {
    swaps_undo_alike(passes, before, keys, parity, lane - 1, lane - 1 + before[lane - 1])
  } else {
    swaps_undo_alike(passes, before, keys, parity, lane, lane + passes[lane])
  }
}

proof fn round_keeps_repair(
  keys: Row,
  order: Row,
  passes: Row,
  keys_before: Row,
  order_before: Row,
  passes_before: Row,
  first_keys: Row,
  first_order: Row,
  parity: Int,
) {
  require is_round(keys, order, passes, keys_before, order_before, passes_before, parity)
  require is_repair(keys_before, order_before, passes_before, first_keys, first_order)

  require spares_padding(passes_before, first_keys)

  claim is_repair(keys, order, passes, first_keys, first_order)
  claim spares_padding(passes, first_keys)

  prove are_passes(passes_before, lanes)
  prove every lane in 0..lanes - 1 {
    if swaps(keys_before, parity, lane) { passes_before[lane] <= passes_before[lane + 1] }
  } by {
    neighbors_keep_their_order(passes_before, lane)
  }

  prove are_swapped_passes(passes, passes_before, keys_before, parity)
  prove are_passes(passes, lanes)
  prove every forecasts in 0..lanes + 1 {
    if every lane in forecasts..lanes { first_keys[lane] == 255 } { are_passes(passes, forecasts) }
  } by {
    prove every lane in forecasts..lanes { keys_before[lane] == 255 } by {
      spare_lanes_stay(passes_before, forecasts, lane, lane)
    }
  }

  prove every lane in 0..lanes {
    old_rank(passes, lane) == old_rank(passes_before, source(keys_before, parity, lane))
  } by {
    old_ranks_are_swapped(passes, passes_before, keys_before, parity, lane)
  }

  prove every b in 0..lanes {
    every a in 0..b {
      keys[a] < keys[b] or old_rank(passes, a) < old_rank(passes, b)
    }
  }
}

// The keys get sorted. Call a key high if it reaches some bar. The highs below a lane drain upward,
// at one for every two rounds, until only those are left that have no room above.

spec fn highs_below(keys: Row, bar: Int, lane: Int) -> Int {
  claim 0 <= result <= max(lane, 0)

  if 0 < lane <= lanes {
    highs_below(keys, bar, lane - 1) + Int(keys[lane - 1] >= bar)
  } else {
    0
  }
}

spec fn is_on_time(keys: Row, bar: Int, lane: Int, rounds: Int) -> Bool {
  (highs, all) = (highs_below(keys, bar, lane), highs_below(keys, bar, lanes))
  highs <= max(all - (lanes - lane), 0) or 2 * highs <= lane + all + (1 - all % 2) - rounds
}

spec fn has_progress(keys: Row, rounds: Int) -> Bool {
  opaque
  every bar in 0..256 {
    every lane in 0..lanes + 1 { is_on_time(keys, bar, lane, rounds) }
  }
}

proof fn highs_grow_slowly(keys: Row, bar: Int, lower: Int, higher: Int) {
  require 0 <= lower <= higher <= lanes
  decreases higher

  claim 0 <= highs_below(keys, bar, higher) - highs_below(keys, bar, lower) <= higher - lower

  if lower < higher { highs_grow_slowly(keys, bar, lower, higher - 1) }
}

proof fn round_moves_highs(keys: Row, before: Row, parity: Int, bar: Int, lane: Int) {
  require 0 <= lane <= lanes,
    every at in 0..lanes { keys[at] == before[source(before, parity, at)] }
  decreases lane

  claim highs_below(keys, bar, lane)
    == if swaps(before, parity, lane - 1) {
      highs_below(before, bar, lane - 1) + Int(before[lane] >= bar)
    } else {
      highs_below(before, bar, lane)
    }

  if lane > 0 { round_moves_highs(keys, before, parity, bar, lane - 1) }
}

proof fn round_makes_progress(keys: Row, before: Row, bar: Int, lane: Int, rounds: Int) {
  require 0 <= lane <= lanes, 0 <= bar < 256, rounds >= 0, has_progress(before, rounds)
  require every at in 0..lanes { keys[at] == before[source(before, rounds % 2, at)] }

  claim is_on_time(keys, bar, lane, rounds + 1)

  round_moves_highs(keys, before, rounds % 2, bar, lane)
  round_moves_highs(keys, before, rounds % 2, bar, lanes)
  if 0 < lane < lanes and (lane - 1) % 2 == rounds % 2 {
    prove is_on_time(before, bar, lane - 1, rounds) and is_on_time(before, bar, lane + 1, rounds)
  } else {
    prove is_on_time(before, bar, lane, rounds)
  }
}

proof fn sorting_ends(keys: Row) {
  require has_progress(keys, lanes)

  claim is_sorted(keys)

  prove every lane in 1..lanes { keys[lane - 1] <= keys[lane] } by {
    highs_grow_slowly(keys, keys[lane - 1], lane + 1, lanes)
  }
}
