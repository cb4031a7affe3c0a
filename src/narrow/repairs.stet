// Repairs a neighbor's rank order so that it fits a cell, with every rank in a lane of one row.
//
// The repair and its skips are those of ../ranks.stet. This works with a rank's *passes*, which is
// how many forecasts its own passed on the way down to it. A skip is a rank's passes less those
// of the rank below it in its tier.

part proofs/repairs, proofs/sorting

import masks
import ./rows { Row, is_order, lanes }

// Whether no rank has more passes than there are ranks above it.
pub spec fn are_passes(passes: Row, forecasts: Int) -> Bool {
  every rank in 0..lanes { passes[rank] <= max(forecasts - 1 - rank, 0) }
}

// The rank that a rank's forecast had before the repair.
pub spec fn old_rank(passes: Row, rank: Int) -> Int {
  if 0 <= rank < lanes { undone(passes, rank, rank + passes[rank]) } else { rank }
}

// Where a forecast was before the lowest `moves` ranks were filled, if it was at `rank` after that.
spec fn undone(passes: Row, moves: Int, rank: Int) -> Int {
  decreases moves

  claim rank - max(moves, 0) <= result <= rank

  if not (0 < moves <= lanes) { return rank }
  undone(passes, moves - 1, if rank < moves + passes[moves - 1] { rank - 1 } else { rank })
}

pub spec fn is_sorted(keys: Row) -> Bool {
  every lane in 1..lanes { keys[lane - 1] <= keys[lane] }
}

// Whether the passes are what turns one order into another, each with its keys. A forecast has only
// passed those with higher keys.
pub spec fn is_repair(keys: Row, order: Row, passes: Row, old_keys: Row, old_order: Row) -> Bool {
  opaque
  are_passes(passes, lanes)
    and (every rank in 0..lanes {
      from = old_rank(passes, rank)
      0 <= from < lanes and keys[rank] == old_keys[from] and order[rank] == old_order[from]
    })
    and every b in 0..lanes {
      every a in 0..b {
        keys[a] < keys[b] or old_rank(passes, a) < old_rank(passes, b)
      }
    }
}

// Whether `order` is what the passes make of `start`.
pub spec fn is_moved(order: Row, start: Row, passes: Row) -> Bool {
  every rank in 0..lanes { start.get(old_rank(passes, rank)) == order[rank] }
}

// Whether the passes leave alone the lanes at the end that have the highest key.
pub spec fn spares_padding(passes: Row, old_keys: Row) -> Bool {
  opaque
  every forecasts in 0..lanes + 1 {
    if every lane in forecasts..lanes { old_keys[lane] == 255 } { are_passes(passes, forecasts) }
  }
}

// Whether the lowest `count` ranks have the skips for these passes.
pub spec fn are_skips(skips: [u8], starts: [u8], passes: Row, count: Int) -> Bool {
  count <= min(min(skips.size, starts.size), lanes) and every rank in 0..count {
    below = if rank > 0 and starts[rank] == 0 { passes[rank - 1] } else { 0 }
    (starts[rank] == 0 or starts[rank] == tier_start)
      and passes[rank] < lanes
      and skips[rank] == passes[rank] - below
  }
}

// Each step of a repair waits for the last, so this many cells are repaired side by side.
pub const batch_size = 4

pub type Batch = [Row; batch_size]

pub const empty_batch: Batch = [rows.zeros; batch_size]

// Returns how often a key is lower than one of the two before it. The neighbor with fewer of these
// is almost always the one that's cheaper to repair.
pub inline fn count_descents(keys: Row) -> Int {
  (one_before, two_before) = (rows.shift_up(keys, 1), rows.shift_up(keys, 2))
  masks.bitmask_x64(lane => keys[lane] < one_before[lane]).count_ones()
    + masks.bitmask_x64(lane => keys[lane] < two_before[lane]).count_ones()
}

// Sorts each row of keys, and its order along with it, and returns the passes. Equal keys stay in
// the order that they had. It only swaps neighbors, since an order seldom needs to change much.
pub inline fn sort(edit keys: Batch, edit orders: Batch) -> Batch {
  claim every cell in 0..batch_size { spares_padding(result[cell], (old keys)[cell]) }
  claim every cell in 0..batch_size {
    is_sorted(keys[cell])
      and is_repair(keys[cell], orders[cell], result[cell], (old keys)[cell], (old orders)[cell])
  }

  var passes = empty_batch
  prove every cell in 0..batch_size {
    is_sorting(keys[cell], orders[cell], passes[cell], keys[cell], orders[cell], 0)
  } by {
    sorting_starts(keys[cell], orders[cell])
  }

  // Any row is sorted after as many rounds of swaps as it has lanes.
  for turn in 0..lanes / 4 {
    invariant every cell in 0..batch_size {
      is_sorting(
        keys[cell],
        orders[cell],
        passes[cell],
        (old keys)[cell],
        (old orders)[cell],
        4 * turn,
      )
    }

    for cell in 0..batch_size {
      invariant every other in 0..batch_size {
        is_sorting(
          keys[other],
          orders[other],
          passes[other],
          (old keys)[other],
          (old orders)[other],
          4 * turn + if other < cell { 4 } else { 0 },
        )
      }

      swap_pairs(edit keys[cell], edit orders[cell], edit passes[cell], even_partners)
      prove is_sorting(
        keys[cell],
        orders[cell],
        passes[cell],
        (old keys)[cell],
        (old orders)[cell],
        4 * turn + 1,
      )
      swap_pairs(edit keys[cell], edit orders[cell], edit passes[cell], odd_partners)
      prove is_sorting(
        keys[cell],
        orders[cell],
        passes[cell],
        (old keys)[cell],
        (old orders)[cell],
        4 * turn + 2,
      )
      swap_pairs(edit keys[cell], edit orders[cell], edit passes[cell], even_partners)
      prove is_sorting(
        keys[cell],
        orders[cell],
        passes[cell],
        (old keys)[cell],
        (old orders)[cell],
        4 * turn + 3,
      )
      swap_pairs(edit keys[cell], edit orders[cell], edit passes[cell], odd_partners)
    }

    if are_sorted(keys) { return passes }
  }

  prove every cell in 0..batch_size { is_sorted(keys[cell]) } by { sorting_ends(keys[cell]) }
  passes
}

inline fn are_sorted(keys: Batch) -> Bool {
  claim if result {
    every row in keys { is_sorted(row) }
  }

  var descents = rows.zeros
  for cell in 0..batch_size {
    invariant every done in 0..cell {
      every lane in 1..lanes {
        descents[lane] != 0 or keys[done][lane - 1] <= keys[done][lane]
      }
    }

    own = keys[cell]
    before = rows.shift_up(own, 1)
    descents = rows.of(lane => descents[lane] | before[lane].saturating_sub(own[lane]))
  }

  masks.bitmask_x64(lane => descents[lane] != 0) == 0
}

// These pair lane 0 with 1, or lane 1 with 2, and so on. A lane that's left over is its own
// partner.
const even_partners: Row = rows.of(lane => u8(lane ^ 1))
const odd_partners: Row = rows.of(lane => u8((((lane + 1) ^ 1) - 1).clamp(0, lanes - 1)))

inline fn swap_pairs(edit keys: Row, edit order: Row, edit passes: Row, partners: Row) {
  proved require partners == even_partners or partners == odd_partners

  spec parity = Int(partners == odd_partners)

  claim every rounds in 0..lanes {
    every first_keys: Row {
      every first_order: Row {
        if rounds % 2 == parity
            and is_sorting(old keys, old order, old passes, first_keys, first_order, rounds) {
          is_sorting(keys, order, passes, first_keys, first_order, rounds + 1)
        }
      }
    }
  } by {
    one_more_round(
      keys,
      order,
      passes,
      old keys,
      old order,
      old passes,
      first_keys,
      first_order,
      rounds,
    )
  }

  prove every lane in 0..lanes { partners[lane] == partner(lane, parity) }
  is_lower = rows.of(lane => u8(rows.counting[lane] < partners[lane]))
  other_keys = rows.pick(keys, partners)
  other_order = rows.pick(order, partners)
  other_passes = rows.pick(passes, partners)
  sorted = rows.of(lane => {
    (own, other) = (keys[lane], other_keys[lane])
    if is_lower[lane] == 1 { min(own, other) } else { max(own, other) }
  })

  prove every lane in 0..lanes { sorted[lane] == keys[source(keys, parity, lane)] }
  for lane in 0..lanes {
    invariant every done in 0..lane {
      from = source(keys, parity, done)
      order[done] == (old order)[from] and passes[done] == (old passes)[from] +% u8(from > done)
    }

    has_moved = sorted[lane] != keys[lane]
    order[lane] = if has_moved { other_order[lane] } else { order[lane] }
    passes[lane] = if has_moved { other_passes[lane] +% is_lower[lane] } else { passes[lane] }
  }

  keys = sorted
}

// In a row of tier starts, a lane has this if its rank is the lowest in its tier, and otherwise 0.
pub const tier_start: u8 = 0x80

pub inline fn skips_of(passes: Row, starts: Row) -> Row {
  claim every lane in 0..lanes {
    result[lane]
      == passes[lane] -% if lane > 0 and starts[lane] == 0 { passes[lane - 1] } else { 0 }
  }

  below = rows.shift_up(passes, 1)
  rows.of(lane => if starts[lane] == 0 { passes[lane] -% below[lane] } else { passes[lane] })
}

// Adds up the skips within each tier. No passes come near `tier_start`, so a sum that has taken in
// that bit has reached the start of its tier. Skips that no encoder wrote give arbitrary passes.
pub inline fn passes_of(skips: Row, starts: Row) -> Row {
  claim every lane in 0..lanes { result[lane] < tier_start }
  claim every passes: Row {
    every rank in 0..lanes {
      if are_skips(skips, starts, passes, rank + 1) { result[rank] == passes[rank] }
    }
  } by {
    folds_are_passes(marked_of(skips, starts), skips, starts, passes, rank, 6)
  }

  sums = rows.scan(marked_of(skips, starts), add_in_tier)
  rows.of(lane => sums[lane] & ~tier_start)
}

inline fn marked_of(skips: Row, starts: Row) -> Row { rows.of(lane => skips[lane] | starts[lane]) }

inline fn add_in_tier(own: u8, lower: u8) -> u8 {
  if own < tier_start { own +% lower } else { own }
}

// Undoing needs fewer registers than sorting, so it can have more cells side by side.
pub const undo_batch_size = 8

pub type UndoBatch = [Row; undo_batch_size]

// Returns the rank that each rank's forecast had before the repair. No rank can have more passes
// than there are lanes above it, and then the result has each lane once.
//
// A forecast was its passes above its rank when its turn came. Before that, it had been pushed up
// once by each lower rank whose forecast passed it, so this undoes those, the nearest first.
pub inline fn old_ranks(passes: UndoBatch) -> UndoBatch {
  proved require every row in passes { are_passes(row, lanes) }

  claim every cell in 0..undo_batch_size {
    every lane in 0..lanes { result[cell][lane] == old_rank(passes[cell], lane) }
  }

  var ranks = [rows.zeros; undo_batch_size], reaches = [rows.zeros; undo_batch_size]
  for cell in 0..undo_batch_size {
    invariant every done in 0..cell { is_undoing(ranks[done], reaches[done], passes[done], 0) }

    own_passes = passes[cell]
    first = rows.of(lane => own_passes[lane] +% rows.counting[lane])
    ranks[cell] = first
    reaches[cell] = rows.of(lane => first[lane] +% 1)
    prove is_undoing(ranks[cell], reaches[cell], passes[cell], 0)
  }

  for round in 0..lanes / undos_per_round {
    invariant every cell in 0..undo_batch_size {
      is_undoing(ranks[cell], reaches[cell], passes[cell], round * undos_per_round)
    }

    for step in 0..undos_per_round {
      invariant every cell in 0..undo_batch_size {
        is_undoing(ranks[cell], reaches[cell], passes[cell], round * undos_per_round + step)
      }

      spec undos = round * undos_per_round + step
      for cell in 0..undo_batch_size {
        spec ranks_before = ranks[cell]
        spec reaches_before = reaches[cell]
        undo_next(edit ranks[cell], edit reaches[cell])
        proof one_more_undo(
          ranks[cell],
          reaches[cell],
          ranks_before,
          reaches_before,
          passes[cell],
          undos,
        )
      }
    }

    if round + 1 >= least_rounds and are_orders(ranks) {
      proof sums_show_the_end(ranks, reaches, passes, (round + 1) * undos_per_round)
      return ranks
    }
  }

  ranks
}

inline fn undo_next(edit ranks: Row, edit reaches: Row) {
  claim is_undo(ranks, reaches, old ranks, old reaches)

  reaches = rows.shift_up(reaches, 1)
  for lane in 0..lanes {
    rank = ranks[lane]
    ranks[lane] = if rank < reaches[lane] { rank -% 1 } else { rank }
  }
}

// Checking sooner costs more than it saves, since it's hard to predict.
const least_rounds = 4
const undos_per_round = 4

// Undoing only lowers ranks, so they're finished when they add up to what orders do.
inline fn are_orders(ranks: UndoBatch) -> Bool {
  proved require every row in ranks {
    every lane in 0..lanes { row[lane] < lanes }
  }

  claim result == (ranks.sum(row => row.sum()) == undo_batch_size * lanes * (lanes - 1) / 2)

  var low = rows.zeros, high = rows.zeros
  for cell in 0..undo_batch_size / 2 {
    invariant every lane in 0..lanes { low[lane] <= 63 * cell and high[lane] <= 63 * cell }
    invariant high.sum() == ranks[4..4 + cell].sum(row => row.sum())

    low = add(low, ranks[cell])
    high = add(high, ranks[undo_batch_size / 2 + cell])
  }

  rows.sum(low) + rows.sum(high) == undo_batch_size * lanes * (lanes - 1) / 2
}

inline fn add(first: Row, second: Row) -> Row {
  proved require every lane in 0..lanes { first[lane] + second[lane] <= 255 }

  claim every lane in 0..lanes { result[lane] == first[lane] + second[lane] }
  claim result.sum() == first.sum() + second.sum()

  sums = rows.of(lane => first[lane] +% second[lane])

  sums
}
