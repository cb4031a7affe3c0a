part of general_blocks

// Each rank has the value of the original that sorting put there, and equal originals stay equal.
spec fn is_spread(spread: [F32], sorted: [F32], grid: Grid, thresholds: [Threshold]) -> Bool {
  opaque
  spread.size == sorted.size
    and (every rank, value in spread { is_own_value(value, sorted[rank], grid, thresholds) })
    and every rank in 1..spread.size {
      sorted[rank - 1] != sorted[rank] or spread[rank - 1] == spread[rank]
    }
}

proof fn rounding_starts_spread(spread: [F32], sorted: [F32], grid: Grid) {
  require spread.size == sorted.size
  require every rank, value in sorted {
    value.is_finite() and identical(spread[rank], grid.value(grid.level(value)))
  }

  claim is_spread(spread, sorted, grid, [])

  prove every value in spread { value.is_finite() } by {
    prove every rank in 0..spread.size { spread[rank].is_finite() } by {
      grid.rounds_to_a_number(sorted[rank], sorted[rank])
    }
  }
}

proof fn next_threshold(
  spread: [F32],
  before: [F32],
  sorted: [F32],
  originals: [F32],
  grid: Grid,
  thresholds: [Threshold],
  index: Int,
) {
  require 0 <= index < thresholds.size, spread.size == before.size == sorted.size == originals.size
  require is_spread(before, sorted, grid, thresholds[..index]),
    every value in originals { value.is_finite() }
  require every rank, value in sorted { sorting.has_rank(originals, value, rank) }
  require every rank, value in spread {
    thresholds[index].moves_to(
      thresholds[index].counts(originals).side_of(spread.size, rank),
      before[rank],
      value,
    )
  }

  claim is_spread(spread, sorted, grid, thresholds[..index + 1])

  threshold = thresholds[index]
  prove every rank, value in spread {
    threshold.moves_to(threshold.side_of(sorted[rank]), before[rank], value)
  } by {
    sorting.rank_has_its_side(originals, sorted[rank], rank, threshold)
  }

  prove every rank, value in spread {
    is_own_value(value, sorted[rank], grid, thresholds[..index + 1])
  } by {
    prove is_own_value(before[rank], sorted[rank], grid, thresholds[..index])
  }
}

proof fn spread_is_finished(
  spread: [F32],
  sorted: [F32],
  originals: [F32],
  own_ranks: [u8],
  grid: Grid,
  thresholds: [Threshold],
) {
  require is_spread(spread, sorted, grid, thresholds),
    spread.size == sorted.size == own_ranks.size == originals.size
  require every rank, value in sorted { sorting.has_rank(originals, value, rank) }
  require every forecast, value in originals {
    value.is_finite() and own_ranks[forecast] == sorting.count_below(originals, value)
  }

  claim ranks.are_ranks_in(own_ranks, spread)
  claim every forecast, original in originals {
    own_ranks[forecast] < spread.size
      and is_own_value(spread[own_ranks[forecast]], original, grid, thresholds)
  }

  prove every forecast, original in originals {
    own_ranks[forecast] < spread.size
      and is_own_value(spread[own_ranks[forecast]], original, grid, thresholds)
  } by {
    rank = own_ranks[forecast]
    sorting.rank_has_one_value(originals, original, sorted[rank], rank)
    prove is_own_value(spread[rank], sorted[rank], grid, thresholds)
  }

  prove every rank in 1..spread.size {
    if spread[rank - 1] != spread[rank] { own_ranks.count(own => own < rank) == rank }
  } by {
    sorting.ranks_fill_the_lower_ones(originals, own_ranks, sorted[rank - 1], sorted[rank], rank)
  }
}
