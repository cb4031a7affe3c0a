part of sorting

spec fn starts_at(values: [F32], value: F32, rank: Int) -> Bool {
  has_rank(values, value, rank) and count_below(values, value) == rank
}

// Each value is at its lowest rank, and the other ranks are empty.
spec fn is_scattered(values: [F32], spread: [F32]) -> Bool {
  spread.size == values.size
    and (every rank, value in spread { value == -F32.infinity() or starts_at(values, value, rank) })
    and every value in values {
      count_below(values, value) < spread.size and spread[count_below(values, value)].is_finite()
    }
}

pub proof fn counts_rise(values: [F32], lower: F32, higher: F32) {
  decreases values.size

  claim 0 <= count_below(values, lower) <= count_up_to(values, lower) <= values.size
  claim if lower < higher { count_up_to(values, lower) <= count_below(values, higher) }
  claim if lower == higher {
    count_below(values, lower) == count_below(values, higher)
      and count_up_to(values, lower) == count_up_to(values, higher)
  }

  if values.size > 0 { counts_rise(values[..values.size - 1], lower, higher) }
}

pub proof fn value_has_its_rank(values: [F32], forecast: Int) {
  require 0 <= forecast < values.size, values[forecast].is_finite()
  decreases values.size

  claim count_below(values, values[forecast]) < count_up_to(values, values[forecast]) <= values.size

  if forecast < values.size - 1 { value_has_its_rank(values[..values.size - 1], forecast) }
}

// Where the least value that's above `bar` is, or -1.
spec fn least_above(values: [F32], bar: F32) -> Int {
  claim -1 <= result < values.size and (result < 0 or values[result] > bar)
  claim every value in values {
    if value > bar { result >= 0 and values[result] <= value }
  }

  last = values.last() else return -1
  found = least_above(values[..values.size - 1], bar)
  if last > bar and (found < 0 or last < values[found]) { values.size - 1 } else { found }
}

proof fn carrying_finds_rank(values: [F32], scattered: [F32], highest: F32, rank: Int) {
  require 0 <= rank < values.size,
    is_scattered(values, scattered),
    every value in values { value.is_finite() }
  require if rank == 0 { highest == -F32.infinity() } else { has_rank(values, highest, rank - 1) }

  claim has_rank(values, if scattered[rank] > highest { scattered[rank] } else { highest }, rank)

  counts_rise(values, highest, scattered[rank])
  counts_rise(values, scattered[rank], highest)
  if count_up_to(values, highest) == rank {
    next = least_above(values, highest)
    count_same(values, other => other < values[next], other => other <= highest)
  }
}

pub proof fn rank_has_one_value(values: [F32], first: F32, second: F32, rank: Int) {
  require has_rank(values, first, rank), has_rank(values, second, rank)

  claim first == second

  counts_rise(values, first, second)
}

pub proof fn rank_has_its_side(values: [F32], value: F32, rank: Int, threshold: Threshold) {
  require has_rank(values, value, rank), every other in values { other.is_finite() }

  claim threshold.counts(values).side_of(values.size, rank) == threshold.side_of(value)

  sides_add_up(values, threshold)
}

proof fn sides_add_up(values: [F32], threshold: Threshold) {
  require every other in values { other.is_finite() }
  decreases values.size

  claim count_up_to(values, threshold.value) == values.size - threshold.counts(values).above
  claim count_below(values, threshold.value)
    == count_up_to(values, threshold.value) - threshold.counts(values).on

  if values.size > 0 { sides_add_up(values[..values.size - 1], threshold) }
}

// Where two neighbors differ, as many forecasts have a lower rank as there are ranks below.
pub proof fn ranks_fill_the_lower_ones(
  values: [F32],
  ranks: [u8],
  lower: F32,
  higher: F32,
  rank: Int,
) {
  require has_rank(values, lower, rank - 1), has_rank(values, higher, rank), lower != higher
  require ranks.size == values.size
  require every forecast, value in values {
    value.is_finite() and ranks[forecast] == count_below(values, value)
  }

  claim ranks.count(own => own < rank) == rank

  counts_rise(values, lower, higher)
  counts_rise(values, higher, lower)
  prove every forecast, value in values { (ranks[forecast] < rank) == (value < higher) }
}
