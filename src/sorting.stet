// Sorts one cell's forecasts. With so few, comparing every pair in vectors beats a sort that
// branches, and it gives each forecast's rank as well.

part proofs/sorting

import ./alerts { Threshold }
import ./neighbors { max_forecasts }

const lanes = 32

pub type Sorter {
  padded: [F32; max_forecasts + 1] = [0.0; max_forecasts + 1],

  // How many forecasts are lower than each one. So equal forecasts share a rank.
  pub readonly ranks: [u8; max_forecasts + 1] = [0; max_forecasts + 1],
}

pub fn Sorter.new() -> Sorter { Sorter {} }

pub spec fn count_below(values: [F32], value: F32) -> Int { values.count(other => other < value) }

pub spec fn count_up_to(values: [F32], value: F32) -> Int { values.count(other => other <= value) }

// Whether a value is the one that sorting puts at a rank.
pub spec fn has_rank(values: [F32], value: F32, rank: Int) -> Bool {
  value.is_finite() and count_below(values, value) <= rank < count_up_to(values, value)
}

// Puts finite values into `sorted` in rising order, and sets `ranks`.
pub simd fn Sorter.sort(edit self, values: [F32], edit sorted: [F32]) {
  require values.size <= max_forecasts, sorted.size == values.size
  proved require every value in values { value.is_finite() }

  claim every forecast, value in values { @ranks[forecast] == count_below(values, value) }
  claim every rank, value in sorted { has_rank(values, value, rank) }

  @padded[..values.size].copy_from(values)
  for group in 0..values.size.ceil_div(lanes) {
    invariant every done in 0..min(group * lanes, values.size) {
      @ranks[done] == count_below(values, values[done])
    }

    start = group * lanes
    var own = [F32(0); lanes], lower = [u32(0); lanes]
    for k in 0..lanes { own[k] = @padded[start + k] }
    for at, value in values {
      for k in 0..lanes {
        invariant every other in 0..lanes {
          lower[other] == count_below(values[..at + Int(other < k)], own[other])
        }

        lower[k] = lower[k] +% u32(value < own[k])
      }
    }

    for k in 0..lanes {
      invariant every done in 0..min(start + k, values.size) {
        @ranks[done] == count_below(values, values[done])
      }

      @ranks[start + k] = u8.wrap(lower[k])
    }
  }

  // Equal values all land on one rank, and are then carried up into the ranks that they left empty.
  sorted.fill(-F32.infinity())
  for forecast, value in values {
    invariant every done in 0..forecast {
      @ranks[done] < sorted.size and sorted[@ranks[done]].is_finite()
    }

    proof value_has_its_rank(values, forecast)
    sorted[@ranks[forecast]] = value
  }

  spec scattered = sorted
  var highest = -F32.infinity()
  for rank, edit value in sorted {
    proof carrying_finds_rank(values, scattered, highest, rank)
    highest = if value > highest { value } else { highest }
    value = highest
  }
}
