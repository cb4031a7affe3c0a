// Sorts one cell's forecasts. With so few, comparing every pair in vectors beats a sort that
// branches, and it gives each forecast's rank as well.

import ./neighbors { max_forecasts }

const lanes = 32

pub type Sorter {
  padded: [F32; max_forecasts + 1] = [0.0; max_forecasts + 1],

  // How many forecasts are lower than each one. So equal forecasts share a rank.
  pub readonly ranks: [u8; max_forecasts + 1] = [0; max_forecasts + 1],
}

pub fn Sorter.new() -> Sorter { Sorter {} }

// Puts finite values into `sorted` in rising order, and sets `ranks`.
pub simd fn Sorter.sort(edit self, values: [F32], edit sorted: [F32]) {
  require values.size <= max_forecasts, sorted.size == values.size

  @padded[..values.size].copy_from(values)
  for start in 0..values.size by lanes {
    var own = [F32(0); lanes], lower = [u32(0); lanes]
    for k in 0..lanes { own[k] = @padded[start + k] }
    for value in values {
      for k in 0..lanes { lower[k] = lower[k] +% u32(value < own[k]) }
    }

    for k in 0..lanes { @ranks[start + k] = u8.wrap(lower[k]) }
  }

  // Equal values all land on one rank, and are then carried up into the ranks that they left empty.
  sorted.fill(-F32.infinity())
  for forecast, value in values { sorted[@ranks[forecast]] = value }
  var highest = -F32.infinity()
  for edit value in sorted {
    highest = if value > highest { value } else { highest }
    value = highest
  }
}
