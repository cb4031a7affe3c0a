// Why sums of rough values give a mean's exact side, and when a mean can't reach a threshold.

part of means

// Each window's sum is the last one's, with one value gone and one added.
proof fn window_slides(series: [F32], first: Int, end: Int) {
  require 0 <= first <= end < series.size

  claim total(series[first..end + 1]) == total(series[first..end]) + units(series[end])
  claim total(series[first + 1..end + 1]) == total(series[first..end + 1]) - units(series[first])
}

spec fn rough_total(roughs: [i32]) -> Int {
  claim -roughs.size * (1 << 31) <= result <= roughs.size * (1 << 31)

  roughs.sum()
}

spec fn are_roughs(roughs: [i32], series: [F32], top: Int) -> Bool {
  opaque
  roughs.size == series.size
    and top >= 0
    and every hour, value in series { exact.is_rough(roughs[hour], units(value), 1, top) }
}

proof fn all_are_rough(roughs: [i32], series: [F32], top: exact.Shift) {
  require roughs.size == series.size,
    every hour, value in series {
      exact.shift_of(value) <= top and roughs[hour] == exact.rough(value, top)
    }

  claim are_roughs(roughs, series, top)

  prove every hour, value in series { exact.is_rough(roughs[hour], units(value), 1, top) } by {
    exact.rough_is_close(value, top)
  }
}

proof fn roughs_add_up(roughs: [i32], series: [F32], top: Int, first: Int, end: Int) {
  require are_roughs(roughs, series, top),
    roughs.size == series.size,
    0 <= first <= end <= series.size
  decreases end

  claim exact.is_rough(rough_total(roughs[first..end]), total(series[first..end]), end - first, top)

  if first < end { roughs_add_up(roughs, series, top, first, end - 1) }
}

proof fn MeanAlert.clear_side_is_exact(
  self,
  series: [F32],
  roughs: [i32],
  target: Int,
  top: Int,
  first: Int,
) {
  require are_roughs(roughs, series, top), exact.is_rough(target, units(@threshold), 1, top)
  require roughs.size == series.size, @hours >= 1, 0 <= first <= series.size - @hours

  spec excess = rough_total(roughs[first..first + @hours]) - @hours * target

  claim if excess.abs() >= @hours { @side(series, first) == excess.sign() }

  roughs_add_up(roughs, series, top, first, first + @hours)
  (scale, sum) = (1 << top, rough_total(roughs[first..first + @hours]))

  // The threshold's rounding counts once for each hour, as the values' does.
  exact.scaling_keeps_order(target * scale, units(@threshold) * 128, @hours)
}

// A mean of values that are all below a threshold is below it too.
pub proof fn MeanAlert.low_values_have_low_mean(self, series: [F32], first: Int) {
  require @threshold.is_finite(), @hours >= 1, 0 <= first <= series.size - @hours
  require every value in series { value.is_finite() and value < @threshold }

  claim @side(series, first) == -1

  low_values_have_low_total(series[first..first + @hours], @threshold)
}

proof fn low_values_have_low_total(values: [F32], threshold: F32) {
  require threshold.is_finite(), every value in values { value.is_finite() and value < threshold }
  decreases values.size

  claim total(values) <= values.size * (units(threshold) - 1)

  if values.size > 0 {
    low_values_have_low_total(values[..values.size - 1], threshold)
    exact.units_rise(values[values.size - 1], threshold)
  }
}
