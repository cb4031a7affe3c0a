// Rounding keeps values in order. So to know that every value meets the limit, it's enough to try
// those next to each point where the level changes, as test/every_step.stet does.

part of grid

pub proof fn levels_rise(grid: Grid, lower: F32, higher: F32) {
  require lower.is_finite(), higher.is_finite(), lower <= higher

  claim grid.level(lower) <= grid.level(higher)

  distances_rise(grid, lower.abs(), higher.abs())
  distances_rise(grid, higher.abs(), lower.abs())
}

pub proof fn Grid.even_levels_rise(self, lower: F32, higher: F32) {
  require lower.abs() < @edge, higher.abs() < @edge, lower <= higher

  claim -65_536 <= @even_level(lower) <= @even_level(higher) <= 65_536

  (low, high) = (F64(lower) * @steps_per_unit, F64(higher) * @steps_per_unit)
  steps_are_few(self, lower)
  prove F64(lower) <= F64(higher)
  prove low <= high
  prove 1.5 * rounder - 65_536.0
    <= low + 1.5 * rounder
    <= high + 1.5 * rounder
    <= 1.5 * rounder + 65_536.0
  prove 0x4337_ffff_ffff_0000
    <= (low + 1.5 * rounder).bits()
    <= (high + 1.5 * rounder).bits()
    <= 0x4338_0000_0001_0000
}

pub proof fn values_rise(grid: Grid, lower: i32, higher: i32) {
  require -grid.highest_level() <= lower <= higher <= grid.highest_level()

  claim grid.value(lower) <= grid.value(higher)
  claim grid.value(lower).is_finite() and grid.value(higher).is_finite()

  sizes_rise(grid, i32(lower.abs()), i32(higher.abs()))
  sizes_rise(grid, i32(higher.abs()), i32(lower.abs()))
}

pub proof fn Grid.rounds_to_a_number(self, value: F32, same: F32) {
  require value.is_finite(), value == same

  claim @level(value) == @level(same) and @value(@level(value)).is_finite()

  levels_rise(self, -F32.max_value(), value)
  levels_rise(self, value, F32.max_value())
  values_rise(self, @level(value), @level(value))
}

pub proof fn Grid.even_value_is_finite(self, level: i32) {
  require -65_536 <= level <= 65_536

  claim @even_value(level).is_finite()
}

// Result: a value past the even levels comes back exactly. With a limit of 0, that's every value.
// README.md and test/every_step.stet rest on this, though nothing calls it.
pub proof fn far_values_are_exact(grid: Grid, value: F32) {
  require value.is_finite(), value.abs() >= grid.edge

  claim grid.value(grid.level(value)) == value
}

// Result: rounding treats both signs alike, and turns no value negative. test/every_step.stet rests
// on this, though nothing calls it.
pub proof fn signs_are_kept(grid: Grid, value: F32) {
  require value.is_finite()

  claim grid.level(-value) == -grid.level(value)
  claim if value >= 0.0 { grid.value(grid.level(value)) >= 0.0 }

  distances_rise(grid, value.abs(), F32.max_value())
  distances_rise(grid, 0.0, value.abs())
}

proof fn steps_are_few(grid: Grid, value: F32) {
  require value.abs() < grid.edge

  claim -65_536.25 <= F64(value) * grid.steps_per_unit <= 65_536.25
}

proof fn distances_rise(grid: Grid, lower: F32, higher: F32) {
  require 0.0 <= lower <= F32.max_value(), 0.0 <= higher <= F32.max_value()

  claim if lower <= higher { 0 <= grid.level(lower) <= grid.level(higher) }
  claim if lower == 0.0 { grid.level(lower) == 0 }

  if lower < grid.edge { even_distances_rise(grid, lower, lower) }
  if lower <= higher < grid.edge { even_distances_rise(grid, lower, higher) }
}

proof fn even_distances_rise(grid: Grid, lower: F32, higher: F32) {
  require 0.0 <= lower <= higher < grid.edge

  claim 0 <= grid.level(lower) <= grid.level(higher) <= 65_536
  claim if lower == 0.0 { grid.level(lower) == 0 }

  (low, high) = (F64(lower.abs()) * grid.steps_per_unit, F64(higher.abs()) * grid.steps_per_unit)
  steps_are_few(grid, higher.abs())
  prove 0.0 <= F64(lower.abs()) <= F64(higher.abs())
  prove 0.0 <= low <= high
  if lower == 0.0 {
    prove low <= 0.25
    prove low + rounder <= rounder
  }

  prove rounder <= low + rounder <= high + rounder <= rounder + 65_536.0
  prove 0x4330_0000_0000_0000
    <= (low + rounder).bits()
    <= (high + rounder).bits()
    <= 0x4330_0000_0001_0000
}

proof fn sizes_rise(grid: Grid, lower: i32, higher: i32) {
  require 0 <= lower <= grid.highest_level(), 0 <= higher <= grid.highest_level()

  claim if lower <= higher {
    0.0 <= grid.value(lower) <= grid.value(higher) <= F32.max_value()
  }

  if lower < grid.edge_level { prove 0.0 <= F32(lower) * grid.step <= grid.edge }
  if lower <= higher < grid.edge_level {
    prove F32(lower) * grid.step <= F32(higher) * grid.step <= grid.edge
  }
}
