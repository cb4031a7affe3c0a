// Rounds values to numbered levels, with no more error than a limit allows.
//
// Near zero the levels are a fixed step apart. The step has 8 significant bits, and there are 2^16
// steps on each side of zero, so every level is exactly an F32 and converting it adds no error.
// Further out, each F32 is a level of its own. So any finite value can meet any limit, even 0.

part proofs/grid

const even_levels: u32 = 1 << 16
const step_mask: u32 = 0xffff_0000  // the sign, the exponent, and 7 bits after the leading one

// A step is never larger than this, 2^100, so that the last even level is finite.
const largest_step = F32.from_bits((127 + 100) << 23)

// Adding this, 2^52, to a small F64 rounds it, and leaves the whole number in its lowest bits.
const rounder = 4_503_599_627_370_496.0

pub type Grid {
  pub readonly step: F32,
  steps_per_unit: F64,
  pub readonly edge: F32,  // where the even levels end
  pub readonly edge_level: u32,
  bits_above_level: u32,  // what to add to a level past the edge, to get its F32's bits
} where edge_level <= even_levels
  claim @step.bits() & ~step_mask == 0
  claim @step.bits() == 0 or 1e-41 <= @step <= largest_step
  claim identical(@edge, @step * F32(even_levels))
    and @edge.bits() == @bits_above_level + @edge_level
  claim @edge_level == if @step > 0.0 { even_levels } else { 0 }
  claim @steps_per_unit == if @step > 0.0 { 1.0 / F64(@step) } else { 0.0 }

pub fn Grid.new(error_limit: F32) -> Grid {
  require error_limit >= 0.0

  claim result.step <= 2.0 * error_limit

  step = F32.from_bits(min(2.0 * error_limit.abs(), largest_step).bits() & step_mask)
  edge = step * F32(even_levels)
  edge_level: u32 = if step > 0.0 { even_levels } else { 0 }
  prove step == 0.0 or 1e-41 <= step <= largest_step
  prove step == 0.0 or edge >= 1e-37
  steps_per_unit = if step > 0.0 { 1.0 / F64(step) } else { 0.0 }
  Grid { step, steps_per_unit, edge, edge_level, bits_above_level: edge.bits() - edge_level }
}

// Returns the level that's nearest to a finite value. A larger value never has a lower level.
// A vector loop works out both branches for every value, so their arithmetic wraps.
pub inline fn Grid.level(self, value: F32) -> i32 {
  size = value.abs()
  even = u32.wrap((F64(size) * @steps_per_unit + rounder).bits())
  distance = i32.wrap(if size < @edge { even } else { size.bits() -% @bits_above_level })
  if value < 0.0 { i32(0) -% distance } else { distance }
}

// Returns the value of a level from `-highest_level()` to `highest_level()`.
pub inline fn Grid.value(self, level: i32) -> F32 {
  distance = u32.wrap(if level < 0 { i32(0) -% level } else { level })
  even = F32(i32.wrap(distance)) * @step
  size = if distance < @edge_level { even } else { F32.from_bits(distance +% @bits_above_level) }
  if level < 0 { -size } else { size }
}

// These two are faster, but only agree with `level` and `value` between `-edge` and `edge`. Half as
// much again is added to the rounder, so that it works on negative numbers too.
pub inline fn Grid.even_level(self, value: F32) -> i32 {
  i32.wrap((F64(value) * @steps_per_unit + 1.5 * rounder).bits())
}

pub inline fn Grid.even_value(self, level: i32) -> F32 { F32(level) * @step }

pub fn Grid.highest_level(self) -> i32 { @level(F32.max_value()) }

pub simd fn Grid.round(self, values: [F32], edit levels: [i32]) {
  require levels.size == values.size

  claim every i, value in values { levels[i] == @level(value) }

  for i, value in values { levels[i] = @level(value) }
}

pub simd fn Grid.restore(self, levels: [i32], edit values: [F32]) {
  require values.size == levels.size

  claim every i, level in levels { identical(values[i], @value(level)) }

  for i, level in levels { values[i] = @value(level) }
}
