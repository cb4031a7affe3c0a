fn rounded(value: F32, error_limit: F32) -> F32 {
  grid = Grid.new(error_limit)
  grid.value(grid.level(value))
}

test "a value goes to the nearest level" {
  expect rounded(30.9, 1.0) == 30.0 and rounded(31.1, 1.0) == 32.0
  expect rounded(-31.1, 1.0) == -32.0 and rounded(0.2, 0.25) == 0.0
}

test "a value is kept exactly if the limit is 0, or it's past the even levels" {
  expect rounded(31.1, 0.0) == 31.1 and rounded(9.97e36, 1.0) == 9.97e36
}

const limits: List<F32> = [0.0, 1e-45, 1e-39, 1e-6, 0.1, 0.3, 0.5, 1.0, 7.0, 1e20, F32.max_value()]

fn meets_limit(value: F32, error_limit: F32) -> Bool {
  (F64(rounded(value, error_limit)) - F64(value)).abs() <= F64(error_limit)
}

test "any value meets any limit" (value_bits: u32, limit_bits: u32) {
  value = F32.from_bits(value_bits)
  error_limit = F32.from_bits(limit_bits).abs()
  if value.is_finite() and error_limit.is_finite() { expect meets_limit(value, error_limit) }
}

test "the values around a halfway point meet the limit, and stay in order" {
  error_limit = each(limits)
  grid = Grid.new(error_limit)
  for steps in [0.0, 0.5, 1.5, 254.5, 32_767.5, 65_534.5, 65_535.5, 65_536.0, 65_536.5] {
    middle = F32(F64(grid.step) * steps * each(-1.0, 1.0))
    below = middle.nextafter(-F32.infinity())
    above = middle.nextafter(F32.infinity())
    expect [below, middle, above].all(value => meets_limit(value, error_limit))
    expect grid.level(below) <= grid.level(middle) <= grid.level(above)
  }
}

test "the largest values come back finite" {
  grid = Grid.new(each(limits))
  expect grid.value(grid.highest_level()) == F32.max_value()
  expect grid.value(-grid.highest_level()) == -F32.max_value()
}

test "the step uses nearly all of the limit" {
  error_limit: F32 = each(1e-6, 0.1, 0.3, 1.0, 7.0)
  expect 1.98 * error_limit < Grid.new(error_limit).step <= 2.0 * error_limit
}

test "a list is rounded as its items are" (values: List<F32>) {
  finite = values.filter(value => value.is_finite())
  grid = Grid.new(0.3)
  var levels = List.filled(finite.size, i32(0)), restored = List.filled(finite.size, F32(0))
  grid.round(finite, edit levels)
  grid.restore(levels, edit restored)
  expect restored == finite.map(value => rounded(value, 0.3))
}

test "the faster rounding agrees between the edges" (number: i32) {
  grid = Grid.new(each(limits))

  // Every 16th of these is halfway between two levels.
  value = F32(F64(grid.step) * F64(number % (16 << 16)) / 16.0)
  if value.abs() < grid.edge {
    level = grid.level(value)
    expect grid.even_level(value) == level
    expect grid.even_value(level).bits() == grid.value(level).bits()
  }
}
