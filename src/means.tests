import random
import ../helpers/numbers { finite }
import ../helpers/plain

test "a mean can be below, on or above its threshold" {
  expect MeanAlert { hours: 2, threshold: 3.0 }.sides([1.0, 4.0, 2.0, 5.0]) == [-1, 0, 1]
}

test "a mean has no rounding or overflow" {
  (most, least) = (F32.max_value(), F32(1e-45))
  at_zero = MeanAlert { hours: 3, threshold: 0.0 }
  expect at_zero.sides([most, least, -most, most, -0.0, -most, most, -least]) == [1, 1, 0, 0, 0, -1]
  expect MeanAlert { hours: 2, threshold: most }.sides([most, most, most.nextafter(0.0)]) == [0, -1]
  expect MeanAlert { hours: 2, threshold: least }.sides([0.0, least, least, 2.0 * least])
    == [-1, 0, 1]
}

test "any numbers have the plain version's sides" (first: F32, rest: List<F32>, at: F32, pick: u8) {
  series = ([first] + rest).map(finite)
  alert = MeanAlert { hours: 1 + pick % series.size, threshold: finite(at) }
  expect alert.sides(series) == plain.sides(alert, series)
}

// Values of two sizes that are a few last bits apart, so that most means are close to a tie.
test "so do means that nearly cancel, at any size" (seed: u32) {
  var rng = random.new(seed)
  large = rng.below(0x7f7f_ff00)
  small = max(large - rng.below(1 << rng.below(31)), 0)
  bases = [large, large + (1 << 31), small, small + (1 << 31)].first_items(1 + rng.below(4))
  pool = bases.flat_map(bits => List.filled_by(3, nth => F32.from_bits(u32(bits + nth))))
  for _ in 0..20 {
    series = List.filled_by(6 + rng.below(30), _ => pool[rng.below(pool.size)])
    threshold = if rng.chance(0.3) { 0.0 } else { pool[rng.below(pool.size)] }
    alert = MeanAlert { hours: 1 + rng.below(6), threshold }
    expect alert.sides(series) == plain.sides(alert, series)
  }
}
