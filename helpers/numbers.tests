// Makes up the values and thresholds that tests encode.

import random
import ../smog { Shape }

// Forecasts that drift from hour to hour, in tenths, so that some land on a threshold.
pub fn drifting(shape: Shape, seed: Int) -> List<F32> {
  var rng = random.new(seed), values = List<F32>()
  var tenths = List.filled_by(shape.forecasts, _ => rng.below(700))
  for _ in 0..shape.places * shape.hours {
    for edit level in tenths {
      level = (level + rng.between(-12, 12)).abs()
      values.push(F32(level) / 10.0)
    }
  }

  values
}

// Lets a test use any generated F32.
pub fn finite(value: F32) -> F32 {
  if value.is_finite() { value } else { F32.max_value() }
}

// Picks a threshold that's on one of some values, or as close to it as can be.
pub fn on_or_beside(values: [F32], pick: u8) -> F32 {
  value = values[pick % values.size]
  finite([value, value.nextafter(F32.infinity()), value.nextafter(-F32.infinity())][pick / 86])
}
