// Makes up an ensemble of fine-particle (PM2.5) forecasts, in micrograms per cubic meter.
//
// The places are along a line through some towns, and smog follows a daily cycle. Each forecast has
// a lasting bias and some waves that drift across the places, and they spread out as the hours
// pass.

import math { tau }
import random
import smog { Shape }

const wave_count = 6

data Wave { per_place: F64, per_hour: F64, phase: F64 }

// `persistence` is roughly how many places or hours it takes for the forecasts to change ranks.
pub fn make_up(shape: Shape, persistence: F64) -> List<F32> {
  var rng = random.new(2027)
  biases = List.filled_by(shape.forecasts, _ => rng.normal())
  waves = List.filled_by(shape.forecasts * wave_count, _ => Wave {
    per_place: rng.normal() / persistence,
    per_hour: rng.normal() / persistence,
    phase: tau * rng.float(),
  })

  var values = List.filled(shape.places * shape.hours * shape.forecasts, F32(0))
  values.parallel_chunks(shape.forecasts, (start, edit cell) => {
    place = F64(start / shape.forecasts / shape.hours)
    hour = F64(start / shape.forecasts % shape.hours)
    typical =
      (30.0 + 15.0 * (0.07 * place).sin()) * (1.0 + 0.35 * (tau * hour / 24.0 + 0.02 * place).sin())
    uncertainty = 0.12 + 0.2 * hour / F64(shape.hours)
    for forecast, edit value in cell {
      var drift = 0.0
      for wave in waves.chunk(forecast, wave_count) {
        drift += (wave.per_place * place + wave.per_hour * hour + wave.phase).cos()
      }

      value = F32(typical * (uncertainty * (0.7 * biases[forecast] + 0.4 * drift)).exp())
    }
  })

  values
}
