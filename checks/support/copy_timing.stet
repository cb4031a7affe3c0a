// Compares the time that a copy takes with that of a plain one, under the same cap.

import smog { Archive, MeanAlert, Shape }
import ./timing

const forecasts = 50

// Its values are 19 at hour 0 and at each odd hour, and 21 at the others.
pub fn alternating(max_values: Size, mean_alerts: [MeanAlert]) -> Archive {
  shape = Shape { places: 1, hours: max_values / forecasts, forecasts }
  values = List.filled_by(max_values, index => {
    hour = index / forecasts
    if hour == 0 or hour % 2 == 1 { F32(19) } else { 21.0 }
  })

  smog.open(smog.encode_with_means(values, shape, 0.5, [], mean_alerts), max_values)
}

pub fn is_quick(name: Str, archive: Archive, error_limit: F32, plain: Archive) -> Bool {
  timing.is_within(name, 20.0, () => {
    timing.seconds_of(() => { _ = archive.lighter_copy(error_limit) })
      / timing.seconds_of(() => { _ = plain.lighter_copy(10.5) })
  })
}
