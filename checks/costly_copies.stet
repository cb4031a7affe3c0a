// Checks that copying a costly file takes at most twice the memory and time that reading it may.
// The slowest file takes about 2 s.

import smog { Shape }
import ./support/costly { Forgery, max_values }

// These have the most alerts that a copy has the memory to round again, or far more. With many
// forecasts, it only has the time for about three fifths as many thresholds.
fn costly_to_copy() -> List<Forgery> {
  var forgeries = List<Forgery>()
  for (is_narrow, places, forecasts) in [(false, 1, 1), (true, 1, 64), (true, 32, 8)] {
    shape = Shape { places, hours: max_values / (places * forecasts), forecasts }
    var plain = Forgery { is_narrow, shape, thresholds: 0 }
    plain.shorten()
    most_checks = (8 * max_values + 1_000_000) / (places * plain.shape.hours)
    forgeries.extend([
      Forgery { ..plain, thresholds: most_checks },
      Forgery { ..plain, thresholds: most_checks * 3 / 5 },
      Forgery { ..plain, mean_alerts: most_checks / forecasts, are_all_ties: true },
      Forgery { ..plain, thresholds: 30_000 },
      Forgery { ..plain, mean_alerts: 30_000 },
    ])
  }

  // A run of one hour has the most tables for its size.
  shape = Shape { places: 100_000, hours: 1, forecasts: 1 }
  for thresholds in [50, 100] {
    forgeries.push(Forgery { is_narrow: true, shape, thresholds })
  }

  forgeries
}

fn main() -> u8 {
  failures = costly_to_copy().count(forgery => {
    not forgery.is_affordable(scale: 2, archive => { _ = archive.lighter_copy(10.0) })
  })

  u8(failures > 0)
}
