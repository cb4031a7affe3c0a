// Checks that no reader of a costly file takes more memory than NOTES.md says, or far more time
// than `max_values` values need. The slowest file takes about 1 s.

import smog { Archive, Shape }
import ./support/costly { Forgery, max_values, most_crossed }

fn read_everything(archive: Archive) {
  last = archive.shape().places - 1
  _ = archive.history(last, 0)
  _ = archive.rankings(last)
  _ = archive.forecast(0)
  _ = archive.decode()
  last_hour = archive.shape().hours - 1
  if archive.thresholds().first() is some(threshold) {
    _ = archive.episodes(last, 0, threshold)
    _ = archive.alert_count_in_span(last, 0, last_hour, threshold)
  }

  if archive.mean_alerts().first() is some(alert) {
    _ = archive.mean_episodes(last, 0, alert)
    _ = archive.mean_alert_count_in_span(last, 0, last_hour, alert)
  }
}

fn costly_to_read() -> List<Forgery> {
  var forgeries = List<Forgery>()
  for is_narrow in [false, true] {
    small = Forgery { is_narrow, shape: Shape { places: 1, hours: 1, forecasts: 2 }, thresholds: 1 }
    archive = smog.open(small.file())
    if archive.decode() != [0.0, 1.0] or archive.forecast(1) != [1.0] {
      panic("a forgery has the values that it's meant to")
    }

    for places in [1, 32] {
      for forecasts in [1, 8, 32, 64] {
        shape = Shape { places, hours: max_values / (places * forecasts), forecasts }
        var forgery = Forgery { is_narrow, shape, thresholds: 0 }
        for thresholds in [0, most_crossed, 30_000] {
          forgery.thresholds = thresholds
          forgery.shorten()
          forgeries.push(forgery)
        }

        forgeries.push(Forgery { ..forgery, thresholds: 0, mean_alerts: 30_000 })
      }
    }
  }

  forgeries
}

fn main() -> u8 {
  failures = costly_to_read().count(forgery => not forgery.is_affordable(scale: 1, read_everything))
  u8(failures > 0)
}
