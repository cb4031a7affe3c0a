// Checks every value and mean of some large ensembles with mean alerts.

import smog { Episode, MeanAlert, Shape }
import ../demo/country
import ../checks/support/promises

fn main() {
  check_country()
  check_every_forecast_corrected()
  check_long_run()
}

// This is a tenth of the country's run. A poor choice of corrections would only break its size.
fn check_country() {
  (values, shape) = (country.make_up(400, 25), country.shape(400, 25))
  file = smog.encode_with_means(values, shape, 0.5, country.thresholds, country.mean_alerts)
  promises.check(smog.open(file), values)
  if 4 * file.size > 5 * smog.encode(values, shape, 0.5, country.thresholds).size {
    panic("mean alerts make the country's file at most a quarter larger")
  }
}

fn check_every_forecast_corrected() {
  shape = Shape { places: 2_000, hours: 48, forecasts: 50 }
  alert = MeanAlert { hours: 2, threshold: 51.2 }
  cycle: [F32; 3] = [49.9, 52.9, 49.3]
  values = List.filled_by(2_000 * 48 * 50, index => cycle[index / 50 % 3])
  file = smog.encode_with_means(values, shape, 1.0, [50.0], [alert])
  archive = smog.open(file)
  promises.check(archive, values)

  decoded = archive.decode()
  episodes = List.filled_by(16, nth => Episode { first_hour: 1 + 3 * nth, hours: 1 })
  for forecast in 0..50 {
    whole = archive.forecast(forecast)
    if whole != decoded.chunks(50).map(cell => cell[forecast]) { panic("a forecast is as decoded") }
    for place in 0..2_000 {
      if archive.history(place, forecast) != whole.chunk(place, 48) { panic("so is a history") }
      if archive.mean_episodes(place, forecast, alert) != episodes { panic("it has 16 episodes") }
    }
  }

  for place in 0..2_000 {
    for hour, ranking in archive.rankings(place) {
      cell = decoded.chunk(place * 48 + hour, 50)
      if ranking.spread != ranking.order.map(forecast => cell[forecast]) { panic("so is a spread") }
      if hour > 0 and archive.mean_alert_count(place, hour, alert) != 50 * Int(hour % 3 == 1) {
        panic("every forecast has an alert at every third hour")
      }
    }
  }

  for at in 0..file.size by 4_099 {
    var changed = copy file
    changed[at] ^= 1
    _ = smog.open(changed) catch _ { continue }
    panic("a damaged file is refused")
  }
}

// Every value needs a correction, and a mean covers half of them, so this has to take linear time.
fn check_long_run() {
  shape = Shape { places: 1, hours: 1_000_000, forecasts: 2 }
  values = List.filled_by(2_000_000, index => F32(if index % 2 == 0 { 0.3 } else { 0.7 }))
  alert = MeanAlert { hours: 500_000, threshold: 0.3 }
  archive = smog.open(smog.encode_with_means(values, shape, 1.0, [], [alert]))
  if archive.mean_episodes(0, 0, alert) != []
      or archive.mean_episodes(0, 1, alert) != [Episode { first_hour: 499_999, hours: 500_001 }]
      or archive.mean_alert_count_in_span(0, 0, 999_999, alert) != 1 {
    panic("a long run's means keep their sides")
  }
}
