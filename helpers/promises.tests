// Checks an archive against what the package promises.

import ../smog { Archive, MeanAlert, NoMean, Shape }
import ./plain
import ./runs { Run, series_in }

// The spec's promises about values, in its own words.
pub fn expect_value_promises(values: [F32], decoded: [F32], error_limit: F32, thresholds: [F32]) {
  expect decoded.size == values.size
  for i, value in values {
    expect (F64(decoded[i]) - F64(value)).abs() <= F64(error_limit)
    for threshold in thresholds {
      expect (decoded[i] > threshold) == (value > threshold)
      expect (decoded[i] < threshold) == (value < threshold)
    }
  }
}

// Checks an archive against the original values, by every rule on values, means and counts.
pub fn expect_promises(run: Run, archive: Archive) {
  decoded = archive.decode()
  expect_value_promises(run.values, decoded, run.error_limit, run.thresholds)
  for i, value in run.values { expect value < 0.0 or decoded[i] >= 0.0 }

  expect_readers_agree(archive, decoded)
  for place in 0..run.shape.places {
    for forecast in 0..run.shape.forecasts {
      expect all_sides(run, series_in(decoded, run.shape, place, forecast))
        == all_sides(run, series_in(run.values, run.shape, place, forecast))
    }

    for alert in run.alerts { expect_answers(run, archive, place, alert) }

    Shape { hours, forecasts, .. } = run.shape
    for threshold in run.thresholds {
      own = run.values.chunk(place, hours * forecasts)
      expect archive.alert_count_in_span(place, 1, hours - 1, threshold)
        == plain.span_count(own, forecasts, 1, hours - 1, threshold)
      expect archive.episodes(place, 0, threshold)
        == plain.episodes(series_in(run.values, run.shape, place, 0), threshold)
    }
  }
}

// A forecast whose means need no correction comes back as it would without mean alerts.
fn expect_usual_values(run: Run, decoded: [F32]) {
  usual = smog.open(smog.encode(run.values, run.shape, run.error_limit, run.thresholds)).decode()
  for place in 0..run.shape.places {
    for forecast in 0..run.shape.forecasts {
      usual_series = series_in(usual, run.shape, place, forecast)
      if all_sides(run, usual_series)
          == all_sides(run, series_in(run.values, run.shape, place, forecast)) {
        expect series_in(decoded, run.shape, place, forecast) == usual_series
      }
    }
  }
}

fn all_sides(run: Run, series: [F32]) -> List<List<i8>> {
  run.alerts.map(alert => plain.sides(alert, series))
}

// Checks that every other way of reading values gives those that `decode` did.
pub fn expect_readers_agree(archive: Archive, decoded: [F32]) {
  shape = archive.shape()
  for forecast in 0..shape.forecasts {
    whole = archive.forecast(forecast)
    expect whole == decoded.chunks(shape.forecasts).map(cell => cell[forecast])
    for place in 0..shape.places {
      expect archive.history(place, forecast) == whole.chunk(place, shape.hours)
    }
  }

  for place in 0..shape.places {
    rankings = archive.rankings(place)
    expect rankings.size == shape.hours
    for hour, ranking in rankings {
      expect ranking.order.sorted() == List.filled_by(shape.forecasts, i => u8(i))
      expect ranking.spread.is_sorted()
      expect ranking.spread
        == ranking.order.map(forecast => decoded[shape.index(place, hour, forecast)])
    }
  }
}

fn expect_answers(run: Run, archive: Archive, place: Size, alert: MeanAlert) {
  Shape { hours, forecasts, .. } = run.shape
  sides = List.filled_by(
    forecasts,
    forecast => plain.sides(alert, series_in(run.values, run.shape, place, forecast)),
  )
  for hour in 0..hours {
    if hour + 1 < alert.hours {
      expect archive.mean_alert_count(place, hour, alert) fails NoMean { .. }
      expect archive.mean_alert_probability(place, hour, alert) fails NoMean { .. }
    } else {
      count = sides.count(own => own[hour + 1 - alert.hours] > 0)
      expect archive.mean_alert_count(place, hour, alert) == count
      expect archive.mean_alert_probability(place, hour, alert) == F64(count) / F64(forecasts)
    }
  }

  // By hour, with 1 where there's an alert.
  marks = sides.map(own => List.filled(alert.hours - 1, F32(0)) + own.map(side => F32(side)))
  for forecast, own in marks {
    expect archive.mean_episodes(place, forecast, alert) == plain.episodes(own, 0.0)
  }

  for last in 0..hours {
    for first in [0, last / 2, max(last - 1, 0), last] {
      if last + 1 < alert.hours {
        expect archive.mean_alert_count_in_span(place, first, last, alert) fails NoMean { .. }
      } else {
        expect archive.mean_alert_count_in_span(place, first, last, alert)
          == marks.count(own => own[first..last + 1].has(1.0))
      }
    }
  }
}

// Opens a run with each kind of block, and checks every promise.
pub fn checked(run: Run) -> Archive {
  archive = smog.open(run.encode_each_way())
  expect_promises(run, archive)
  expect_usual_values(run, archive.decode())
  archive
}

// Decoding takes scratch space, and a span's own counts take very little.
pub fn bytes_for_counts(hours: Size) -> Int { 64 + 2 * hours }
