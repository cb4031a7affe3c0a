// Checks an archive against the original values, in the spec's own words.

import smog { Archive, MeanAlert }

pub data Broken { promise: Text, place: Int, hour: Int }

Broken is Shown {
  fn text(self) -> Text { "{@promise} is wrong at place {@place}, hour {@hour}" }
}

pub fn check(archive: Archive, values: [F32]) {
  shape = archive.shape()
  thresholds = archive.thresholds()
  decoded = archive.decode()
  for cell in 0..shape.places * shape.hours {
    (place, hour) = (cell / shape.hours, cell % shape.hours)
    originals = values.chunk(cell, shape.forecasts)
    for forecast, value in decoded.chunk(cell, shape.forecasts) {
      original = originals[forecast]
      is_close = (F64(value) - F64(original)).abs() <= F64(archive.error_limit())
      if not is_close { fail Broken { promise: "a value", place, hour } }
      if thresholds.any(at => (value > at) != (original > at) or (value < at) != (original < at)) {
        fail Broken { promise: "a forecast's side", place, hour }
      }
    }

    for threshold in thresholds {
      if archive.alert_count(place, hour, threshold)
          != originals.count(value => value > threshold) {
        fail Broken { promise: "an alert count", place, hour }
      }
    }
  }

  for alert in archive.mean_alerts() {
    for place in 0..shape.places { check_means(archive, alert, place, values, decoded) }
  }
}

fn check_means(archive: Archive, alert: MeanAlert, place: Size, values: [F32], decoded: [F32]) {
  shape = archive.shape()
  for hour in alert.hours - 1..shape.hours {
    var count = 0
    for forecast in 0..shape.forecasts {
      last = shape.index(place, hour, forecast)
      side = side_of_mean(alert, values, last, shape.forecasts)
      count += Int(side > 0.0)
      if side_of_mean(alert, decoded, last, shape.forecasts) != side {
        fail Broken { promise: "a mean's side", place, hour }
      }
    }

    if archive.mean_alert_count(place, hour, alert) != count {
      fail Broken { promise: "a mean alert's count", place, hour }
    }
  }
}

// An F64 holds these sums exactly, since made-up weather is never very near zero or very large.
fn side_of_mean(alert: MeanAlert, values: [F32], last: Size, stride: Size) -> F64 {
  var excess = -F64(alert.hours) * F64(alert.threshold)
  for earlier in 0..alert.hours { excess += F64(values[last - earlier * stride]) }
  excess.sign()
}
