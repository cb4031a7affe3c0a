// Checks an archive against the original values, in the spec's own words.

import smog { Archive }

pub data Broken { promise: Text, place: Int, hour: Int }

Broken is Shown {
  fn text(self) -> Text { "{@promise} is wrong at place {@place}, hour {@hour}" }
}

pub fn check(archive: Archive, values: [F32]) {
  shape = archive.shape()
  thresholds = archive.thresholds()
  decoded = archive.decode()
  for cell in 0..shape.places * shape.hours {
    (place, hour) = (cell / shape.hours, cell % shape.hours)
    originals = values.chunk(cell, shape.forecasts)
    for forecast, value in decoded.chunk(cell, shape.forecasts) {
      original = originals[forecast]
      is_close = (F64(value) - F64(original)).abs() <= F64(archive.error_limit())
      if not is_close { fail Broken { promise: "a value", place, hour } }
      if thresholds.any(at => (value > at) != (original > at) or (value < at) != (original < at)) {
        fail Broken { promise: "a forecast's side", place, hour }
      }
    }

    for threshold in thresholds {
      if archive.alert_count(place, hour, threshold)
          != originals.count(value => value > threshold) {
        fail Broken { promise: "an alert count", place, hour }
      }
    }
  }
}
