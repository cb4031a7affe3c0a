// Counts the forecasts that have an alert at any time in a span of hours, at one place.

import ./neighbors { ForecastCount }

// Returns a span's count if its hours' own counts leave only one answer.
pub fn settled_count(counts: [u8], forecasts: ForecastCount) -> Size? {
  if counts.all(count => count == 0) { return 0 }
  if counts.any(count => count == forecasts) { forecasts } else { none }
}

// Returns how many forecasts are ever above a threshold. The values go by hour and then by
// forecast.
pub fn count_above(values: [F32], forecasts: ForecastCount, threshold: F32) -> Size {
  var has_alert = List.filled(forecasts, false)
  for hour in 0..values.size / forecasts {
    for forecast, value in values.chunk(hour, forecasts) {
      has_alert[forecast] = has_alert[forecast] | (value > threshold)
    }
  }

  has_alert.count(own => own)
}
