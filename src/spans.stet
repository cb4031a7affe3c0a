// Counts the forecasts that have an alert at any time in a span of hours, at one place.

import ./means { MeanAlert }
import ./neighbors { ForecastCount }

// Returns a span's count if its hours' own counts leave only one answer.
pub fn settled_count(counts: [u8], forecasts: ForecastCount) -> Size? {
  if counts.all(count => count == 0) { return 0 }
  if counts.any(count => count == forecasts) { forecasts } else { none }
}

// Returns how many forecasts are ever above a threshold. The values go by hour and then by
// forecast.
pub fn count_above(values: [F32], forecasts: ForecastCount, threshold: F32) -> Size {
  var has_alert = List.filled(forecasts, false)
  for hour in 0..values.size / forecasts {
    for forecast, value in values.chunk(hour, forecasts) {
      has_alert[forecast] = has_alert[forecast] | (value > threshold)
    }
  }

  has_alert.count(own => own)
}

// Returns how many forecasts have a mean above an alert, of the means that these hours have.
pub fn count_means_above(values: [F32], forecasts: ForecastCount, alert: MeanAlert) -> Size {
  require 1 <= alert.hours <= values.size / forecasts

  var series = List.filled(values.size / forecasts, F32(0)), count: Size = 0
  for forecast in 0..forecasts {
    means.find_series(values, forecasts, forecast, edit series)
    if alert.sides(series).has(1) { count += 1 }
  }

  count
}
