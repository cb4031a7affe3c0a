// Counts the forecasts that have an alert at any time in a span of hours, at one place.
//
// A span includes its last hour, and a place's values go by hour and then by forecast.

import ./header { Shape }
import ./means { MeanAlert, series_of }

// For each forecast and then each hour, whether it has an alert.
pub spec fn hourly_alerts(values: [F32], shape: Shape, threshold: F32) -> [[Bool]] {
  range_list(0, shape.forecasts).map(
    forecast => series_of(values, shape.hours, shape.forecasts, forecast)
      .map(value => value > threshold)
  )
}

pub spec fn mean_alerts(values: [F32], shape: Shape, alert: MeanAlert) -> [[Bool]] {
  range_list(0, shape.forecasts)
    .map(forecast => alert.marks(series_of(values, shape.hours, shape.forecasts, forecast)))
}

// How many forecasts have an alert in a span. Each counts once.
pub spec fn alerted(alerts: [[Bool]], first: Int, last: Int) -> Int {
  alerts.count(own => has_alert(own, first, last))
}

spec fn has_alert(own: [Bool], first: Int, last: Int) -> Bool {
  any hour, is_alert in own { is_alert and first <= hour <= last }
}

// Whether a number is a span's count, as long as the counts of the span's hours are true.
pub spec fn is_count(count: Int, alerts: [[Bool]], counts: [u8], first: Int, last: Int) -> Bool {
  if every hour in first..last + 1 {
    0 <= hour < counts.size and counts[hour] == alerted(alerts, hour, hour)
  } {
    count == alerted(alerts, first, last)
  }
}

// Returns a span's count if its hours' own counts leave only one answer.
pub fn settled_count(counts: [u8], forecasts: Size, first: Size, last: Size) -> Size? {
  require first <= last < counts.size

  claim if result is some(count) { is_settled(count, counts, forecasts, first, last) }

  if every hour in first..last + 1 { counts[hour] == 0 } { return 0 }
  if any hour in first..last + 1 { counts[hour] == forecasts } { forecasts } else { none }
}

spec fn is_settled(count: Int, counts: [u8], forecasts: Int, first: Int, last: Int) -> Bool {
  0 <= first <= last < counts.size
    and (count == 0 and (every hour in first..last + 1 { counts[hour] == 0 })
      or count == forecasts and any hour in first..last + 1 { counts[hour] == forecasts })
}

pub proof fn settled_count_is_right(
  count: Int,
  alerts: [[Bool]],
  counts: [u8],
  first: Int,
  last: Int,
) {
  require is_settled(count, counts, alerts.size, first, last)

  claim is_count(count, alerts, counts, first, last)
}

// Returns how many forecasts are ever above a threshold in a span.
pub fn count_above(values: [F32], shape: Shape, first: Size, last: Size, threshold: F32) -> Size {
  require first <= last < shape.hours, values.size == shape.hours * shape.forecasts

  spec alerts = hourly_alerts(values, shape, threshold)

  claim never panics
  claim result == alerted(alerts, first, last) <= shape.forecasts

  var series = List.filled(shape.hours, F32(0)), count: Size = 0
  for forecast in 0..shape.forecasts {
    means.find_series(values, shape.forecasts, forecast, edit series)
    is_alerted = any hour in first..last + 1 { series[hour] > threshold }
    prove is_alerted == has_alert(alerts[forecast], first, last)
    count += Int(is_alerted)
  }

  count
}

// Returns how many forecasts ever have a mean above a mean alert in a span.
pub fn count_means_above(
  values: [F32],
  shape: Shape,
  first: Size,
  last: Size,
  alert: MeanAlert,
) -> Size {
  require first <= last < shape.hours, values.size == shape.hours * shape.forecasts
  require 1 <= alert.hours <= last + 1

  spec alerts = mean_alerts(values, shape, alert)

  claim never panics
  claim result == alerted(alerts, first, last) <= shape.forecasts

  var series = List.filled(shape.hours, F32(0)), count: Size = 0
  for forecast in 0..shape.forecasts {
    invariant count <= forecast and count == alerted(alerts[..forecast], first, last)

    means.find_series(values, shape.forecasts, forecast, edit series)
    is_alerted = means.is_ever_above(alert, series, first, last)
    count += Int(is_alerted)
  }

  count
}
