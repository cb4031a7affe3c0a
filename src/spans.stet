// Counts the forecasts that have an alert at any time in a span of hours, at one place.
//
// A span includes its last hour, and a place's values go by hour and then by forecast.

import ./header { Shape }
import ./means { MeanAlert, series_of }

// For each forecast and then each hour, whether it has an alert.
pub spec fn hourly_alerts(values: [F32], shape: Shape, threshold: F32) -> [[Bool]] {
  range_list(0, shape.forecasts).map(
    forecast => series_of(values, shape.hours, shape.forecasts, forecast)
      .map(value => value > threshold)
  )
}

pub spec fn mean_alerts(values: [F32], shape: Shape, alert: MeanAlert) -> [[Bool]] {
  range_list(0, shape.forecasts)
    .map(forecast => alert.marks(series_of(values, shape.hours, shape.forecasts, forecast)))
}

// How many forecasts have an alert in a span. Each counts once.
pub spec fn alerted(alerts: [[Bool]], first: Int, last: Int) -> Int {
  alerts.count(own => has_alert(own, first, last))
}

spec fn has_alert(own: [Bool], first: Int, last: Int) -> Bool {
  any hour, is_alert in own { is_alert and first <= hour <= last }
}

// Whether a number is a span's count, as long as the counts of its hours are true.
pub spec fn is_count(count: Int, alerts: [[Bool]], counts: [u8], first: Int, last: Int) -> Bool {
  counts.size == last - first + 1
    and if every hour in first..last + 1 { counts[hour - first] == alerted(alerts, hour, hour) } {
      count == alerted(alerts, first, last)
    }
}

// Returns a span's count if one of its hours has every forecast, or at most one has any.
pub fn settled_count(counts: [u8], forecasts: Size) -> Size? {
  require not counts.is_empty()

  claim (result is not none)
    == ((any own in counts { own == forecasts }) or counts.count(own => own > 0) <= 1)
  claim if result is some(count) {
    is_settled(count, counts, forecasts) and any own in counts { own == count }
  }

  if counts.any(own => own == forecasts) { return forecasts }

  // If no hour has any, the first has the span's count too.
  earliest = counts.find_where(own => own > 0) else 0
  if counts[earliest + 1..].any(own => own > 0) { none } else { counts[earliest] }
}

spec fn is_settled(count: Int, counts: [u8], forecasts: Int) -> Bool {
  count == forecasts and (any own in counts { own == forecasts })
    or any nth in 0..counts.size { is_only(count, counts, nth) }
}

spec fn is_only(count: Int, counts: [u8], nth: Int) -> Bool {
  every other, own in counts {
    own == if other == nth { count } else { 0 }
  }
}

pub proof fn settled_count_is_right(
  count: Int,
  alerts: [[Bool]],
  counts: [u8],
  first: Int,
  last: Int,
) {
  require is_settled(count, counts, alerts.size), counts.size == last - first + 1

  claim is_count(count, alerts, counts, first, last)

  if every hour in first..last + 1 { counts[hour - first] == alerted(alerts, hour, hour) } {
    prove every nth in 0..counts.size {
      if is_only(count, counts, nth) { count == alerted(alerts, first, last) }
    } by {
      if is_only(count, counts, nth) { one_hour_has_all(alerts, first, last, first + nth) }
    }
  }
}

// If no other hour of a span has an alert, the span's count is this one's.
proof fn one_hour_has_all(alerts: [[Bool]], first: Int, last: Int, only: Int) {
  require first <= only <= last
  require every hour in first..last + 1 { hour == only or alerted(alerts, hour, hour) == 0 }

  claim alerted(alerts, first, last) == alerted(alerts, only, only)
}

// Returns how many forecasts are ever above a threshold in a span.
pub fn count_above(values: [F32], shape: Shape, first: Size, last: Size, threshold: F32) -> Size {
  require first <= last < shape.hours, values.size == shape.hours * shape.forecasts

  spec alerts = hourly_alerts(values, shape, threshold)

  claim never panics
  claim result == alerted(alerts, first, last) <= shape.forecasts

  var series = List.filled(shape.hours, F32(0)), count: Size = 0
  for forecast in 0..shape.forecasts {
    means.find_series(values, shape.forecasts, forecast, edit series)
    is_alerted = any hour in first..last + 1 { series[hour] > threshold }
    prove is_alerted == has_alert(alerts[forecast], first, last)
    count += Int(is_alerted)
  }

  count
}

// Returns how many forecasts ever have a mean above a mean alert in a span.
pub fn count_means_above(
  values: [F32],
  shape: Shape,
  first: Size,
  last: Size,
  alert: MeanAlert,
) -> Size {
  require first <= last < shape.hours, values.size == shape.hours * shape.forecasts
  require 1 <= alert.hours <= last + 1

  spec alerts = mean_alerts(values, shape, alert)

  claim never panics
  claim result == alerted(alerts, first, last) <= shape.forecasts

  var series = List.filled(shape.hours, F32(0)), count: Size = 0
  for forecast in 0..shape.forecasts {
    invariant count <= forecast and count == alerted(alerts[..forecast], first, last)

    means.find_series(values, shape.forecasts, forecast, edit series)
    is_alerted = means.is_ever_above(alert, series, first, last)
    count += Int(is_alerted)
  }

  count
}
