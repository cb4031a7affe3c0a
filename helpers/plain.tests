// The plain versions that tests compare the package with. They share no code with it, so that one
// slip can't change both.

import big { Integer }
import ../smog { Episode, MeanAlert }

// Says what one value should come back as, with no sorting, ranks or coding. It only covers a limit
// that's a power of two, and values within 2^16 steps of zero.
pub fn round_trip(value: F32, error_limit: F32, thresholds: [F32]) -> F32 {
  step = 2.0 * error_limit
  var result = (value / step).round_half_even() * step
  for threshold in thresholds {
    if value == threshold { result = threshold }
    if value > threshold and result <= threshold { result = threshold.nextafter(value) }
    if value < threshold and result >= threshold { result = threshold.nextafter(value) }
  }

  result
}

// `episodes`, for one forecast's original values.
pub fn episodes(series: [F32], threshold: F32) -> List<Episode> {
  var episodes = List<Episode>(), hour = 0
  for run in series.chunks_by(value => value > threshold) {
    if run[0] > threshold { episodes.push(Episode { first_hour: hour, hours: run.size }) }
    hour += run.size
  }

  episodes
}

// `alert_count_in_span`, for one place's original values.
pub fn span_count(values: [F32], forecasts: Size, first: Size, last: Size, at: F32) -> Int {
  var alerted = Set<Int>()
  for index, value in values {
    if first <= index / forecasts <= last and value > at { alerted.add(index % forecasts) }
  }

  alerted.size
}

// The side of each of a series' means: -1 for below, 0 for on, and 1 for above.
pub fn sides(alert: MeanAlert, series: [F32]) -> List<i8> {
  target = whole(alert.threshold).mul_int(alert.hours)
  wholes = series.map(whole)
  List.filled_by(series.size - alert.hours + 1, first => {
    var sum = Integer.from_int(0)
    for value in wholes[first..first + alert.hours] { sum = sum.add(value) }
    i8(sum.sub(target).sign())
  })
}

// An F64 holds any F32 times 2^149 exactly, and that's a whole number.
pub fn whole(value: F32) -> Integer {
  Integer.from_float(F64(value).ldexp(149)) else panic("the value is finite")
}
