// Checks that two long runs with costly means take at most twenty times as long to copy as a plain
// one, under one cap.

import smog { Archive, MeanAlert }
import ./support/copy_timing { alternating, is_quick }

const long_run = 20_000_000

// Each correction takes the next mean off its threshold, for as many rounds as there are.
fn ties_are_quick(plain: Archive) -> Bool {
  forecasts = plain.shape().forecasts
  alerts = List.filled_by(8, nth => MeanAlert { hours: 2 + 2 * nth, threshold: 20.0 })
  archive = alternating(long_run, alerts)
  lighter = smog.open(archive.lighter_copy(10.5))
  if lighter.error_limit() != 10.5 { panic("a copy gives its new limit") }

  values = lighter.decode()
  for alert in alerts {
    for hour in alert.first_hour()..long_run / forecasts {
      if lighter.mean_alert_count(0, hour, alert) != 0 { panic("no mean is above 20") }
    }

    var sums = List.filled(forecasts, 0.0)
    for index, value in values {
      (hour, forecast) = (index / forecasts, index % forecasts)
      sums[forecast] += F64(value)
      if hour < alert.first_hour() { continue }

      side = (sums[forecast] - 20.0 * F64(alert.hours)).sign()
      if side != if hour == alert.first_hour() { -1.0 } else { 0.0 } {
        panic("the first mean is below 20, and the others are on it")
      }

      sums[forecast] -= F64(values[index - alert.first_hour() * forecasts])
    }
  }

  is_quick("ties", archive, 10.5, plain)
}

// A processor can take a hundred times as long to multiply or divide such small numbers.
fn subnormals_are_quick(plain: Archive) -> Bool {
  unit = F32(1).ldexp(-132)
  values = List.filled(long_run, 9.0 * unit)
  alerts = List.filled_by(8, nth => MeanAlert { hours: 2 + nth, threshold: 9.0 * unit })
  file = smog.encode_with_means(values, plain.shape(), 0.5 * unit, [], alerts)
  if file.size != 186 { panic("the file has the size that it had") }

  archive = smog.open(file, long_run)
  if smog.open(archive.lighter_copy(10.5 * unit)).decode() != values {
    panic("every value of the copy is still on its threshold")
  }

  is_quick("subnormals", archive, 10.5 * unit, plain)
}

fn main() -> u8 {
  plain = alternating(long_run, [])
  failures = Int(not ties_are_quick(plain)) + Int(not subnormals_are_quick(plain))
  u8(failures > 0)
}
