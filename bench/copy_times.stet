// Checks that no file takes more than twenty times as long to copy as a plain one, under one cap.

import smog { Archive, MeanAlert, Shape }
import ./timing

const forecasts = 50

// Its values are 19 at hour 0 and at each odd hour, and 21 at the others.
fn alternating(max_values: Size, mean_alerts: [MeanAlert]) -> Archive {
  shape = Shape { places: 1, hours: max_values / forecasts, forecasts }
  values = List.filled_by(max_values, index => {
    hour = index / forecasts
    if hour == 0 or hour % 2 == 1 { F32(19) } else { 21.0 }
  })

  smog.open(smog.encode_with_means(values, shape, 0.5, [], mean_alerts), max_values)
}

fn is_quick(name: Str, archive: Archive, error_limit: F32, plain: Archive) -> Bool {
  timing.is_within(name, 20.0, () => {
    timing.seconds_of(() => { _ = archive.lighter_copy(error_limit) })
      / timing.seconds_of(() => { _ = plain.lighter_copy(10.5) })
  })
}

const long_run = 20_000_000

// Each correction takes the next mean off its threshold, for as many rounds as there are.
fn ties_are_quick(plain: Archive) -> Bool {
  alerts = List.filled_by(8, nth => MeanAlert { hours: 2 + 2 * nth, threshold: 20.0 })
  archive = alternating(long_run, alerts)
  lighter = smog.open(archive.lighter_copy(10.5))
  if lighter.error_limit() != 10.5 { panic("a copy gives its new limit") }

  values = lighter.decode()
  for alert in alerts {
    for hour in alert.first_hour()..long_run / forecasts {
      if lighter.mean_alert_count(0, hour, alert) != 0 { panic("no mean is above 20") }
    }

    var sums = List.filled(forecasts, 0.0)
    for index, value in values {
      (hour, forecast) = (index / forecasts, index % forecasts)
      sums[forecast] += F64(value)
      if hour < alert.first_hour() { continue }

      side = (sums[forecast] - 20.0 * F64(alert.hours)).sign()
      if side != if hour == alert.first_hour() { -1.0 } else { 0.0 } {
        panic("the first mean is below 20, and the others are on it")
      }

      sums[forecast] -= F64(values[index - alert.first_hour() * forecasts])
    }
  }

  is_quick("ties", archive, 10.5, plain)
}

// A processor can take a hundred times as long to multiply or divide such small numbers.
fn subnormals_are_quick(plain: Archive) -> Bool {
  unit = F32(1).ldexp(-132)
  values = List.filled(long_run, 9.0 * unit)
  alerts = List.filled_by(8, nth => MeanAlert { hours: 2 + nth, threshold: 9.0 * unit })
  file = smog.encode_with_means(values, plain.shape(), 0.5 * unit, [], alerts)
  if file.size != 186 { panic("the file has the size that it had") }

  archive = smog.open(file, long_run)
  if smog.open(archive.lighter_copy(10.5 * unit)).decode() != values {
    panic("every value of the copy is still on its threshold")
  }

  is_quick("subnormals", archive, 10.5 * unit, plain)
}

fn main() -> u8 {
  plain = alternating(long_run, [])
  u8(Int(not ties_are_quick(plain)) + Int(not subnormals_are_quick(plain)) > 0)
}
