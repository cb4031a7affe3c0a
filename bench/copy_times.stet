// Checks that no file takes more than twenty times as long to copy as a plain one, under one cap.
// It tries two long runs, or pass `drawn` for many shorter ones.

import random
import smog { Archive, MeanAlert, Shape }
import ./costly_files { Forgery, most_crossed }
import ./drawing { any_size }
import ./timing

const forecasts = 50

// Its values are 19 at hour 0 and at each odd hour, and 21 at the others.
fn alternating(max_values: Size, mean_alerts: [MeanAlert]) -> Archive {
  shape = Shape { places: 1, hours: max_values / forecasts, forecasts }
  values = List.filled_by(max_values, index => {
    hour = index / forecasts
    if hour == 0 or hour % 2 == 1 { F32(19) } else { 21.0 }
  })

  smog.open(smog.encode_with_means(values, shape, 0.5, [], mean_alerts), max_values)
}

fn is_quick(name: Str, archive: Archive, error_limit: F32, plain: Archive) -> Bool {
  timing.is_within(name, 20.0, () => {
    timing.seconds_of(() => { _ = archive.lighter_copy(error_limit) })
      / timing.seconds_of(() => { _ = plain.lighter_copy(10.5) })
  })
}

const long_run = 20_000_000

// Each correction takes the next mean off its threshold, for as many rounds as there are.
fn ties_are_quick(plain: Archive) -> Bool {
  alerts = List.filled_by(8, nth => MeanAlert { hours: 2 + 2 * nth, threshold: 20.0 })
  archive = alternating(long_run, alerts)
  lighter = smog.open(archive.lighter_copy(10.5))
  if lighter.error_limit() != 10.5 { panic("a copy gives its new limit") }

  values = lighter.decode()
  for alert in alerts {
    for hour in alert.first_hour()..long_run / forecasts {
      if lighter.mean_alert_count(0, hour, alert) != 0 { panic("no mean is above 20") }
    }

    var sums = List.filled(forecasts, 0.0)
    for index, value in values {
      (hour, forecast) = (index / forecasts, index % forecasts)
      sums[forecast] += F64(value)
      if hour < alert.first_hour() { continue }

      side = (sums[forecast] - 20.0 * F64(alert.hours)).sign()
      if side != if hour == alert.first_hour() { -1.0 } else { 0.0 } {
        panic("the first mean is below 20, and the others are on it")
      }

      sums[forecast] -= F64(values[index - alert.first_hour() * forecasts])
    }
  }

  is_quick("ties", archive, 10.5, plain)
}

// A processor can take a hundred times as long to multiply or divide such small numbers.
fn subnormals_are_quick(plain: Archive) -> Bool {
  unit = F32(1).ldexp(-132)
  values = List.filled(long_run, 9.0 * unit)
  alerts = List.filled_by(8, nth => MeanAlert { hours: 2 + nth, threshold: 9.0 * unit })
  file = smog.encode_with_means(values, plain.shape(), 0.5 * unit, [], alerts)
  if file.size != 186 { panic("the file has the size that it had") }

  archive = smog.open(file, long_run)
  if smog.open(archive.lighter_copy(10.5 * unit)).decode() != values {
    panic("every value of the copy is still on its threshold")
  }

  is_quick("subnormals", archive, 10.5 * unit, plain)
}

const short_run = 1_000_000

// Values around 20, whose means are often on it or very near.
type Pattern = steady | alternating | whole_numbers | noisy | cancelling

fn Pattern.value(self, hour: Size, edit rng: random.Rng) -> F32 {
  match self {
    :steady => 20.0
    :alternating => if hour == 0 or hour % 2 == 1 { 19.0 } else { 21.0 }
    :whole_numbers => F32(rng.between(18, 22))
    :noisy => F32(20.0 + 10.0 * rng.normal())
    :cancelling => [F32(1e12), 60.0, -1e12][hour % 3]
  }
}

// Draws a file with as many values as the cap lets in, and up to eight alerts for each of them.
fn drawn_file_is_quick(seed: Int, plain: Archive) -> Bool {
  var rng = random.new(seed)
  width = [1, 255, any_size(edit rng, 255), any_size(edit rng, 255)][rng.below(4)]
  hours = min([any_size(edit rng, 10_000) + 1, 10_000][rng.below(2)], short_run / width)
  shape = Shape { places: short_run / (hours * width), hours, forecasts: width }
  pattern = Pattern.all[rng.below(Pattern.all.size)]
  unit = F32(1).ldexp([0, -124, -132][rng.below(3)])
  values = List.filled_by(
    shape.places * hours * width,
    index => unit * pattern.value(index / width % hours, edit rng),
  )

  alerts = List.filled_by(any_size(edit rng, 9) - 1, nth => MeanAlert {
    hours: min(2 + 2 * nth, hours),
    threshold: 20.0 * unit,
  })

  threshold_count = (8 - alerts.size) * width / [1, 2, 4, 1_000][rng.below(4)]
  thresholds = List.filled_by(threshold_count, nth => F32(1_000 + nth) * unit)
  limit = [0.0, 0.5 * unit][rng.below(2)]
  archive = smog.open(smog.encode_with_means(values, shape, limit, thresholds, alerts), short_run)
  name = "{shape}, {pattern} times {unit}, {alerts.size} + {threshold_count} alerts"
  is_quick(name, archive, F32(1 + any_size(edit rng, 20)) * unit, plain)
}

// Narrow places with few forecasts, and all of the thresholds that they can cross. These are slow
// to decode, which a copy has to do even if it keeps its values.
fn crossings_are_quick(width: Size, plain: Archive) -> Bool {
  shape = Shape { places: short_run / (10_000 * width), hours: 10_000, forecasts: width }
  file = Forgery { is_narrow: true, shape, thresholds: most_crossed }.file()
  is_quick("crossings of {shape}", smog.open(file, short_run), 10.0, plain)
}

fn main() -> u8 {
  var failures = 0
  if Env.args().is_empty() {
    plain = alternating(long_run, [])
    failures += Int(not ties_are_quick(plain)) + Int(not subnormals_are_quick(plain))
  } else {
    plain = alternating(short_run, [])
    for seed in 0..100 { failures += Int(not drawn_file_is_quick(seed, plain)) }
    for width in [1, 2, 4, 10, 20] { failures += Int(not crossings_are_quick(width, plain)) }
  }

  u8(failures > 0)
}
