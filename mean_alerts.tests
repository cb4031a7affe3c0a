import random
import sim
import tasks
import ./helpers/damage { expect_damage_is_refused, read_everything, resealed, unsealed }
import ./helpers/numbers { drifting }
import ./helpers/plain
import ./helpers/promises { bytes_for_counts, checked }
import ./helpers/runs { Run, drawn_run, run_of_any_numbers }
import ./smog { BadMeanAlert, MeanAlert, NoMean, Shape, UnknownMeanAlert, UnknownThreshold }

test "means that rounding would take across a threshold keep their sides" {
  alert = MeanAlert { hours: 2, threshold: 35.4 }
  archive = checked(Run.of([[34.9, 36.9, 34.9, 34.9], [35.1, 35.1, 35.1, 36.9]], 1.0, [], [alert]))
  for hour in 1..4 {
    expect archive.mean_alert_count(0, hour, alert) == 1
    expect archive.mean_alert_probability(0, hour, alert) == 0.5
  }

  expect archive.mean_alert_count(0, 0, alert) fails NoMean { hour: 0, .. }
  expect archive.mean_alert_probability(0, 0, alert) fails NoMean { hour: 0, .. }
  expect archive.mean_episodes(0, 0, alert) == [smog.Episode { first_hour: 1, hours: 2 }]
  expect archive.mean_episodes(0, 1, alert) == [smog.Episode { first_hour: 3, hours: 1 }]
  expect archive.mean_alert_count_in_span(0, 0, 3, alert) == 2
  expect archive.mean_alert_count_in_span(0, 0, 2, alert) == 1
  expect archive.mean_alert_probability_in_span(0, 0, 2, alert) == 0.5
  expect archive.mean_alert_probability_in_span(0, 0, 0, alert) fails NoMean { hour: 0, .. }
  expect plain.sides(alert, archive.history(0, 0)) == [1, 1, -1]
  expect plain.sides(alert, archive.history(0, 1)) == [-1, -1, 1]
}

test "a corrected forecast keeps its hourly sides, and another comes back as usual" {
  alert = MeanAlert { hours: 2, threshold: 51.2 }
  archive = checked(Run.of([[49.9, 52.9, 49.3], [20.7, 20.7, 20.7]], 1.0, [50.0], [alert]))
  history = archive.history(0, 0)
  expect plain.sides(alert, history) == [1, -1] and history[0] < 50.0 and history[2] < 50.0
  expect archive.rankings(0).map(ranking => ranking.spread[1]) == history
  expect archive.history(0, 1) == [20.0, 20.0, 20.0]
}

test "a mean that's on its threshold isn't an alert" {
  alert = MeanAlert { hours: 8, threshold: 70.0 }
  archive = checked(Run.of([[64.0, 67.0, 69.0, 71.0, 72.0, 74.0, 74.0, 69.0]], 5.0, [], [alert]))
  expect archive.mean_alert_count(0, 7, alert) == 0 and archive.mean_episodes(0, 0, alert) == []
  expect archive.decode().sum(value => F64(value)) == 560.0
}

test "a small value between huge ones decides a mean's side" {
  alert = MeanAlert { hours: 3, threshold: 0.0 }
  archive = checked(Run.of([[1e30, 1.0, -1e30], [1e30, -1.0, -1e30]], 5.0, [], [alert]))
  expect archive.mean_alert_count(0, 2, alert) == 1
  expect plain.sides(alert, archive.history(0, 0)) == [1]
  expect plain.sides(alert, archive.history(0, 1)) == [-1]
}

test "an archive lists its mean alerts in order, and knows no others" {
  day = MeanAlert { hours: 24, threshold: 35.4 }
  (high, low) = (MeanAlert { hours: 8, threshold: 70.0 }, MeanAlert { hours: 8, threshold: 55.0 })
  archive = checked(Run.of([List.filled(24, F32(40))], 1.0, [], [day, high, low, day]))
  expect archive.mean_alerts() == [low, high, day] and archive.thresholds() == []
  expect archive.mean_alert_count(0, 23, MeanAlert {
    hours: 8,
    threshold: 35.4,
  }) fails UnknownMeanAlert { .. }

  expect archive.mean_alert_count(0, 23, MeanAlert {
    hours: Int.min_value(),
    threshold: 70.0,
  }) fails UnknownMeanAlert { .. }

  expect archive.mean_episodes(0, 0, MeanAlert { ..day, hours: 8 }) fails UnknownMeanAlert { .. }
  expect archive.mean_alert_count_in_span(0, 0, 23, MeanAlert {
    ..day,
    hours: 8,
  }) fails UnknownMeanAlert { .. }

  expect archive.alert_count(0, 23, 70.0) fails UnknownThreshold { .. }
}

test "each of many alerts is found, by either zero, and no other is" {
  count = each(1, 6, 7, 200)
  thresholds = List.filled_by(count, nth => if nth == 0 { each(F32(0), -0.0) } else { F32(nth) })
  alerts = thresholds.map(threshold => MeanAlert { hours: 3, threshold })
  series = List.filled_by(count, nth => List.filled(3, F32(nth + 1)))
  archive = smog.open(Run.of(series, 0.5, thresholds, alerts).encode())
  for threshold in thresholds + [0.0, -0.0] {
    above = series.count(own => own[0] > threshold)
    expect archive.alert_count(0, 2, threshold) == above
    expect archive.mean_alert_count(0, 2, MeanAlert { hours: 3, threshold }) == above
    expect archive.mean_alert_count(0, 2, MeanAlert {
      hours: 2,
      threshold,
    }) fails UnknownMeanAlert { .. }
  }

  for threshold in [F32(0.5), 1e-45, -1.0, F32(count), F32.infinity(), F32.nan()] {
    expect archive.alert_count(0, 2, threshold) fails UnknownThreshold { .. }
    expect archive.mean_alert_count(0, 2, MeanAlert {
      hours: 3,
      threshold,
    }) fails UnknownMeanAlert { .. }
  }
}

fn are_settling(counts: [Int], forecasts: Size) -> Bool {
  counts.has(forecasts) or counts.count(count => count > 0) <= 1
}

// A run's length shows in what a span allocates, if it decodes or reads other hours' counts.
test "any span that its counts settle has the right count, and only costs its own length" (
  seed: u16,
) {
  var rng = random.new(seed)
  (hours, chance) = (200, rng.float() * rng.float())
  series = List.filled_by(1 + rng.below(4), _ => List.filled_by(hours, _ => if rng.chance(chance) {
    F32(60)
  } else {
    40.0
  }))

  alert = MeanAlert { hours: 2 + rng.below(3), threshold: 50.0 }
  archive = smog.open(Run.of(series, 0.5, [50.0], [alert]).encode_each_way())
  hourly = series.map(own => own.map(value => value > 50.0))
  of_means = series.map(own => {
    List.filled(alert.first_hour(), false) + plain.sides(alert, own).map(side => side > 0)
  })

  for _ in 0..10 {
    last = alert.first_hour() + rng.below([4, hours - alert.first_hour()][rng.below(2)])
    first = max(last - rng.below(6), 0)
    expect_span(
      hourly.map(own => copy own[first..last + 1]),
      archive.alert_count_in_span(0, first, last, 50.0),
      sim.bytes_allocated(() => { _ = archive.alert_count_in_span(0, first, last, 50.0) }),
    )
    expect_span(
      of_means.map(own => copy own[first..last + 1]),
      archive.mean_alert_count_in_span(0, first, last, alert),
      sim.bytes_allocated(() => { _ = archive.mean_alert_count_in_span(0, first, last, alert) }),
    )
  }
}

// For each forecast, `alerts` says whether it has one at each of the span's hours.
fn expect_span(alerts: [List<Bool>], count: Size, allocated: Int) {
  expect count == alerts.count(own => own.has(true))
  counts = List.filled_by(alerts[0].size, nth => alerts.count(own => own[nth]))
  if are_settling(counts, alerts.size) { expect allocated <= bytes_for_counts(counts.size) }
}

test "a mean alert's span that's empty or past the end panics, as an hour out of range does" {
  sim.allow_panics(3)
  alert = MeanAlert { hours: 2, threshold: 35.4 }
  archive = smog.open(encode_day(2, 35.4))
  expect tasks.isolated(() => archive.mean_alert_count(0, 24, alert)) fails tasks.StopReport {
    reason: :panic,
    ..,
  }

  expect tasks.isolated(
    () => archive.mean_alert_count_in_span(0, 5, 4, alert)
  ) fails tasks.StopReport { reason: :panic, .. }
  expect tasks.isolated(
    () => archive.mean_alert_probability_in_span(0, 5, 24, alert)
  ) fails tasks.StopReport { reason: :panic, .. }
}

fn encode_day(hours: Int, threshold: F32) -> List<u8> {
  Run.of([List.filled(24, F32(40))], 1.0, [], [MeanAlert { hours, threshold }]).encode()
}

test "a mean alert that makes no sense is refused" {
  for hours in [Int.min_value(), 0, 1] {
    expect encode_day(hours, 35.4) fails BadMeanAlert.too_short(_)
  }

  expect encode_day(25, 35.4) fails BadMeanAlert.too_long(_)
  for threshold in [F32.nan(), F32.infinity(), -F32.infinity()] {
    expect encode_day(8, threshold) fails BadMeanAlert.bad_threshold(_)
  }
}

test "values are refused as they are without mean alerts" {
  run = Run.of([[1.0, F32.nan()]], 1.0, [], [MeanAlert { hours: 2, threshold: 1.0 }])
  expect run.encode() fails smog.Refused.not_finite(1)
  expect Run { ..run, values: [1.0] }.encode() fails smog.Refused.wrong_value_count
}

test "when several things are wrong, the first is the reason" {
  var run = Run {
    values: [1.0],
    shape: Shape { places: 0, hours: 2, forecasts: 256 },
    error_limit: -1.0,
    thresholds: [F32.nan()],
    alerts: [MeanAlert { hours: 1, threshold: 35.0 }],
  }

  expect run.encode() fails smog.Refused.empty
  run.shape.places = 1
  expect run.encode() fails smog.Refused.too_many_forecasts
  run.shape.forecasts = 1
  expect run.encode() fails smog.Refused.bad_error_limit
  run.error_limit = 0.5
  expect run.encode() fails smog.Refused.bad_threshold
  run.thresholds = []
  expect run.encode() fails smog.Refused.wrong_value_count
  run.values = [1.0, F32.nan()]
  expect run.encode() fails BadMeanAlert.too_short(_)
  run.alerts = []
  expect run.encode() fails smog.Refused.not_finite(1)
  expect (("{run.encode().size} bytes") catch e { "{e}" }) == "the value at index 1 isn't finite"
}

test "a span that can't be counted says why" {
  alert = MeanAlert { hours: 3, threshold: 35.0 }
  archive = checked(Run.of([[40.0, 40.0, 40.0, 10.0]], 0.5, [], [alert]))
  expect archive.mean_alert_count_in_span(0, 0, 3, alert) == 1
  expect archive.mean_alert_count_in_span(0, 3, 3, alert) == 0
  expect (("{archive.mean_alert_count_in_span(0, 0, 1, alert)}") catch e { "{e}" })
    == "hour 1 is too early to have a mean of 3 hours"

  longer = MeanAlert { ..alert, hours: 4 }
  expect (("{archive.mean_alert_count_in_span(0, 0, 1, longer)}") catch e { "{e}" })
    == "the ensemble wasn't encoded with the mean alert of 4 hours at 35"
  expect (("{archive.alert_count_in_span(0, 0, 1, 35.0)}") catch e { "{e}" })
    == "the ensemble wasn't encoded with the alert threshold 35"
}

test "a file with no mean alerts has the bytes that `encode` gives, and lists none" {
  run = Run.of(
    [[51.0, 40.0, 40.0], [40.0, 51.0, 40.0], [40.0, 40.0, 51.0], [50.0, 50.0, 50.0]],
    1.0,
    [50.0],
    [],
  )
  expect run.encode() == smog.encode(run.values, run.shape, 1.0, [50.0])

  archive = smog.open(run.encode())
  expect archive.mean_alerts() == []
  expect archive.mean_alert_count(0, 2, MeanAlert {
    hours: 2,
    threshold: 50.0,
  }) fails UnknownMeanAlert { .. }
}

test "the promises hold for drifting forecasts" (seed: u16) { _ = checked(drawn_run(seed)) }

test "the promises hold for any numbers at all" (cells: [[F32; 2]; 5], limit: F32, picks: [u8; 4]) {
  _ = checked(run_of_any_numbers(cells, limit, picks))
}

test "the promises hold at any scale" (seed: u16, power: u8) {
  _ = checked(drawn_run(seed).scaled(F32(1).ldexp(Int(power) * 270 / 255 - 149)))
}

test "the promises hold across blocks of both kinds, and jobs with several places" {
  shape = Shape { places: 530, hours: 3, forecasts: 2 }
  var values = drifting(shape, 1).map(value => 30.0 + value.floor_mod(10.0))
  for place in [7, 300] { values[shape.index(place, 0, 1)] = -9999.0 }
  alerts: List<MeanAlert> = [
    MeanAlert { hours: 2, threshold: 35.4 },
    MeanAlert { hours: 3, threshold: 33.0 },
  ]
  _ = checked(Run { values, shape, error_limit: 2.0, thresholds: [35.4], alerts })
}

test "every forecast can be above a mean alert, however many there are" {
  alert = MeanAlert { hours: 2, threshold: 1.0 }
  forecasts = each(63, 64, 255)
  archive = checked(Run.of(List.filled(forecasts, [F32(0), 1.0, 2.0]), 1.0, [], [alert]))
  expect archive.mean_alert_count(0, 2, alert) == forecasts
}

// At each place, the first forecast needs nudges, and the second needs its exact values.
fn file_with_corrections() -> List<u8> {
  alerts: List<MeanAlert> = [
    MeanAlert { hours: 2, threshold: 51.2 },
    MeanAlert { hours: 3, threshold: 51.3 },
  ]
  run = Run.of([[49.9, 52.9, 49.3], [51.3, 51.3, 51.3]], 1.0, [50.0], alerts)
  Run {
    ..run,
    values: run.values + run.values,
    shape: Shape { ..run.shape, places: 2 },
  }.encode_each_way()
}

test "a file with mean alerts is refused with any byte changed, or cut short anywhere" {
  file = file_with_corrections()
  expect_damage_is_refused(file)

  body = unsealed(file)
  expect smog.open(resealed(body + [0])) fails smog.Unreadable.malformed
  expect smog.open(resealed(body[..body.size - 1])) fails smog.Unreadable.malformed
  expect smog.open(file, max_values: 11) fails smog.Unreadable.too_many_values
}

test "a forged file with mean alerts is read or refused, without a panic" (
  changes: List<(u8, u8)>,
) {
  file = file_with_corrections()
  for (at, byte) in changes {
    // The part for mean alerts is within the last 100 bytes.
    var body = unsealed(file)
    body[body.size - 1 - at % min(body.size, 100)] = byte
    read_everything(resealed(body)) catch _ {}
  }
}

test "a file whose mean alerts make no sense, or are out of order, is refused" {
  file = file_with_corrections()
  var body = unsealed(file)
  at = body.find_bytes(concat([[u8(2), 2], F32(51.2).bits().le_bytes()]))
    else panic("they're listed")
  (offset, byte) = each((1, u8(0)), (1, 1), (6, 4), (1, 3), (6, 2))
  body[at + offset] = byte

  // With equal lengths, this puts the thresholds out of order.
  body[at + 10] = 0x41
  expect smog.open(resealed(body)) fails smog.Unreadable.malformed
}
