import random
import ./helpers/damage { resealed, unsealed }
import ./helpers/numbers { drifting, finite }
import ./helpers/plain
import ./helpers/promises { checked, expect_promises }
import ./helpers/runs { Run, drawn_run, run_of_any_numbers }
import ./smog {
  Archive, BadCopyLimit, Episode, MeanAlert, NoMean, Shape, UnknownThreshold, Unreadable,
}
import ./src/budget { Budget, OverBudget }
import ./src/header { Header }
import ./src/envelope
import ./src/means
import ./src/versions { Features }
import ./src/writing

// Copies an archive of a run, and checks every promise against the run's original values.
fn checked_copy(run: Run, archive: Archive, error_limit: F32) -> Archive {
  before = archive.decode()
  lighter = smog.open(archive.lighter_copy(error_limit))
  expect lighter.error_limit() == error_limit and lighter.shape() == run.shape
  expect lighter.thresholds() == archive.thresholds()
  expect lighter.mean_alerts() == archive.mean_alerts()
  expect_promises(Run { ..run, error_limit }, lighter)

  // Even an F64 can round a difference down to the limit.
  for i, value in lighter.decode() {
    (low, high) = (min(value, run.values[i]), max(value, run.values[i]))
    expect plain.whole(high).sub(plain.whole(low)).sub(plain.whole(error_limit)).sign() <= 0
  }

  expect archive.decode() == before
  lighter
}

test "a copy of an exact file has its answers, and leaves it alone" {
  series: List<List<F32>> = [
    [41.0, 47.3, 43.6],
    [49.9, 53.8, 49.7],
    [50.2, 58.1, 51.4],
    [44.5, 50.1, 45.0],
  ]
  run = Run.of(series, 0.0, [50.0], [])
  archive = checked(run)
  lighter = checked_copy(run, archive, 1.0)
  expect lighter.shape() == Shape { places: 1, hours: 3, forecasts: 4 }
  expect lighter.thresholds() == [50.0] and lighter.mean_alerts() == []
  expect List.filled_by(3, hour => lighter.alert_probability(0, hour, 50.0)) == [0.25, 0.75, 0.25]
  expect lighter.alert_probability_in_span(0, 0, 2, 50.0) == 0.75
  expect lighter.episodes(0, 2, 50.0) == [Episode { first_hour: 0, hours: 3 }]
  expect lighter.history(0, 2) == [50.000004, 58.0, 52.0]
  expect archive.history(0, 2) == [50.2, 58.1, 51.4] and archive.error_limit() == 0.0
}

test "a copy keeps its mean alerts" {
  alert = MeanAlert { hours: 2, threshold: 35.4 }
  run = Run.of([[34.9, 36.9, 34.9, 34.9], [35.1, 35.1, 35.1, 36.9]], 0.5, [], [alert])
  lighter = checked_copy(run, checked(run), 1.5)
  expect lighter.mean_alerts() == [alert]
  for hour in 1..4 { expect lighter.mean_alert_count(0, hour, alert) == 1 }
  expect lighter.mean_alert_count(0, 0, alert) fails NoMean { hour: 0, .. }
  expect lighter.mean_episodes(0, 0, alert) == [Episode { first_hour: 1, hours: 2 }]
  expect lighter.mean_episodes(0, 1, alert) == [Episode { first_hour: 3, hours: 1 }]
  expect lighter.mean_alert_count_in_span(0, 0, 3, alert) == 2
}

// Returns a file in version 3, and its copy in version 4.
fn file_and_copy() -> (List<u8>, List<u8>) {
  alert = MeanAlert { hours: 2, threshold: 35.4 }
  file = Run.of([[34.9, 36.9, 34.9, 34.9], [35.1, 35.1, 35.1, 36.9]], 1.0, [], [alert]).encode()
  (file, smog.open(file).lighter_copy(5.0))
}

test "versions 3 and 4 of the format haven't changed" {
  (file, lighter) = file_and_copy()
  expect file.size == 101 and file.last_items(4) == [0x8d, 0x04, 0x54, 0x49]
  expect lighter.size == 88 and lighter.last_items(4) == [0x6d, 0x1c, 0x44, 0xe4]
  expect smog.open(lighter).history(0, 0) == [32.0, 40.0, 32.0, 32.0]
  expect smog.open(lighter).history(0, 1) == [32.0, 32.0, 35.09375, 35.96875]
}

test "max_values counts a copy's values" {
  (_, lighter) = file_and_copy()
  expect smog.open(lighter, max_values: 8) succeeds
  expect smog.open(lighter, max_values: 7) fails Unreadable.too_many_values
}

test "a file with mean alerts is refused unless its blocks are in version 1 or 2" {
  (file, lighter) = file_and_copy()
  (whole, at) = each((file, 13), (lighter, 18))
  var body = unsealed(whole)
  expect body[at] == 1
  body[at] = each(0, 3, 4)
  expect smog.open(resealed(body)) fails Unreadable.malformed
  expect smog.open(resealed(body), max_values: 7) fails Unreadable.too_many_values
}

test "version 4 inside version 4 is only refused after its values are counted" {
  (_, lighter) = file_and_copy()
  var body = unsealed(lighter)
  body[9] = 4
  expect smog.open(resealed(body)) fails Unreadable.malformed
  expect smog.open(resealed(body), max_values: 7) fails Unreadable.too_many_values
}

fn around_fifty() -> Run { Run.of([[49.9, 50.0, 50.1]], 0.5, [50.0], []) }

test "a copy can be copied in turn" {
  run = around_fifty()
  first = checked_copy(run, checked(run), 2.5)
  for lighter in [first, checked_copy(run, first, 7.5)] {
    expect List.filled_by(3, hour => lighter.alert_count(0, hour, 50.0)) == [0, 0, 1]
    expect lighter.alert_count(0, 0, 35.4) fails UnknownThreshold { .. }
  }
}

test "a copy with the archive's own limit has the same values, and the same bytes" {
  file = around_fifty().encode_each_way()
  expect smog.open(file).lighter_copy(0.5) == file
  expect smog.open(smog.open(file).lighter_copy(0.5)).decode() == [49.999996, 50.0, 50.000004]

  lighter = smog.open(file).lighter_copy(2.5)
  expect smog.open(lighter).lighter_copy(2.5) == lighter
}

test "a limit that's smaller than the archive's, or isn't finite, is refused" {
  archive = checked(around_fifty())
  for limit in [F32(0.4), -1.0, F32(0.5).nextafter(0.0)] {
    expect archive.lighter_copy(limit) fails BadCopyLimit.too_small(_)
  }

  for limit in [F32.nan(), F32.infinity(), -F32.infinity()] {
    expect archive.lighter_copy(limit) fails BadCopyLimit.not_finite
  }

  reason = ("{archive.lighter_copy(0.4).size} bytes") catch e { "{e}" }
  expect reason == "a copy's error limit can't be smaller than its archive's, of 0.5"

  // The second is the limit that the copy's values were last rounded with.
  for limit in [F32(0.5), 2.0] {
    expect smog.open(archive.lighter_copy(2.5)).lighter_copy(limit) fails BadCopyLimit.too_small(_)
  }
}

fn drifting_run(shape: Shape, error_limit: F32) -> Run {
  Run { values: drifting(shape, 1), shape, error_limit, thresholds: [35.4, 50.0], alerts: [] }
}

// The plain version rounds twice. Rounding with the whole new limit would add the two errors.
test "a copy's values are rounded with what's left of its limit" {
  run = drifting_run(Shape { places: 20, hours: 6, forecasts: 9 }, 0.5)
  archive = smog.open(run.encode_each_way())
  first = checked_copy(run, archive, 2.5)
  expect first.decode()
    == archive.decode().map(value => plain.round_trip(value, 2.0, run.thresholds))
  expect checked_copy(run, first, 10.5).decode()
    == first.decode().map(value => plain.round_trip(value, 8.0, run.thresholds))
}

test "a copy keeps its values if what's left wouldn't round them more coarsely" {
  run = drifting_run(Shape { places: 20, hours: 6, forecasts: 9 }, 0.5)
  archive = smog.open(run.encode_each_way())
  expect checked_copy(run, archive, each(0.5001, 0.75, 1.0)).decode() == archive.decode()
}

test "a copy keeps its values if correcting coarser ones would make it larger" {
  var rng = random.new(1)
  series = List.filled_by(8, _ => List.filled_by(40, _ => F32(rng.between(33, 37))))
  run = Run.of(series, 0.5, [], [MeanAlert { hours: 2, threshold: 35.0 }])
  file = run.encode()
  expect Run { ..run, error_limit: 5.0 }.encode().size > file.size + 100
  expect smog.open(file).lighter_copy(5.5).size == file.size + 5
}

test "a copy of a copy keeps its values if rounding them again would add a byte" {
  run = Run.of([[17.0, 55.0, 15.0]], 0.5, [], [MeanAlert { hours: 2, threshold: 35.0 }])
  var file = run.encode()
  for error_limit in [F32(2.5), 7.5] {
    file = smog.open(file).lighter_copy(error_limit)
    expect smog.open(file).decode() == [16.0, 55.0, 15.0]
    expect file.size == 79 and smog.open(file).error_limit() == error_limit
  }
}

// In such short runs, rounding again often gains or loses only a few bytes.
test "no copy is larger than one that keeps its archive's values" (seed: u16) {
  var rng = random.new(seed)
  series = List.filled_by(3 + rng.below(3), _ => F32(rng.below(70)))
  alert = MeanAlert { hours: 2, threshold: (series[0] + series[1]) / 2.0 + F32(rng.between(-1, 1)) }
  var file = Run.of([series], [F32(0), 0.5][rng.below(2)], [], [alert]).encode()
  for error_limit in [F32(2.5), 7.5, 20.0] {
    kept = envelope.with_error_limit(file, error_limit)
    file = smog.open(file).lighter_copy(error_limit)
    expect file.size <= kept.size
  }
}

test "the promises hold for copies of copies, at any scale" (seed: u16, power: u8) {
  scale = F32(1).ldexp(if seed % 2 == 0 { 0 } else { Int(power) * 260 / 255 - 149 })
  run = drawn_run(seed).scaled(scale)
  var rng = random.new(seed), archive = smog.open(run.encode_each_way())
  for _ in 0..2 {
    archive = checked_copy(run, archive, archive.error_limit() * F32(1.0 + 5.0 * rng.float()))
  }
}

test "the promises hold for a copy of any numbers at all" (
  cells: [[F32; 2]; 5],
  limits: [F32; 2],
  picks: [u8; 4],
) {
  rising = limits.map(limit => finite(limit).abs()).sorted()
  run = run_of_any_numbers(cells, rising[0], picks)
  _ = checked_copy(run, smog.open(run.encode_each_way()), rising[1])
}

// Every answer about alerts, as text, with the reason for each that fails.
fn answers(archive: Archive) -> List<Text> {
  Shape { places, hours, forecasts } = archive.shape()
  var all = List<Text>()
  for place in 0..places {
    for threshold in archive.thresholds() {
      for hour in 0..hours {
        all.push(("{archive.alert_count(place, hour, threshold)}") catch e { "{e}" })
        all.push(("{archive.alert_count_in_span(place, 0, hour, threshold)}") catch e { "{e}" })
      }

      for forecast in 0..forecasts {
        all.push(("{archive.episodes(place, forecast, threshold)}") catch e { "{e}" })
      }
    }

    for alert in archive.mean_alerts() {
      for hour in 0..hours {
        all.push(("{archive.mean_alert_count(place, hour, alert)}") catch e { "{e}" })
        all.push(("{archive.mean_alert_count_in_span(place, 0, hour, alert)}") catch e { "{e}" })
      }

      for forecast in 0..forecasts {
        all.push(("{archive.mean_episodes(place, forecast, alert)}") catch e { "{e}" })
      }
    }
  }

  all
}

fn expect_same_answers_or_failure(archive: Archive, error_limit: F32) {
  _ = archive.decode() catch _ {
    expect archive.decode() fails Unreadable.malformed
    expect archive.lighter_copy(error_limit) fails Unreadable.malformed
    return
  }

  lighter = smog.open(archive.lighter_copy(error_limit))
  expect lighter.error_limit() == error_limit and answers(lighter) == answers(archive)
}

// Its copy is smaller, so a forgery of it is worth rounding again too.
test "a forged file's copy gives its answers, or fails as its values do" {
  set_time_limit(120s)
  run = Run {
    ..drifting_run(Shape { places: 2, hours: 4, forecasts: 6 }, 0.125),
    alerts: [MeanAlert { hours: 2, threshold: 35.4 }],
  }

  file = run.encode_each_way()
  expect smog.open(file).lighter_copy(2.0).size < file.size
  mask: u8 = each(0x01, 0x10, 0x80)
  for at in 0..file.size - 4 {
    var body = unsealed(file)
    body[at] ^= mask
    archive = smog.open(resealed(body), max_values: 1_000) catch _ { continue }
    expect_same_answers_or_failure(archive, archive.error_limit())
    expect_same_answers_or_failure(archive, finite(archive.error_limit() + 2.0))
  }
}

// Its counts put a value above the largest F32.
test "a forged file with an infinite value can be copied" {
  run = around_fifty()
  file = run.encode_each_way()
  header = Header.new(run.shape, 0.5, [F32.max_value()])
  start = envelope.start(header, Features { has_narrow_blocks: file[4] == 2 })
  archive = smog.open(resealed(start + file[start.size..file.size - 4]))
  expect archive.decode().has(F32.infinity())
  expect smog.open(archive.lighter_copy(2.5)).decode() == archive.decode()
}

// Each of these has 4,000 values, so it's allowed 1,032,000 checks.
test "a copy keeps its values if it has too many alerts to round them again within max_values" {
  run = drifting_run(Shape { places: 20, hours: 100, forecasts: 2 }, 0.125)
  (thresholds, alerts, is_lighter) =
    each((516, 0, true), (517, 0, false), (496, 10, true), (497, 10, false))
  file = Run {
    ..run,
    thresholds: List.filled_by(thresholds, nth => F32(1_000 + nth)),
    alerts: List.filled_by(alerts, nth => MeanAlert { hours: 2 + nth, threshold: 1_000.0 }),
  }.encode()

  expect (smog.open(file, max_values: 4_000).lighter_copy(2.0).size < file.size) == is_lighter
  expect smog.open(file).lighter_copy(2.0).size < file.size
}

// Within that many checks, each threshold takes longer for more forecasts.
test "it also keeps them if its thresholds would take too long for so many forecasts" {
  run = drifting_run(Shape { places: 1, hours: 100, forecasts: 255 }, 0.125)
  (thresholds, is_lighter) = each((1_834, true), (1_835, false))
  file = Run { ..run, thresholds: List.filled_by(thresholds, nth => F32(1_000 + nth)) }.encode()
  expect (smog.open(file, max_values: 25_500).lighter_copy(2.0).size < file.size) == is_lighter
}

// Its 240,000 checks are allowed, but each has rows of its own.
test "it also keeps them if a short run has too many places and thresholds" {
  run = drifting_run(Shape { places: 1_000, hours: 1, forecasts: 8 }, 0.125)
  file = Run { ..run, thresholds: List.filled_by(240, nth => F32(1_000 + nth)) }.encode()
  expect smog.open(file).lighter_copy(2.0).size < file.size
  expect smog.open(file, max_values: 8_000).lighter_copy(2.0).size == file.size + 5
}

// Nearly every mean is on its threshold. Only the first hours need correcting, but that takes many
// rounds, and each goes over all of the hours.
fn costly_series(hours: Size) -> List<F32> {
  List.filled_by(hours, hour => if hour < 40 { F32(19 + 2 * (hour % 2)) } else { 20.0 })
}

fn costly_run(series: [List<F32>]) -> Run {
  Run.of(series, 0.0, [], List.filled_by(7, nth => MeanAlert {
    hours: 2 + 2 * nth,
    threshold: 20.0,
  }))
}

fn costly_file() -> List<u8> {
  costly_run([costly_series(10_000), drifting(Shape { places: 1, hours: 10_000, forecasts: 1 }, 1)])
    .encode()
}

test "it also keeps them if its means turn out to take too long" {
  file = costly_file()
  expect smog.open(file).lighter_copy(2.0).size < file.size
  expect smog.open(file, max_values: 20_000).lighter_copy(2.0)
    == envelope.with_error_limit(file, 2.0)
}

// A change to any price that these means pay would move this boundary.
test "one more value in max_values can be enough to round them again" {
  file = costly_file()
  kept = smog.open(file, max_values: 76_381).lighter_copy(2.0)
  expect file.size == 52_106 and kept.size == 52_111
  expect smog.open(kept).decode() == smog.open(file).decode()

  lighter = smog.open(file, max_values: 76_382).lighter_copy(2.0)
  expect lighter.size == 20_834 and lighter == smog.open(file).lighter_copy(2.0)
}

fn Run.encode_within(self, steps: Size) -> List<u8> {
  header = Header.new(@shape, @error_limit, @thresholds)
  writing.write_within(
    header,
    @values,
    none,
    means.in_order(@alerts, @shape.hours),
    Budget.new(steps),
  )
}

// Returns the first power of two that's enough.
fn Run.steps_needed(self) -> Size {
  var steps: Size = 1
  loop {
    _ = @encode_within(steps) catch OverBudget(_) {
      steps *= 2
      continue
    }

    return steps
  }
}

test "a place whose means are costly can use what the other places don't need" {
  alone = Run { ..costly_run([costly_series(100)]), error_limit: 2.0 }
  clean = List.filled(100, F32(5))
  run = Run {
    ..alone,
    values: clean.repeat(4) + alone.values + clean.repeat(5),
    shape: Shape { ..alone.shape, places: 10 },
  }

  expect run.encode_within(2 * alone.steps_needed()) == run.encode()
  expect run.encode_within(alone.steps_needed() / 2) fails OverBudget {}
}

test "a budget that's enough doesn't change a file's bytes" (seed: u16, power: u8) {
  run = drawn_run(seed)
  file = run.encode_within(1 << (10 + power % 10)) catch OverBudget(_) { return }
  expect file == run.encode()
}
