import codec
import cursor
import leb128
import random
import sim
import tasks
import ./helpers/damage { expect_damage_is_refused, read_everything, resealed, unsealed }
import ./helpers/numbers { drifting, finite, on_or_beside }
import ./helpers/plain
import ./helpers/promises { bytes_for_counts, expect_readers_agree, expect_value_promises }
import ./helpers/runs { encode_each_way, encode_narrow }
import ./src/envelope
import ./src/grid { Grid }
import ./src/narrow/frequencies
import ./src/versions { Features }

test "an archive knows its settings" {
  shape = Shape { places: 2, hours: 3, forecasts: 4 }
  archive = open(encode(drifting(shape, 1), shape, 0.3, [55.5, 35.4, 55.5]))
  expect archive.shape() == shape and archive.error_limit() == 0.3
  expect archive.thresholds() == [35.4, 55.5]
}

test "it agrees with the plain version, at the edges of a block and of a vector" {
  (places, hours, forecasts) =
    each((1, 1, 1), (15, 2, 2), (16, 3, 50), (5, 9, 64), (17, 1, 65), (33, 4, 9), (2, 3, 255))
  error_limit: F32 = each(0.0078125, 1.0, 8.0)
  thresholds: List<F32> = [50.0, 20.0, 35.4, 35.5]
  shape = Shape { places, hours, forecasts }
  values = drifting(shape, places)
  decoded = open(encode_each_way(values, shape, error_limit, thresholds)).decode()
  expect decoded == values.map(value => plain.round_trip(value, error_limit, thresholds))
  expect_value_promises(values, decoded, error_limit, thresholds)
}

// The general blocks' code is the plain version of the narrow ones'.
test "narrow blocks give the very answers that general ones do" (seed: u16, picks: [u16; 3]) {
  var rng = random.new(seed)
  shape = Shape { places: 1 + rng.below(20), hours: 1 + rng.below(9), forecasts: 1 + rng.below(64) }
  offset = F32(rng.below(100))
  values = drifting(shape, seed).map(value => value - offset)
  error_limit = F32(0.15 + rng.float() * rng.float() * 9.0)
  thresholds = picks.map(pick => values[pick % values.size] + F32(pick % 2) / 20.0)
  general = open(encode(values, shape, error_limit, thresholds))
  narrow = open(encode_narrow(values, shape, error_limit, thresholds))
  expect narrow.decode().map(value => value.bits()) == general.decode().map(value => value.bits())

  (place, forecast) = (rng.below(shape.places), rng.below(shape.forecasts))
  expect narrow.forecast(forecast) == general.forecast(forecast)
  expect narrow.rankings(place).map(found => found.spread)
    == general.rankings(place).map(found => found.spread)
  for threshold in thresholds {
    expect narrow.episodes(place, forecast, threshold)
      == general.episodes(place, forecast, threshold)
  }
}

// A place with few forecasts is read a history at a time if it crosses enough thresholds.
test "narrow places that cross any number of thresholds agree with the plain version" (seed: u16) {
  var rng = random.new(seed)
  shape = Shape { places: 1 + rng.below(5), hours: 1 + rng.below(9), forecasts: 1 + rng.below(18) }
  values = drifting(shape, seed)
  thresholds = List.filled_by(rng.below(60), _ => values[rng.below(values.size)])
  expect open(encode_narrow(values, shape, 1.0, thresholds)).decode()
    == values.map(value => plain.round_trip(value, 1.0, thresholds))
}

test "chains that are decoded in groups agree with the plain version, up to a short last chain" {
  shape = Shape { places: each(32, 62, 93), hours: 9, forecasts: 14 }
  values = drifting(shape, 1)
  archive = open(encode_narrow(values, shape, 1.0, [35.4, 50.0]))
  expected = values.map(value => plain.round_trip(value, 1.0, [35.4, 50.0]))
  expect archive.decode() == expected
    and archive.forecast(3) == expected.chunks(14).map(cell => cell[3])
}

test "a block that can't be narrow is general, among narrow ones" {
  shape = Shape { places: 50, hours: 2, forecasts: 5 }
  var values = drifting(shape, 1)
  values[shape.index(each(0, 21, 49), 1, 3)] = -9999.0
  archive = open(encode_narrow(values, shape, 1.0, [35.4]))
  expected = values.map(value => plain.round_trip(value, 1.0, [35.4]))
  expect archive.decode() == expected
    and archive.forecast(3) == expected.chunks(5).map(cell => cell[3])
}

// With this many blocks, a job has several and reuses its scratch space, even after a block that it
// gave up on partway. Readers' jobs have several too.
test "an ensemble with many blocks of both kinds agrees with the plain version" {
  shape = Shape { places: 16 * 1030 + 5, hours: 1, forecasts: 2 }
  var values = drifting(shape, 1)
  for place in 7..shape.places by 16 * 5 + 3 { values[shape.index(place, 0, 1)] = -9999.0 }
  archive = open(encode_narrow(values, shape, 1.0, [35.4, 50.0]))
  expected = values.map(value => plain.round_trip(value, 1.0, [35.4, 50.0]))
  expect archive.decode() == expected
    and archive.forecast(1) == expected.chunks(2).map(cell => cell[1])
  for place in 0..shape.places {
    expect archive.alert_count(place, 0, 35.4)
      == values.chunk(place, 2).count(value => value > 35.4)
  }
}

// The first 16 places of each row are over the sea, where the air is clean.
test "a map with 128 rows is at most a quarter larger than it would be in general blocks" {
  shape = Shape { places: 128 * 128, hours: 2, forecasts: 16 }
  var rng = random.new(1)
  values = List.filled_by(128 * 128 * 2 * 16, index => {
    F32(rng.float() * if index / (2 * 16) % 128 < 16 { 3.0 } else { 30.0 })
  })

  general = writing.write(Header.new(shape, 1.0, []), values, none)
  expect 4 * encode(values, shape, 1.0, []).size <= 5 * general.size
}

test "the promises hold for any numbers at all" (
  first: [F32; 6],
  rest: List<[F32; 6]>,
  limit: F32,
  picks: List<u8>,
) {
  values = ([first] + rest).flat_map(place => place.map(finite))
  error_limit = finite(limit).abs()
  thresholds = picks.map(pick => on_or_beside(values, pick))
  shape = Shape { places: rest.size + 1, hours: 2, forecasts: 3 }
  decoded = open(encode_each_way(values, shape, error_limit, thresholds)).decode()
  expect_value_promises(values, decoded, error_limit, thresholds)
}

test "the promises hold at the ends of F32" {
  values: List<F32> = [
    F32.max_value(),
    -F32.max_value(),
    0.0,
    -0.0,
    1e-45,
    -1e-45,
    -9999.0,
    9.97e36,
  ]
  error_limit: F32 = each(0.0, 1e-45, 1.0, F32.max_value())
  thresholds = each(List<F32>(), values, [0.0])
  shape = Shape { places: 1, hours: each(1, 2, 8), forecasts: 1 }
  file =
    encode_each_way(values, Shape { ..shape, forecasts: 8 / shape.hours }, error_limit, thresholds)
  expect_value_promises(values, open(file).decode(), error_limit, thresholds)
}

test "values that are barely past a threshold keep their sides if they're written in full" (
  threshold: F32,
) {
  at = finite(threshold)
  values = [at.nextafter(-F32.infinity()), at, at.nextafter(F32.infinity())].map(finite)
  file = encode(values, Shape { places: 1, hours: 1, forecasts: 3 }, 0.5, [at])
  read_back = open(file).decode().map(value => "{value}".to_f32() else panic("it's a number"))
  expect_value_promises(values, read_back, 0.5, [at])
}

test "values come back as multiples of a step, and a zero as a positive one" {
  file = encode([10.0, -10.0, -0.2, -0.0], Shape { places: 1, hours: 1, forecasts: 4 }, 0.3, [])
  expect Grid.new(0.3).step == 153.0 / 256.0
  expected: List<F32> = [10.16015625, -10.16015625, 0.0, 0.0]
  expect open(file).decode().map(value => value.bits()) == expected.map(value => value.bits())
}

test "values that don't fill the shape, or aren't finite, are refused" {
  shape = Shape { places: 40, hours: 1, forecasts: 2 }
  var values = drifting(shape, 1)
  expect encode(values[1..], shape, 1.0, []) fails :wrong_value_count
  expect encode(values, Shape { ..shape, hours: 1 << 56 }, 1.0, []) fails :wrong_value_count
  values[70] = F32.nan()
  expect encode_each_way(values, shape, 1.0, []) fails Refused.not_finite(70)
  values[33] = -F32.infinity()
  expect encode_each_way(values, shape, 1.0, []) fails Refused.not_finite(33)
}

test "an alert probability is the share of forecasts that were above the threshold" {
  shape = Shape { places: 1, hours: 1, forecasts: 4 }
  archive = open(encode_each_way([50.01, 49.99, 50.0, 70.0], shape, 5.0, [50.0]))
  expect archive.alert_probability(0, 0, 50.0) == 0.5
  expect archive.alert_probability(0, 0, 49.0) fails UnknownThreshold { .. }
}

test "every alert count is the original one, however large the error limit" (seed: u16) {
  shape = Shape { places: 18, hours: 5, forecasts: 50 }
  values = drifting(shape, seed)
  thresholds: List<F32> = [55.5, -1.0, 35.4, 900.0]
  archive = open(encode_each_way(values, shape, each(0.5, 1000.0), thresholds))
  for cell in 0..shape.places * shape.hours {
    for threshold in thresholds {
      above = values.chunk(cell, 50).count(value => value > threshold)
      expect archive.alert_count(cell / 5, cell % 5, threshold) == above
      expect archive.alert_probability(cell / 5, cell % 5, threshold) == F64(above) / 50.0
    }
  }
}

test "a history, a whole forecast and the rankings all agree with a full decode" (seed: u16) {
  shape = Shape { places: 18, hours: 4, forecasts: 7 }
  archive = open(encode_each_way(drifting(shape, seed), shape, 1.0, [35.4]))
  expect_readers_agree(archive, archive.decode())
}

test "episodes are the original ones, even where the error limit is far wider than their margin" {
  first: List<F32> = [50.1, 50.2, 50.0, 49.9, 50.1, 49.9, 50.3]
  second: List<F32> = [49.8, 49.9, 50.1, 50.2, 50.2, 49.0, 49.0]
  values = List.filled_by(14, i => if i % 2 == 0 { first[i / 2] } else { second[i / 2] })
  archive =
    open(encode_each_way(values, Shape { places: 1, hours: 7, forecasts: 2 }, 10.0, [50.0, 80.0]))
  expect archive.episodes(0, 0, 50.0).map(found => (found.first_hour, found.hours))
    == [(0, 2), (4, 1), (6, 1)]
  expect archive.episodes(0, 1, 50.0) == [Episode { first_hour: 2, hours: 3 }]
  expect archive.episodes(0, 1, 80.0) == []
  expect archive.episodes(0, 1, 60.0) fails UnknownThreshold { .. }
}

test "episodes are found where the forecasts all agree" {
  values: List<F32> = [51.0, 52.0, 50.0, 49.0, 60.0, 50.1, 70.0, 80.0]
  archive =
    open(encode_each_way(values, Shape { places: 1, hours: 4, forecasts: 2 }, 10.0, [50.0, 1.0]))
  forecast = each(0, 1)
  expect archive.episodes(0, forecast, 50.0).map(found => (found.first_hour, found.hours))
    == [(0, 1), (2, 2)]
  expect archive.episodes(0, forecast, 1.0) == [Episode { first_hour: 0, hours: 4 }]
}

// With so few forecasts and values, they often all agree, or are all on a threshold.
test "episodes and counts are the plain ones, whichever way they're found" (
  cells: [[u8; 2]; 6],
  range: u8,
) {
  shape = Shape { places: 2, hours: 3, forecasts: 2 }
  values = cells.flat_map(cell => cell.map(pick => F32(pick % (1 + range % 4))))
  thresholds: List<F32> = [-1.0, 0.0, 0.5, 1.0, 2.0, 3.5]
  archive = open(encode_each_way(values, shape, 2.0, thresholds))
  for place in 0..2 {
    own = values.chunk(place, 6).chunks(2).list()
    for threshold in thresholds {
      for forecast in 0..2 {
        expect archive.episodes(place, forecast, threshold)
          == plain.episodes(own.map(cell => cell[forecast]), threshold)
      }

      for hour, cell in own {
        expect archive.alert_count(place, hour, threshold) == cell.count(value => value > threshold)
      }
    }
  }
}

test "a threshold that's far out of reach counts all of a full row's forecasts, or none" {
  shape = Shape { places: 1, hours: 2, forecasts: each(63, 64) }
  thresholds: List<F32> = [
    -F32.max_value(),
    -131_072.0,
    -131_071.0,
    131_071.0,
    131_072.0,
    8_589_934_592.0,
  ]
  archive = open(encode_each_way(drifting(shape, 1), shape, 1.0, thresholds))
  for threshold in thresholds {
    expect archive.alert_probability(0, 1, threshold) == if threshold < 0.0 { 1.0 } else { 0.0 }
  }
}

test "a span counts each forecast once" {
  values: List<F32> = [51.0, 40.0, 40.0, 50.0, 40.0, 51.0, 40.0, 50.0, 40.0, 40.0, 51.0, 50.0]
  archive = open(encode_each_way(values, Shape { places: 1, hours: 3, forecasts: 4 }, 1.0, [50.0]))
  for hour in 0..3 { expect archive.alert_probability(0, hour, 50.0) == 0.25 }
  expect archive.alert_probability_in_span(0, 0, 2, 50.0) == 0.75
  expect archive.alert_probability_in_span(0, 1, 2, 50.0) == 0.5
  expect archive.alert_probability_in_span(0, 1, 1, 50.0) == 0.25
  expect archive.alert_count_in_span(0, 0, 2, 49.0) fails UnknownThreshold { .. }
}

test "a span decodes nothing if only one of its hours has any forecasts" {
  values: List<F32> = [40.0, 60.0, 40.0, 40.0, 55.0, 40.0, 40.0, 40.0, 60.0]
  by_hour = List.filled_by(9, i => values[i % 3 * 3 + i / 3])
  archive = open(encode_each_way(by_hour, Shape { places: 1, hours: 3, forecasts: 3 }, 0.5, [50.0]))
  for (first, last, count) in [(0, 0, 0), (0, 1, 2), (1, 1, 2), (2, 2, 1)] {
    expect archive.alert_count_in_span(0, first, last, 50.0) == count
    expect sim.bytes_allocated(() => { _ = archive.alert_count_in_span(0, first, last, 50.0) })
      <= bytes_for_counts(last - first + 1)
  }

  for first in [0, 1] { expect archive.alert_count_in_span(0, first, 2, 50.0) == 3 }
}

test "every span's count is the original one" (seed: u16) {
  shape = Shape { places: 3, hours: 5, forecasts: [1, 2, 9, 70][seed % 4] }
  values = drifting(shape, seed)
  thresholds: List<F32> = [values[0], values[values.size - 1], 35.4, -1.0, 900.0]
  archive = open(encode_each_way(values, shape, 4.0, thresholds))
  for place, own in values.chunks(5 * shape.forecasts).list() {
    for threshold in thresholds {
      for last in 0..5 {
        for first in 0..=last {
          expect archive.alert_count_in_span(place, first, last, threshold)
            == plain.span_count(own, shape.forecasts, first, last, threshold)
        }
      }
    }
  }
}

test "a span that's empty or past the end panics, as an hour out of range does" {
  sim.allow_panics(3)
  archive = open(encode([1.0, 2.0], Shape { places: 1, hours: 2, forecasts: 1 }, 1.0, [50.0]))
  expect tasks.isolated(() => archive.alert_count(0, 2, 50.0)) fails tasks.StopReport {
    reason: :panic,
    ..,
  }

  expect tasks.isolated(() => archive.alert_count_in_span(0, 1, 0, 50.0)) fails tasks.StopReport {
    reason: :panic,
    ..,
  }

  expect tasks.isolated(
    () => archive.alert_probability_in_span(0, 0, 2, 50.0)
  ) fails tasks.StopReport { reason: :panic, .. }
}

// This has two blocks, tallies above and on a threshold, repairs, and gaps with extra bits.
fn sample_file() -> List<u8> {
  shape = Shape { places: 17, hours: 2, forecasts: 5 }
  values = drifting(shape, 3)
  encode_each_way(values, shape, 0.25, [values[0], 35.4])
}

test "a file with any byte changed, or cut short anywhere, is refused" {
  expect_damage_is_refused(sample_file())
}

test "a refusal says why" {
  file = sample_file()
  body = unsealed(file)
  expect open(copy "GRIB".bytes) fails Unreadable.not_an_ensemble
  expect open(concat(["SMOG", [u8(5)], file[5..]])) fails Unreadable.unknown_version(5)
  expect open(file + [0]) fails Unreadable.wrong_checksum
  expect open(resealed(body + [0])) fails Unreadable.malformed
  expect open(resealed(body[..body.size - 1])) fails Unreadable.malformed
  expect open(file, max_values: 169) fails Unreadable.too_many_values
  expect open(file, max_values: 170) succeeds
}

test "a file that's too short to have a body is refused in plain words" {
  damaged = "the ensemble is damaged or incomplete, since its checksum is wrong"
  expect refusal_of([]) == "this isn't a smog ensemble"
  expect refusal_of("SMOG") == damaged and refusal_of(concat(["SMOG", [u8(4)]])) == damaged
  expect refusal_of(concat(["SMOG", [u8(0)]]))
    == "the ensemble is in format 0, which this package can't read"
}

fn refusal_of(file: [u8]) -> Text {
  ("{open(file).shape()}") catch e { "{e}" }
}

test "version 4 gives a file a larger error limit, and changes nothing else" {
  file = sample_file()
  wider = envelope.with_error_limit(file, 0.3)
  expect wider[..10] == concat(["SMOG", [u8(4), 0x9a, 0x99, 0x99, 0x3e, file[4]]])
  expect open(wider).error_limit() == 0.3 and open(wider).decode() == open(file).decode()
  expect open(wider).contents.file_with_limit(0.4) == envelope.with_error_limit(file, 0.4)
  expect open(file).contents.file_with_limit(0.25) == file
}

test "a file in version 4 is refused if its limit or its earlier version makes no sense" {
  file = sample_file()
  for limit in [F32(0.2), -1.0, F32.nan(), F32.infinity()] {
    expect open(envelope.with_error_limit(file, limit)) fails Unreadable.malformed
  }

  var body = envelope.with_error_limit(file, 0.3)
  body.truncate(body.size - 4)
  for size in 5..11 {
    expect open(resealed(body[..size])) fails Unreadable.malformed
  }

  for version in [u8(0), 4, 5] {
    body[9] = version
    expect open(resealed(body)) fails Unreadable.malformed
  }
}

test "a shape with more values than any list could hold is refused" {
  header = Header.new(Shape { places: 1 << 40, hours: 1 << 40, forecasts: 1 }, 1.0, [])
  expect open(resealed(envelope.start(header, Features {}))) fails Unreadable.malformed
}

test "a forged file with a good checksum is read or refused, without a panic" (
  changes: List<(u16, u8)>,
) {
  file = sample_file()
  for (at, byte) in changes {
    var body = unsealed(file)
    body[at % body.size] = byte
    read_everything(resealed(body)) catch _ {}
  }
}

test "a forged file is also read or refused when its chains are decoded in groups" (seed: u16) {
  shape = Shape { places: 45, hours: 9, forecasts: 14 }
  file = encode_narrow(drifting(shape, 3), shape, 0.5, [35.4])
  var rng = random.new(seed)
  for _ in 0..5 {
    var body = unsealed(file)
    body[rng.below(body.size)] = u8(rng.below(256))
    read_everything(resealed(body)) catch _ {}
  }
}

fn start_narrow(header: Header) -> List<u8> {
  envelope.start(header, Features { has_narrow_blocks: true })
}

// One changed byte is usually refused at once, so this gives a whole chain other bytes instead.
test "a chain of any bytes is read or refused" (seed: u16) {
  var rng = random.new(seed)
  shape = Shape { places: 1 + rng.below(40), hours: 1 + rng.below(3), forecasts: 1 + rng.below(64) }
  header = Header.new(shape, 0.5, [])
  var file = start_narrow(header)
  sampling.Sample.new(header, drifting(shape, 1)).learn().model.write(edit file)
  for first_place in 0..shape.places by 4 {
    if first_place % 16 == 0 { file.push(1) }
    var chain = List.filled(min(shape.places - first_place, 4), u8(0))
    cursor.put_length_prefixed(edit chain, sparse_bytes(edit rng))
    cursor.put_length_prefixed(edit file, chain + sparse_bytes(edit rng))
  }

  file = resealed(file + [0, 0])  // These are the general blocks' two models, which are empty.
  expect open(file) succeeds
  read_everything(file) catch _ {}
}

fn sparse_bytes(edit rng: random.Rng) -> List<u8> {
  List.filled_by(900, _ => if rng.chance(0.01) { u8(rng.below(256)) } else { 1 })
}

test "a narrow model with a symbol that means nothing is refused, even if no decoder is kept" {
  var file = start_narrow(Header.new(Shape { places: 1, hours: 1, forecasts: 1 }, 0.5, []))
  (symbol, is_known) = each((0, true), (frequencies.symbol_count - 1, false))
  frequencies.Model.of_counts(_ => [frequencies.Count { symbol, count: 1 }]).write(edit file)

  // One narrow block with an empty chain, and the general blocks' two empty models.
  expect (open(resealed(file + [1, 0, 0, 0])) succeeds) == is_known
}

test "a narrow file with more hours than memory could hold is refused" {
  file = encode_narrow([1.0], Shape { places: 1, hours: 1, forecasts: 1 }, 1.0, [])
  var forged = copy file[..6]
  leb128.put(edit forged, each(u64(1) << 43, u64(1) << 56))
  expect open(resealed(forged + file[7..file.size - 4])) fails Unreadable.malformed
}

test "a tiny file with a million hours can't take far more memory than max_values allows" {
  file = encode_narrow([1.0], Shape { places: 1, hours: 1, forecasts: 1 }, 1.0, [])
  var forged = copy file[..6]
  leb128.put(edit forged, 1_000_000)
  forged = resealed(forged + file[7..file.size - 4])
  expect tasks.isolated(limits: tasks.Limits { memory: 40_000_000 }, () => {
    open(forged, max_values: 1_000_000).history(0, 0).size
  }) fails Unreadable.too_many_values
}

test "max_values only has to be more than the values for a very long run of few forecasts" {
  (places, hours, forecasts, least) = each(
    (2, 10_000, 1, 20_000),
    (2, 10_322, 1, 20_644),
    (2, 11_000, 1, 64_000),
    (1, 20_000, 32, 640_000),
  )
  shape = Shape { places, hours, forecasts }
  file = encode(List.filled(places * hours * forecasts, F32(0)), shape, 1.0, [])
  expect open(file, max_values: least) succeeds
  expect open(file, max_values: least - 1) fails Unreadable.too_many_values
  expect open(file) succeeds
}

// Each threshold that a place crosses takes memory for every hour, but only a few bytes of a file.
test "a narrow place that crosses more thresholds than its keys could hold is refused" {
  shape = Shape { places: 1, hours: 1, forecasts: 2 }
  thresholds = List.filled_by(300, index => F32(index + 1) / 1000.0)
  most = encode_narrow([0.0, 0.4], shape, 0.5, thresholds[..127])
  expect most[4] == 2 and open(most).history(0, 1) == [thresholds[126].nextafter(1.0)]

  // Give all of the thresholds the first one's row, which says that one forecast is above it.
  start = start_narrow(Header.new(shape, 0.5, thresholds[..127]))
  var forged = start_narrow(Header.new(shape, 0.5, thresholds))
  forged.extend(most[start.size..most.size - 4 - 127] + List.filled(300, most[most.size - 5]))
  archive = open(resealed(forged))
  expect archive.alert_count(0, 0, 0.3) == 1
  expect archive.history(0, 1) fails Unreadable.malformed
}

// Each of these thresholds takes six bytes of the file.
test "a general block's time doesn't multiply its hours by thresholds that it never reaches" {
  short = Shape { places: 1, hours: 1, forecasts: 1 }
  thresholds = List.filled_by(100_000, index => F32(index + 1))
  file = encode([0.0], short, 1.0, thresholds)
  var forged = copy file[..6]
  leb128.put(edit forged, 10_000)
  archive = open(resealed(forged + file[7..file.size - 4]), max_values: 10_000)
  history = tasks.isolated(limits: tasks.Limits { cpu: :total(2s) }, () => archive.history(0, 0))
  expect history == List.filled(10_000, F32(0))
}

// The encoder's own indexes are checked at run time, so this tries the shapes at their edges.
test "odd shapes agree with the plain version" {
  (places, hours) = each((1, 1), (3, 7), (4, 8), (5, 17), (31, 1), (35, 2), (1, 257), (2, 600))
  shape = Shape { places, hours, forecasts: each(1, 3, 4, 5, 61, 64) }
  values = drifting(shape, hours)
  archive = open(encode_narrow(values, shape, 1.0, [35.4, 50.0]))
  expected = values.map(value => plain.round_trip(value, 1.0, [35.4, 50.0]))
  expect archive.decode() == expected
  expect archive.history(places - 1, 0)
    == expected.chunks(shape.forecasts).map(cell => cell[0]).last_items(hours)
}

// A round trip still passes if the writer and the reader change together, but old files wouldn't
// read. If this fails, the format has changed, and it needs a new version.
test "the format hasn't changed" {
  hex = [
    "534d4f47010202030000803f0100004842050011008004000000000000000000000000000080043d020080083e",
    "0280048004421100d5020000000000000000000000000000ab0590120080028004000000000000000000000000",
    "0000800203000180080102800280060702ab05d50220001102010108004005f90046914a0431ea0312259860b4",
  ]

  file = codec.from_hex(hex.join("")) else panic("the sample is hex")
  values: List<F32> = [48.2, 50.4, 90.0, 51.0, 49.7, 88.1, 50.0, 49.9, 91.0, 52.3, 47.5, 50.2]
  expect encode(values, Shape { places: 2, hours: 2, forecasts: 3 }, 1.0, [50.0]) == file
  expect open(file).decode() == values.map(value => plain.round_trip(value, 1.0, [50.0]))

  // That file is too small to use most contexts, so this pins a larger one by its checksum.
  shape = Shape { places: 40, hours: 6, forecasts: 50 }
  expect encode(drifting(shape, 1), shape, 0.25, [35.4]).last_items(4) == [0xe7, 0x64, 0x78, 0xa3]
}

test "version 2 of the format hasn't changed" {
  shape = Shape { places: 110, hours: 48, forecasts: 50 }
  values = drifting(shape, 1)
  file = encode(values, shape, 1.0, [35.4, 50.0])
  expect file[4] == 2 and file.last_items(4) == [0x77, 0xa8, 0xd8, 0x89]
  expect open(file).decode() == values.map(value => plain.round_trip(value, 1.0, [35.4, 50.0]))
}
