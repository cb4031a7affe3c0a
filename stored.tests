// Files that earlier encoders wrote have to open, and give the answers that they gave then. So
// never write the files in samples/ again, or change a checksum here. For a new version, add a
// file.

import crc
import random
import ./helpers/plain
import ./helpers/promises { expect_value_promises }
import ./smog { Archive, MeanAlert, Shape }

const version_1: [u8] = embed "samples/v1.smog"
const all_narrow: [u8] = embed "samples/v2-narrow.smog"
const widest_narrow: [u8] = embed "samples/v2-widest.smog"
const narrow_and_general: [u8] = embed "samples/v2-mixed.smog"
const with_means: [u8] = embed "samples/v3.smog"
const lighter_copy: [u8] = embed "samples/v4.smog"

// The values that the files were made from. They move slowly at some places and quickly at others,
// and the two outliers each need a general block.
fn originals(shape: Shape, has_outliers: Bool) -> List<F32> {
  var rng = random.new(shape.forecasts), values = List<F32>()
  var tenths = List.filled_by(shape.forecasts, _ => rng.between(-100, 700))
  for cell in 0..shape.places * shape.hours {
    stride = [2, 12, 90][cell / shape.hours % 3]
    for edit level in tenths {
      level = (level + rng.between(-stride, stride)).clamp(-100, 700)
      values.push(F32(level) / 10.0)
    }
  }

  if has_outliers {
    (values[values.size / 3], values[values.size - 1]) = (-9999.0, 9.97e36)
  }

  values
}

// Checks every reader against the original values.
fn expect_answers(archive: Archive, values: [F32]) {
  Shape { places, hours, forecasts } = archive.shape()
  thresholds = archive.thresholds()
  expect thresholds == [-20.0, 0.0, 35.4, 35.5, 50.0, 125.4]
  decoded = archive.decode()
  expect decoded == values.map(value => plain.round_trip(value, archive.error_limit(), thresholds))

  for cell, own in values.chunks(forecasts).list() {
    for threshold in thresholds {
      expect archive.alert_count(cell / hours, cell % hours, threshold)
        == own.count(value => value > threshold)
    }
  }

  expect archive.forecast(1) == decoded.chunks(forecasts).map(cell => cell[1])
  for place in 0..places {
    forecast = place % forecasts
    own = values.chunk(place, hours * forecasts)
    series = own.chunks(forecasts).map(cell => cell[forecast])
    for threshold in thresholds {
      expect archive.episodes(place, forecast, threshold) == plain.episodes(series, threshold)
      expect archive.alert_count_in_span(place, 1, hours - 1, threshold)
        == plain.span_count(own, forecasts, 1, hours - 1, threshold)
    }
  }
}

// The original values don't say how ties are ordered, so this pins that too.
fn rankings_checksum(archive: Archive) -> u32 {
  var bytes = List<u8>()
  for place in 0..archive.shape().places {
    for ranking in archive.rankings(place) {
      bytes.extend(ranking.order)
      for value in ranking.spread { bytes.put_le32(value.bits()) }
    }
  }

  crc.crc32(0, bytes)
}

test "a stored file in version 1 gives the same answers" {
  archive = smog.open(version_1)
  expect version_1[4] == 1 and archive.error_limit() == 0.25
  expect_answers(archive, originals(Shape { places: 18, hours: 3, forecasts: 70 }, true))
  expect rankings_checksum(archive) == 3_018_121_747
}

test "so does one with enough narrow chains for a group, and a short last chain" {
  archive = smog.open(all_narrow)
  expect all_narrow[4] == 2 and archive.error_limit() == 1.0
  expect_answers(archive, originals(Shape { places: 37, hours: 9, forecasts: 50 }, false))
  expect rankings_checksum(archive) == 129_628_444
}

test "so does one with a forecast in every lane" {
  archive = smog.open(widest_narrow)
  expect widest_narrow[4] == 2 and archive.error_limit() == 0.25
  expect_answers(archive, originals(Shape { places: 5, hours: 3, forecasts: 64 }, false))
  expect rankings_checksum(archive) == 2_492_489_292
}

test "so does one with both kinds of block" {
  archive = smog.open(narrow_and_general)
  expect narrow_and_general[4] == 2 and archive.error_limit() == 0.25
  expect_answers(archive, originals(Shape { places: 70, hours: 5, forecasts: 7 }, true))
  expect rankings_checksum(archive) == 1_241_989_096
}

// Checks the file with mean alerts, or a copy of it.
fn expect_mean_answers(archive: Archive, error_limit: F32) {
  expect archive.error_limit() == error_limit
  expect archive.mean_alerts()
    == [MeanAlert { hours: 2, threshold: 35.5 }, MeanAlert { hours: 4, threshold: 15.0 }]

  values = originals(Shape { places: 50, hours: 6, forecasts: 7 }, true)
  expect_value_promises(values, archive.decode(), error_limit, archive.thresholds())
  for alert in archive.mean_alerts() {
    for place in 0..50 {
      cells = values.chunk(place, 6 * 7).chunks(7).list()
      sides = List.filled_by(7, forecast => plain.sides(alert, cells.map(cell => cell[forecast])))
      for forecast, own in sides {
        expect plain.sides(alert, archive.history(place, forecast)) == own
      }

      for hour in alert.first_hour()..6 {
        expect archive.mean_alert_count(place, hour, alert)
          == sides.count(own => own[hour - alert.first_hour()] > 0)
      }
    }
  }
}

// It has both kinds of block, and both kinds of correction. The checksum pins its values.
test "so does one with mean alerts" {
  archive = smog.open(with_means)
  expect_mean_answers(archive, 1.0)
  expect with_means[4] == 3 and rankings_checksum(archive) == 1_288_521_981
}

test "so does a lighter copy of that" {
  archive = smog.open(lighter_copy)
  expect_mean_answers(archive, 5.0)
  expect lighter_copy[4] == 4 and rankings_checksum(archive) == 3_917_517_635
}

test "every stored file can be copied" {
  file =
    [version_1, all_narrow, widest_narrow, narrow_and_general, with_means, lighter_copy][each(0..6)]
  archive = smog.open(file)
  lighter = archive.lighter_copy(12.0)
  expect lighter.size <= file.size

  shape = archive.shape()
  values = originals(shape, has_outliers: archive.decode().last() == 9.97e36)
  expect_value_promises(values, smog.open(lighter).decode(), 12.0, archive.thresholds())
  if not archive.mean_alerts().is_empty() { expect_mean_answers(smog.open(lighter), 12.0) }
}
