// Forges small files that stand for as much as `max_values` lets in, and checks that no reader
// takes more memory than README.md says, or far more time than that many values need. Pass
// `copies` to check that of copying instead.

import cursor
import leb128
import smog { Archive, Shape, Unreadable }
import tasks
import ../src/envelope
import ../src/header { Header, block_places }
import ../src/narrow/chain_writing { chain_places }
import ../src/narrow/frequencies
import ../src/versions { Features }

const max_values = 4_000_000

// A narrow place can cross at most this many thresholds.
pub const most_crossed = 254

// At every place and hour, one forecast is on each threshold that can be crossed.
pub data Forgery {
  is_narrow: Bool,
  shape: Shape,
  thresholds: Size,
  mean_alerts: Size = 0,
  are_all_ties: Bool = false,  // whether the mean alerts are all at 0, and differ in length instead
}

// Each model has one symbol in a context, or none, so that reading a number takes no bits.
pub fn Forgery.file(self) -> List<u8> {
  header = Header.new(@shape, 1.0, List.filled_by(@thresholds, index => F32(index + 1)))
  features = Features { has_narrow_blocks: @is_narrow, has_mean_alerts: @mean_alerts > 0 }
  var file = envelope.start(header, features)
  if @is_narrow { add_narrow_blocks(@shape.places, edit file) }

  file.extend([0, 0])  // the general blocks' two models
  for pair in 0..@shape.places * @thresholds {
    is_crossed = not @is_narrow or pair % @thresholds < most_crossed
    file.extend([0, 16 * u8(is_crossed)])
  }

  if not @is_narrow {
    for _ in 0..2 * header.block_count() { cursor.put_length_prefixed(edit file, [1, 0, 0, 0]) }
  }

  if @mean_alerts > 0 { @add_mean_alerts(edit file) }
  envelope.seal(edit file)
  file
}

// Each alert covers half of the hours, and has a count of 1 at every place and hour. The first is
// at 0, so its means are all ties. At each place, the first forecast is nudged at its last hour.
fn Forgery.add_mean_alerts(self, edit file: List<u8>) {
  leb128.put(edit file, u64(@mean_alerts))
  for index in 0..@mean_alerts {
    leb128.put(edit file, u64(if @are_all_ties { 2 + index } else { @shape.hours / 2 }))
    file.put_le32(F32(if @are_all_ties { 0 } else { index }).bits())
  }

  for _ in 0..@mean_alerts * @shape.places { file.push(16 + 9) }

  var nudge = List<u8>(), corrections: List<u8> = [0]
  leb128.put(edit nudge, u64(@shape.hours - 1))
  cursor.put_length_prefixed(edit corrections, nudge + [1])
  for _ in 0..@shape.places { cursor.put_length_prefixed(edit file, corrections) }
}

fn add_narrow_blocks(places: Size, edit file: List<u8>) {
  frequencies.Model.of_counts(_ => [frequencies.Count { symbol: 0, count: 1 }]).write(edit file)
  for first_place in 0..places by chain_places {
    if first_place % block_places == 0 { file.push(1) }
    var chain = List.filled(min(places - first_place, chain_places), u8(0))
    cursor.put_length_prefixed(edit chain, [1])
    cursor.put_length_prefixed(edit file, chain + [1] + List.filled(18, u8(0)))
  }
}

fn Forgery.opens(self) -> Bool {
  _ = smog.open(@file(), max_values) catch Unreadable.too_many_values { return false }
  true
}

// Leaves nearly as many hours as `open` accepts.
fn Forgery.shorten(edit self) {
  while not @opens() { @shape.hours = @shape.hours * 99 / 100 }
}

fn read_everything(archive: Archive) {
  last = archive.shape().places - 1
  _ = archive.history(last, 0)
  _ = archive.rankings(last)
  _ = archive.forecast(0)
  _ = archive.decode()
  last_hour = archive.shape().hours - 1
  if archive.thresholds().first() is some(threshold) {
    _ = archive.episodes(last, 0, threshold)
    _ = archive.alert_count_in_span(last, 0, last_hour, threshold)
  }

  if archive.mean_alerts().first() is some(alert) {
    _ = archive.mean_episodes(last, 0, alert)
    _ = archive.mean_alert_count_in_span(last, 0, last_hour, alert)
  }
}

fn is_affordable(forgery: Forgery, is_copied: Bool) -> Bool {
  file = forgery.file()

  // Isolated work runs on one core, so this has one core's allowance. The slowest takes about 1 s
  // to read, or 2 s to copy.
  scale = if is_copied { 2 } else { 1 }
  memory = scale * (40 * (max_values + file.size) + 60_000_000)
  limits = tasks.Limits { cpu: :total(30s * scale), memory }
  tasks.isolated(limits, () => {
    archive = smog.open(file, max_values)
    if is_copied { _ = archive.lighter_copy(10.0) } else { read_everything(archive) }
  }) catch tasks.StopReport(report) {
    Log.line("{forgery}: {report}")
    return false
  }

  true
}

fn costly_to_read() -> List<Forgery> {
  var forgeries = List<Forgery>()
  for is_narrow in [false, true] {
    small = Forgery { is_narrow, shape: Shape { places: 1, hours: 1, forecasts: 2 }, thresholds: 1 }
    archive = smog.open(small.file())
    if archive.decode() != [0.0, 1.0] or archive.forecast(1) != [1.0] {
      panic("a forgery has the values that it's meant to")
    }

    for places in [1, 32] {
      for forecasts in [1, 8, 32, 64] {
        shape = Shape { places, hours: max_values / (places * forecasts), forecasts }
        var forgery = Forgery { is_narrow, shape, thresholds: 0 }
        for thresholds in [0, most_crossed, 30_000] {
          forgery.thresholds = thresholds
          forgery.shorten()
          forgeries.push(forgery)
        }

        forgeries.push(Forgery { ..forgery, thresholds: 0, mean_alerts: 30_000 })
      }
    }
  }

  forgeries
}

// These have the most alerts that a copy has the memory to round again, or far more. With many
// forecasts, it only has the time for about three fifths as many thresholds.
fn costly_to_copy() -> List<Forgery> {
  var forgeries = List<Forgery>()
  for (is_narrow, places, forecasts) in [(false, 1, 1), (true, 1, 64), (true, 32, 8)] {
    shape = Shape { places, hours: max_values / (places * forecasts), forecasts }
    var plain = Forgery { is_narrow, shape, thresholds: 0 }
    plain.shorten()
    most_checks = (8 * max_values + 1_000_000) / (places * plain.shape.hours)
    forgeries.extend([
      Forgery { ..plain, thresholds: most_checks },
      Forgery { ..plain, thresholds: most_checks * 3 / 5 },
      Forgery { ..plain, mean_alerts: most_checks / forecasts, are_all_ties: true },
      Forgery { ..plain, thresholds: 30_000 },
      Forgery { ..plain, mean_alerts: 30_000 },
    ])
  }

  // A run of one hour has the most tables for its size.
  shape = Shape { places: 100_000, hours: 1, forecasts: 1 }
  for thresholds in [50, 100] {
    forgeries.push(Forgery { is_narrow: true, shape, thresholds })
  }

  forgeries
}

fn main() -> u8 {
  is_copied = not Env.args().is_empty()
  forgeries = if is_copied { costly_to_copy() } else { costly_to_read() }
  u8(forgeries.count(forgery => not is_affordable(forgery, is_copied)) > 0)
}
