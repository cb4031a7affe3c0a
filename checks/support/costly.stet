// Forges small files that stand for as much as `max_values` lets in, and limits the work on them.

import cursor
import leb128
import smog { Archive, Shape, Unreadable }
import tasks
import ../../src/envelope
import ../../src/header { Header, block_places }
import ../../src/narrow/chain_writing { chain_places }
import ../../src/narrow/frequencies
import ../../src/versions { Features }

pub const max_values = 4_000_000

// A narrow place can cross at most this many thresholds.
pub const most_crossed = 254

// At every place and hour, one forecast is on each threshold that can be crossed.
pub data Forgery {
  is_narrow: Bool,
  shape: Shape,
  thresholds: Size,
  mean_alerts: Size = 0,
  are_all_ties: Bool = false,  // whether the mean alerts are all at 0, and differ in length instead
}

// Each model has one symbol in a context, or none, so that reading a number takes no bits.
pub fn Forgery.file(self) -> List<u8> {
  header = Header.new(@shape, 1.0, List.filled_by(@thresholds, index => F32(index + 1)))
  features = Features { has_narrow_blocks: @is_narrow, has_mean_alerts: @mean_alerts > 0 }
  var file = envelope.start(header, features)
  if @is_narrow { add_narrow_blocks(@shape.places, edit file) }

  file.extend([0, 0])  // the general blocks' two models
  for pair in 0..@shape.places * @thresholds {
    is_crossed = not @is_narrow or pair % @thresholds < most_crossed
    file.extend([0, 16 * u8(is_crossed)])
  }

  if not @is_narrow {
    for _ in 0..2 * header.block_count() { cursor.put_length_prefixed(edit file, [1, 0, 0, 0]) }
  }

  if @mean_alerts > 0 { @add_mean_alerts(edit file) }
  envelope.seal(edit file)
  file
}

// Each alert covers half of the hours, and has a count of 1 at every place and hour. The first is
// at 0, so its means are all ties. At each place, the first forecast is nudged at its last hour.
fn Forgery.add_mean_alerts(self, edit file: List<u8>) {
  leb128.put(edit file, u64(@mean_alerts))
  for index in 0..@mean_alerts {
    leb128.put(edit file, u64(if @are_all_ties { 2 + index } else { @shape.hours / 2 }))
    file.put_le32(F32(if @are_all_ties { 0 } else { index }).bits())
  }

  for _ in 0..@mean_alerts * @shape.places { file.push(16 + 9) }

  var nudge = List<u8>(), corrections: List<u8> = [0]
  leb128.put(edit nudge, u64(@shape.hours - 1))
  cursor.put_length_prefixed(edit corrections, nudge + [1])
  for _ in 0..@shape.places { cursor.put_length_prefixed(edit file, corrections) }
}

fn add_narrow_blocks(places: Size, edit file: List<u8>) {
  frequencies.Model.of_counts(_ => [frequencies.Count { symbol: 0, count: 1 }]).write(edit file)
  for first_place in 0..places by chain_places {
    if first_place % block_places == 0 { file.push(1) }
    var chain = List.filled(min(places - first_place, chain_places), u8(0))
    cursor.put_length_prefixed(edit chain, [1])
    cursor.put_length_prefixed(edit file, chain + [1] + List.filled(18, u8(0)))
  }
}

fn Forgery.opens(self) -> Bool {
  _ = smog.open(@file(), max_values) catch Unreadable.too_many_values { return false }
  true
}

// Leaves nearly as many hours as `open` accepts.
pub fn Forgery.shorten(edit self) {
  while not @opens() { @shape.hours = @shape.hours * 99 / 100 }
}

// Returns whether opening a forgery and doing a job stays within some multiple of what reading may
// take. Isolated work runs on one core, so that's one core's allowance.
pub fn Forgery.is_affordable<E: Copy>(
  self,
  scale: Int,
  job: concurrent fn(Archive) fails E,
) -> Bool {
  file = @file()
  memory = scale * (40 * (max_values + file.size) + 60_000_000)
  limits = tasks.Limits { cpu: :total(30s * scale), memory }
  tasks.isolated(limits, () => job(smog.open(file, max_values))) catch tasks.StopReport(report) {
    Log.line("{self}: {report}")
    return false
  }

  true
}
