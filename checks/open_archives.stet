// Checks that an open archive holds no more memory than README.md says, whatever its file is.

import cursor
import leb128
import random
import runtime
import smog { Archive, MeanAlert, Shape }
import tasks
import ../checks/support/drawing { any_size }
import ../demo/weather
import ../src/envelope
import ../src/header { Header, block_places }
import ../src/narrow/chain_writing { chain_places }
import ../src/narrow/frequencies { Count }
import ../src/versions { Features }

// Returns whether some archives can all be kept, and read, within a limit on memory.
fn fit(file: [u8], count: Size, memory: Int) -> Bool {
  alone = smog.open(file)
  max_values = alone.shape().value_count() else panic("the file opened")
  tasks.isolated(tasks.Limits { memory }, () => {
    var archives = List<Archive>()
    archives.reserve(count)
    for _ in 0..count { archives.push(smog.open(file, max_values)) }
    for nth, archive in archives {
      forecast = nth % alone.shape().forecasts
      if archive.history(0, forecast) != alone.history(0, forecast)
          or archive.alert_count(0, 30, 35.4) != 33 {
        panic("each archive gives the answers of one that's opened alone")
      }
    }
  }) catch tasks.StopReport(report) {
    Log.line("{count} archives of {file.size} bytes: {report}")
    return false
  }

  true
}

fn towns_fit() -> Bool {
  shape = Shape { places: 1, hours: 48, forecasts: 50 }
  town = smog.encode(weather.make_up(shape, persistence: 10.0), shape, 0.5, [35.4])
  if town.size != 1_152 { panic("a town's file has the size that it had") }
  fit(town, 50_000, 3_000_000_000)
}

fn memory_left() -> Int {
  runtime.read(:memory_left) else panic("the task has a limit")
}

// Small allocations are counted by the page, so this takes the mean of several archives.
const sample_size = 32

fn is_light(file: [u8], name: Str) -> Bool {
  held = tasks.isolated(tasks.Limits { memory: 2_000_000_000 }, () => {
    before = memory_left()
    archives = List.filled_by(sample_size, _ => {
      var roomy = copy file
      roomy.reserve(100_000)  // A caller's buffer can be far larger than its file.
      smog.open(roomy)
    })

    (before - memory_left()) / archives.size
  })

  if held <= 10_000 + 40 * file.size { return true }
  Log.line("{name} has {file.size} bytes, and its archive holds {held}")
  false
}

// About one in three has enough values for narrow blocks.
fn encoded(edit rng: random.Rng) -> List<u8> {
  (hours, forecasts) = (1 + any_size(edit rng, 500), any_size(edit rng, 100))
  value_count = if rng.chance(0.3) { 1 << 18 } else { any_size(edit rng, 1 << 18) }
  shape = Shape { places: value_count.ceil_div(hours * forecasts), hours, forecasts }
  values = weather.make_up(shape, F64(any_size(edit rng, 1_000)))
  thresholds = List.filled_by(any_size(edit rng, 20) - 1, nth => F32(35 + 50 * nth))
  mean_alerts =
    List.filled_by(rng.below(3), nth => MeanAlert { hours: 2, threshold: F32(35 + 500 * nth) })

  smog.encode_with_means(values, shape, F32(any_size(edit rng, 400)) / 8.0, thresholds, mean_alerts)
}

const short_zeros = 9  // a short pair of alert rows, whose counts are all 0

// Every part has as few bytes as `open` accepts, so that the index is as large as it can be.
fn forged(edit rng: random.Rng) -> List<u8> {
  (places, is_narrow) = (any_size(edit rng, 50_000), rng.chance(0.5))
  (thresholds, mean_alerts) = (alert_count(edit rng, places), alert_count(edit rng, places))
  header = Header.new(
    Shape { places, hours: 2, forecasts: 1 },
    1.0,
    List.filled_by(thresholds, nth => F32(nth)),
  )

  var file =
    envelope.start(header, Features { has_narrow_blocks: is_narrow, has_mean_alerts: true })
  if is_narrow {
    counts = List.filled_by(any_size(edit rng, 512), symbol => Count { symbol, count: 1 })
    frequencies.Model.of_counts(_ => counts).write(edit file)
    for first_place in 0..places by chain_places {
      if first_place % block_places == 0 { file.push(1) }
      cursor.put_length_prefixed(edit file, [])
    }
  }

  for _ in 0..2 {
    contexts = any_size(edit rng, 257) - 1
    leb128.put(edit file, u64(contexts))
    for context in 0..contexts { file.extend([u8(context), 1, 0x80, 0x08]) }
  }

  if is_narrow {
    file.grow_by(places * thresholds, short_zeros)
  } else {
    file.grow_by(2 * (places * thresholds + header.block_count()), 0)
  }

  leb128.put(edit file, u64(mean_alerts))
  for nth in 0..mean_alerts { file.extend(concat([[u8(2)], F32(nth).bits().le_bytes()])) }
  file.grow_by(places * mean_alerts, short_zeros)
  file.grow_by(places, 0)
  envelope.seal(edit file)
  file
}

fn alert_count(edit rng: random.Rng, places: Size) -> Size {
  if rng.chance(0.4) { 0 } else { any_size(edit rng, 100_000 / places) }
}

fn main() -> u8 {
  var failures = Int(not towns_fit())
  for seed in 0..400 {
    var rng = random.new(seed)
    failures += Int(not is_light(encoded(edit rng), "encoded file {seed}"))
    failures += Int(not is_light(forged(edit rng), "forged file {seed}"))
  }

  u8(failures > 0)
}
