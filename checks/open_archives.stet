// Checks that an open archive holds no more memory than NOTES.md says, whatever its file is.

import random
import runtime
import smog { Archive, MeanAlert, Shape }
import tasks
import ../demo/weather
import ../src/alerts { Tally }
import ../src/header { Header }
import ./support/drawing { any_size }
import ./support/forging { Blocks, Means, Parts }

// Returns whether some archives can all be kept, and read, within a limit on memory.
fn fit(file: [u8], count: Size, memory: Int) -> Bool {
  alone = smog.open(file)
  max_values = alone.shape().value_count() else panic("the file opened")
  tasks.isolated(tasks.Limits { memory }, () => {
    var archives = List<Archive>()
    archives.reserve(count)
    for _ in 0..count { archives.push(smog.open(file, max_values)) }
    for nth, archive in archives {
      forecast = nth % alone.shape().forecasts
      if archive.history(0, forecast) != alone.history(0, forecast)
          or archive.alert_count(0, 30, 35.4) != 33 {
        panic("each archive gives the answers of one that's opened alone")
      }
    }
  }) catch tasks.StopReport(report) {
    Log.line("{count} archives of {file.size} bytes: {report}")
    return false
  }

  true
}

fn towns_fit() -> Bool {
  shape = Shape { places: 1, hours: 48, forecasts: 50 }
  town = smog.encode(weather.make_up(shape, persistence: 10.0), shape, 0.5, [35.4])
  if town.size != 1_152 { panic("a town's file has the size that it had") }
  fit(town, 50_000, 3_000_000_000)
}

fn memory_left() -> Int {
  runtime.read(:memory_left) else panic("the task has a limit")
}

// Small allocations are counted by the page, so this takes the mean of several archives.
const sample_size = 32

fn is_light(file: [u8], name: Str) -> Bool {
  held = tasks.isolated(tasks.Limits { memory: 2_000_000_000 }, () => {
    before = memory_left()
    archives = List.filled_by(sample_size, _ => {
      var roomy = copy file
      roomy.reserve(100_000)  // A caller's buffer can be far larger than its file.
      smog.open(roomy)
    })

    (before - memory_left()) / archives.size
  })

  if held <= 10_000 + 40 * file.size { return true }
  Log.line("{name} has {file.size} bytes, and its archive holds {held}")
  false
}

// About one in three has enough values for narrow blocks.
fn encoded(edit rng: random.Rng) -> List<u8> {
  (hours, forecasts) = (1 + any_size(edit rng, 500), any_size(edit rng, 100))
  value_count = if rng.chance(0.3) { 1 << 18 } else { any_size(edit rng, 1 << 18) }
  shape = Shape { places: value_count.ceil_div(hours * forecasts), hours, forecasts }
  values = weather.make_up(shape, F64(any_size(edit rng, 1_000)))
  thresholds = List.filled_by(any_size(edit rng, 20) - 1, nth => F32(35 + 50 * nth))
  mean_alerts =
    List.filled_by(rng.below(3), nth => MeanAlert { hours: 2, threshold: F32(35 + 500 * nth) })

  smog.encode_with_means(values, shape, F32(any_size(edit rng, 400)) / 8.0, thresholds, mean_alerts)
}

// Every part has as few bytes as `open` accepts, so that the index is as large as it can be.
fn forged(edit rng: random.Rng) -> List<u8> {
  (places, is_narrow) = (any_size(edit rng, 50_000), rng.chance(0.5))
  (thresholds, mean_alerts) = (alert_count(edit rng, places), alert_count(edit rng, places))
  header = Header.new(
    Shape { places, hours: 2, forecasts: 1 },
    1.0,
    List.filled_by(thresholds, nth => F32(nth)),
  )

  blocks: Blocks = if is_narrow { :narrow(any_size(edit rng, 512)) } else { :general }
  general_contexts: [Size; 2] = [any_size(edit rng, 257) - 1, any_size(edit rng, 257) - 1]
  pair = forging.steady_pair(Tally { above: 0, on: 0 }, is_short: is_narrow)
  alerts = List.filled_by(mean_alerts, nth => MeanAlert { hours: 2, threshold: F32(nth) })
  Parts {
    header,
    blocks,
    streams: :empty,
    general_contexts,
    alert_rows: pair.repeat(thresholds),
    means: Means { alerts, count: 0, is_nudged: false },
  }.file()
}

fn alert_count(edit rng: random.Rng, places: Size) -> Size {
  if rng.chance(0.4) { 0 } else { any_size(edit rng, 100_000 / places) }
}

fn main() -> u8 {
  var failures = Int(not towns_fit())
  for seed in 0..400 {
    var rng = random.new(seed)
    failures += Int(not is_light(encoded(edit rng), "encoded file {seed}"))
    failures += Int(not is_light(forged(edit rng), "forged file {seed}"))
  }

  u8(failures > 0)
}
