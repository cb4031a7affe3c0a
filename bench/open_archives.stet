// Checks how much memory archives hold while they're open.

import smog { Archive, Shape }
import tasks
import ../demo/weather

// Returns whether some archives can all be kept, and read, within a limit on memory.
fn fit(file: [u8], count: Size, memory: Int) -> Bool {
  alone = smog.open(file)
  max_values = alone.shape().value_count() else panic("the file opened")
  tasks.isolated(tasks.Limits { memory }, () => {
    var archives = List<Archive>()
    archives.reserve(count)
    for _ in 0..count { archives.push(smog.open(file, max_values)) }
    for nth, archive in archives {
      forecast = nth % alone.shape().forecasts
      if archive.history(0, forecast) != alone.history(0, forecast)
          or archive.alert_count(0, 30, 35.4) != 33 {
        panic("each archive gives the answers of one that's opened alone")
      }
    }
  }) catch tasks.StopReport(report) {
    Log.line("{count} archives of {file.size} bytes: {report}")
    return false
  }

  true
}

fn main() -> u8 {
  shape = Shape { places: 1, hours: 48, forecasts: 50 }
  town = smog.encode(weather.make_up(shape, persistence: 10.0), shape, 0.5, [35.4])
  if town.size != 1_152 { panic("a town's file has the size that it had") }
  u8(not fit(town, 50_000, 3_000_000_000))
}
