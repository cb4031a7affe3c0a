// Encodes fifty made-up versions of tomorrow, and then asks what a forecaster would.

import smog { Shape }
import ./weather

const unhealthy: F32 = 55.4
const town = 24

fn main() {
  shape = Shape { places: 400, hours: 24, forecasts: 50 }
  values = weather.make_up(shape, persistence: 20.0)
  file = smog.encode(values, shape, error_limit: 1.0, thresholds: [35.4, unhealthy, 125.4])
  Console.print(
    "{(4 * values.size).with_commas()} bytes of forecasts became {file.size.with_commas()}."
  )

  archive = smog.open(file)
  Console.print("\nThe chance of unhealthy air at place {town}:")
  for hour in 0..shape.hours by 2 {
    percent = 100.0 * archive.alert_probability(town, hour, unhealthy)
    bar = "#".repeat(archive.alert_count(town, hour, unhealthy))
    Console.print("  {hour.zero_pad(2)}:00 {percent.to_fixed(0).pad_start(3)}% {bar}".trim_end())
  }

  Console.print("\nHow long it lasts, in the first few forecasts:")
  for forecast in 0..6 {
    episodes = archive.episodes(town, forecast, unhealthy).map(
      episode => "{episode.hours.with_noun("hour", "hours")} from {episode.first_hour.zero_pad(2)}:00"
    )
    Console.print(
      "  forecast {forecast}: {if episodes.is_empty() { "no episode" } else { episodes.join(", ") }}"
    )
  }
}
