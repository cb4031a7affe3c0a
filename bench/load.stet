// Times a country's forecast run and its readers, on a map of 400 by 250 places. Pass `means` to
// encode it with three mean alerts as well.

import random
import smog { Archive, MeanAlert }
import ../demo/country

const width = 400
const height = 250

fn main() -> u8 {
  match Env.args() {
    [] => measure([])
    ["means"] => measure(country.mean_alerts)
    else => {
      Log.line("usage: load [means]")
      return 2
    }
  }

  0
}

fn measure(mean_alerts: [MeanAlert]) {
  values = country.make_up(width, height)

  first_start = Clock.monotonic()
  var start = first_start
  file = smog.encode_with_means(
    values,
    country.shape(width, height),
    0.5,
    country.thresholds,
    mean_alerts,
  )
  report("encode", edit start, "{file.size.with_commas()} bytes")

  archive = smog.open(file)
  report("open", edit start, "{archive.thresholds().size} thresholds")
  report("probabilities", edit start, "sum {sum_of_probabilities(archive)}")

  var rng = random.new(1)
  places = List.filled_by(200, _ => rng.below(width * height))
  report("histories", edit start, "sum {sum_of_histories(archive, places)}")
  report("episodes", edit start, "{hours_in_episodes(archive, places)} hours")

  var total = 0.0
  for forecast in [0, 12, 25, 37, 49] { total += sample(archive.forecast(forecast)) }
  report("forecasts", edit start, "sum {total}")

  decoded = archive.decode()
  report("decode", edit start, "sum {sample(decoded)}")

  start = first_start
  report("total", edit start, "{decoded.size.with_commas()} values")

  report_spans(archive, List.filled_by(10_000, _ => rng.below(width * height)))
  if not mean_alerts.is_empty() { report_means(archive, places) }

  start = Clock.monotonic()
  report("copy", edit start, "{archive.lighter_copy(2.5).size.with_commas()} bytes")
}

// A span should cost no more than a place's rankings.
fn report_spans(archive: Archive, places: [Int]) {
  var start = Clock.monotonic()
  report("rankings", edit start, "{places.sum(place => archive.rankings(place).size)} hours")

  hourly = places.sum(place => archive.alert_count_in_span(place, 24, 47, country.thresholds[0]))
  report("spans", edit start, "{hourly} alerts")
  for alert in archive.mean_alerts() {
    count = places.sum(place => archive.mean_alert_count_in_span(place, 24, 47, alert))
    report("mean spans", edit start, "{count} alerts of {alert}")
  }
}

fn report_means(archive: Archive, places: [Int]) {
  var start = Clock.monotonic(), total = 0.0, hours = 0
  shape = archive.shape()
  for place in 0..shape.places {
    for alert in country.mean_alerts {
      for hour in alert.first_hour()..shape.hours {
        total += archive.mean_alert_probability(place, hour, alert)
      }
    }
  }

  report("mean chances", edit start, "sum {total}")
  for place in places {
    for forecast in 0..shape.forecasts {
      for alert in country.mean_alerts {
        hours += archive.mean_episodes(place, forecast, alert).sum(episode => episode.hours)
      }
    }
  }

  report("mean episodes", edit start, "{hours} hours")
}

fn sum_of_probabilities(archive: Archive) -> F64 {
  shape = archive.shape()
  var total = 0.0
  for place in 0..shape.places {
    for hour in 0..shape.hours {
      for threshold in country.thresholds {
        total += archive.alert_probability(place, hour, threshold)
      }
    }
  }

  total
}

fn sum_of_histories(archive: Archive, places: [Int]) -> F64 {
  var total = 0.0
  for place in places {
    for forecast in 0..archive.shape().forecasts {
      total += archive.history(place, forecast).sum(value => F64(value))
    }
  }

  total
}

fn hours_in_episodes(archive: Archive, places: [Int]) -> Int {
  var total = 0
  for place in places {
    for forecast in 0..archive.shape().forecasts {
      for threshold in country.thresholds {
        total += archive.episodes(place, forecast, threshold).sum(episode => episode.hours)
      }
    }
  }

  total
}

// Adds up enough of the values to tell two builds' answers apart.
fn sample(values: [F32]) -> F64 {
  var total = 0.0
  for at in 0..values.size by 1_009 { total += F64(values[at]) }
  total
}

// Prints the time since `start`, and starts the clock again.
fn report(name: Str, edit start: MonotonicTime, result: Str) {
  time = (1e3 * (Clock.monotonic() - start).float_seconds()).to_fixed(1)
  Console.print("{name.pad_end(14)}{time.pad_start(8)} ms   {result}")
  start = Clock.monotonic()
}
