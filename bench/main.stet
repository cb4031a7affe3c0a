// Times the package on made-up weather, and checks every value that comes back.

import random
import smog { Shape }
import ../demo/weather
import ../checks/support/promises

const thresholds: List<F32> = [35.4, 55.4, 125.4]
const usage = "usage: bench PLACES HOURS FORECASTS ERROR_LIMIT PERSISTENCE"

fn main() -> u8 {
  [places, hours, forecasts, error_limit, persistence] = Env.args() else return complain()
  shape = Shape {
    places: Size.of(places.to_int() else return complain()) else return complain(),
    hours: Size.of(hours.to_int() else return complain()) else return complain(),
    forecasts: Size.of(forecasts.to_int() else return complain()) else return complain(),
  }

  values = weather.make_up(shape, persistence.to_float() else return complain())
  measure(values, shape, error_limit.to_f32() else return complain())
  0
}

fn complain() -> u8 {
  Log.line(usage)
  2
}

fn measure(values: [F32], shape: Shape, error_limit: F32) {
  var start = Clock.monotonic()
  file = smog.encode(values, shape, error_limit, thresholds)
  report(
    "encode",
    edit start,
    1,
    "{file.size.with_commas()} bytes, {(F64(8 * file.size) / F64(values.size)).to_fixed(2)} bits a value",
  )

  archive = smog.open(file)
  report("open", edit start, 1, "{archive.thresholds().size} thresholds")

  decoded_count = archive.decode().size
  report("decode", edit start, 1, "{decoded_count.with_commas()} values")

  forecast_size = archive.forecast(0).size
  report("forecast", edit start, 1, "{forecast_size.with_commas()} values")

  var rng = random.new(1), total = 0.0
  for _ in 0..1_000 { total += F64(archive.history(rng.below(shape.places), 0)[0]) }
  report("history", edit start, 1_000, "mean {(total / 1e3).to_fixed(1)}")

  total = 0.0
  for _ in 0..1_000_000 {
    total += archive.alert_probability(rng.below(shape.places), rng.below(shape.hours), 55.4)
  }

  report("probability", edit start, 1_000_000, "mean {(total / 1e6).to_fixed(3)}")
  promises.check(archive, values)
}

// Prints the time that each of some calls took since `start`, and starts the clock again.
fn report(name: Str, edit start: MonotonicTime, calls: Int, result: Str) {
  micros = (Clock.monotonic() - start).float_seconds() * 1e6 / F64(calls)
  time = if micros < 1e3 { "{micros.to_fixed(3)} us" } else { "{(micros / 1e3).to_fixed(1)} ms" }
  Console.print("{name.pad_end(12)}{time.pad_start(12)}   {result}")
  start = Clock.monotonic()
}
