// Checks every value of two days' forecasts for 2,000 places, with a fine, a usual and a coarse
// error limit. It also checks the sizes, since a poor choice of neighbor would break nothing else.

import smog { Shape }
import ../checks/support/promises
import ../demo/weather

fn main() -> u8 {
  shape = Shape { places: 2_000, hours: 48, forecasts: 50 }
  values = weather.make_up(shape, persistence: 20.0)
  for (error_limit, most_bits) in [(0.1, 3.4), (1.0, 1.5), (5.0, 0.8)] {
    file = smog.encode(values, shape, F32(error_limit), [35.4, 55.4, 125.4])
    promises.check(smog.open(file), values)
    bits = F64(8 * file.size) / F64(values.size)
    Console.print("a limit of {error_limit} takes {bits.to_fixed(2)} bits a value")
    if bits > most_bits { return 1 }
  }

  0
}
