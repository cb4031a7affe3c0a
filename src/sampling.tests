import random
import ./header { Shape }

const shape = Shape { places: 16, hours: 64, forecasts: 64 }

fn is_narrow(values: [F32], error_limit: F32) -> Bool {
  choose_narrow_model(Header.new(shape, error_limit, []), values) is not none
}

// Each value is drawn afresh, from 0 to 20.
fn noise(count: Size) -> List<F32> {
  var rng = random.new(1)
  List.filled_by(count, _ => F32(20.0 * rng.float()))
}

test "narrow blocks are used if the spreads fit them" {
  values = noise(least_values)
  expect is_narrow(values, 0.5) and not is_narrow(values, 0.01)
}

test "they aren't used where a general block's longer chain of places saves much more" {
  expect not is_narrow(noise(least_values / shape.places).repeat(shape.places), 0.5)
}

test "they aren't used for a small ensemble, or for more forecasts than a row has lanes" {
  other = each(Shape { ..shape, hours: 63 }, Shape { ..shape, forecasts: 65 })
  values = noise(other.places * other.hours * other.forecasts)
  expect choose_narrow_model(Header.new(other, 0.5, []), values) is none
}
