import random

const shape = Shape { places: 16, hours: 64, forecasts: 64 }

fn is_narrow(values: [F32], error_limit: F32) -> Bool {
  Sample.new(Header.new(shape, error_limit, []), values).choose() is not none
}

// Each value is drawn afresh, from 0 to 20.
fn noise(count: Size) -> List<F32> {
  var rng = random.new(1)
  List.filled_by(count, _ => F32(20.0 * rng.float()))
}

test "narrow blocks are used if the spreads fit them" {
  values = noise(16 * 64 * 64)
  expect is_narrow(values, 0.5) and not is_narrow(values, 0.01)
}

test "they aren't used where a general block's longer chain of places saves much more" {
  expect not is_narrow(noise(64 * 64).repeat(16), 0.5)
}

test "they aren't used for a small ensemble, or for more forecasts than a row has lanes" {
  other = each(shape, Shape { ..shape, places: 64, forecasts: 65 })
  values = noise(other.places * other.hours * other.forecasts)
  expect choose_narrow_model(Header.new(other, 0.5, []), values) is none
}

test "a long block is sampled some hours at a time" {
  long = Shape { places: 17, hours: 600, forecasts: 2 }
  values = List.filled_by(17 * 600 * 2, index => F32(index))
  sample = Sample.new(Header.new(long, 0.5, []), values)
  pieces = sample.pieces.map(piece => sample.values_of(piece))
  expect pieces.map(piece => piece.size) == [16 * 512, 16 * 512, 512, 512]
  expect pieces[1][512 + 3] == F32(long.index(1, 257, 1))
}
