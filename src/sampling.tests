import random

const shape = Shape { places: 16, hours: 64, forecasts: 64 }

fn is_narrow(values: [F32], error_limit: F32) -> Bool {
  Sample.new(Header.new(shape, error_limit, []), values).choose() is not none
}

// Each value is drawn afresh, from 0 to 20.
fn noise(count: Size) -> List<F32> {
  var rng = random.new(1)
  List.filled_by(count, _ => F32(20.0 * rng.float()))
}

test "narrow blocks are used if the spreads fit them" {
  values = noise(16 * 64 * 64)
  expect is_narrow(values, 0.5) and not is_narrow(values, 0.01)
}

test "they aren't used where a general block's longer chain of places saves much more" {
  expect not is_narrow(noise(64 * 64).repeat(16), 0.5)
}

test "they aren't used for a small ensemble, or for more forecasts than a row has lanes" {
  other = each(shape, Shape { ..shape, places: 64, forecasts: 65 })
  values = noise(other.places * other.hours * other.forecasts)
  expect choose_narrow_model(Header.new(other, 0.5, []), values) is none
}

fn pieces_of(places: Size, hours: Size) -> List<Piece> {
  Sample.new(Header.new(Shape { places, hours, forecasts: 1 }, 0.5, []), []).pieces
}

fn reach_every_quarter(positions: [Int], size: Size) -> Bool {
  Set.of(positions.map(position => 4 * position / size)).size == 4
}

test "a sample reaches every quarter of a map's columns and rows, whatever its size" {
  for width in 128..=1024 by 8 {
    for height in 32..=1024 by 32 {
      places = pieces_of(width * height, 48).map(piece => piece.first_place)
      expect reach_every_quarter(places.map(place => place % width), width)
      expect reach_every_quarter(places.map(place => place / width), height)
    }
  }
}

test "it also reaches every quarter of a long run's hours" {
  for blocks in 1..=256 {
    for hours in [1024, 2160, 8760] {
      first_hours = pieces_of(16 * blocks, hours).map(piece => piece.first_hour)
      expect reach_every_quarter(first_hours, hours)
    }
  }
}

test "a long block is sampled some hours at a time" {
  long = Shape { places: 17, hours: 600, forecasts: 2 }
  values = List.filled_by(17 * 600 * 2, index => F32(index))
  sample = Sample.new(Header.new(long, 0.5, []), values)
  pieces = sample.pieces.map(piece => sample.values_of(piece))
  expect pieces.map(piece => piece.size) == [16 * 512, 16 * 512, 512, 512]
  expect pieces[1][512 + 3] == F32(long.index(1, 257, 1))
}
