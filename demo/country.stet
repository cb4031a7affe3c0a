// Makes up a country's run of fine-particle forecasts, in micrograms per cubic meter.
//
// The places are a map, numbered row by row. The air is mostly from 5 to 20, and a plume drifts
// with the wind from each town. Each forecast departs from that by a smooth random field of its
// own, which changes over some ten places or hours.

import math { tau }
import random
import smog { MeanAlert, Shape }

pub const hours = 48
pub const forecasts = 50

pub const thresholds: List<F32> = [9.0, 35.4, 55.4, 125.4]

pub const mean_alerts: List<MeanAlert> = [
  MeanAlert { hours: 24, threshold: 15.0 },
  MeanAlert { hours: 24, threshold: 35.4 },
  MeanAlert { hours: 8, threshold: 55.4 },
]

const places_per_town = 2_500
const knot_spacing = 10  // how far apart a field's independent values are
const hour_knots = hours / knot_spacing + 2

data Town { x: F64, y: F64, peak: F64, radius: F64 }

pub fn shape(width: Size, height: Size) -> Shape {
  Shape { places: width * height, hours, forecasts }
}

pub fn make_up(width: Size, height: Size) -> List<F32> {
  var rng = random.new(2027)
  towns = List.filled_by((width * height).ceil_div(places_per_town), _ => Town {
    x: F64(width) * rng.float(),
    y: F64(height) * rng.float(),
    peak: 20.0 + 100.0 * rng.float(),
    radius: 3.0 + 5.0 * rng.float(),
  })

  knot_columns = width / knot_spacing + 2
  knot_count = knot_columns * (height / knot_spacing + 2)
  knots = List.filled_by(knot_count * hour_knots * forecasts, _ => F32(rng.normal()))

  var values = List.filled(width * height * hours * forecasts, F32(0))
  values.parallel_chunks(hours * forecasts, (start, edit series) => {
    place = start / (hours * forecasts)
    (x, y) = (place % width, place / width)
    fields = fields_at(knots, knot_columns, x, y)
    for hour in 0..hours {
      typical = F32(typical_air(towns, F64(x), F64(y), F64(hour)))
      uncertainty = F32(0.2 + 0.2 * F64(hour) / F64(hours))
      before = fields.chunk(hour / knot_spacing, forecasts)
      after = fields.chunk(hour / knot_spacing + 1, forecasts)
      for forecast, edit value in series.chunk(hour, forecasts) {
        field = blend(before[forecast], after[forecast], hour)
        value = typical * (uncertainty * field).exp()
      }
    }
  })

  values
}

// Returns every forecast's field at a place, for each knot in time.
fn fields_at(knots: [F32], knot_columns: Size, x: Size, y: Size) -> List<F32> {
  size = hour_knots * forecasts
  corner = y / knot_spacing * knot_columns + x / knot_spacing
  List.filled_by(size, i => {
    at = corner * size + i
    below = at + knot_columns * size
    blend(blend(knots[at], knots[at + size], x), blend(knots[below], knots[below + size], x), y)
  })
}

fn blend(before: F32, after: F32, position: Size) -> F32 {
  before + (after - before) * F32(position % knot_spacing) / F32(knot_spacing)
}

fn typical_air(towns: [Town], x: F64, y: F64, hour: F64) -> F64 {
  var air = 11.5 + 3.5 * (0.03 * x + 0.02 * y).sin() + 2.0 * (tau * hour / 24.0 + 0.01 * y).sin()
  for town in towns {
    (east, north) = (x - town.x - 0.4 * hour, y - town.y - 0.15 * hour)
    distance_squared = (east * east + north * north) / (town.radius * town.radius)
    if distance_squared < 20.0 { air += town.peak * (-0.5 * distance_squared).exp() }
  }

  air
}
