// Makes up whole runs of forecasts, and encodes them with each kind of block.

import random
import ../smog { MeanAlert, Shape }
import ../src/header { Header }
import ../src/means
import ../src/narrow/rows
import ../src/sampling
import ../src/writing
import ./numbers { drifting, finite, on_or_beside }

// Makes every block narrow that can be, where `encode` would only do so for a large ensemble.
pub fn encode_narrow(
  values: [F32],
  shape: Shape,
  error_limit: F32,
  thresholds: [F32],
  alerts: [MeanAlert] = [],
) -> List<u8> {
  header = Header.new(shape, error_limit, thresholds)
  model = sampling.Sample.new(header, values).learn().model
  writing.write(header, values, model, means.in_order(alerts, shape.hours))
}

// Runs a test once with each kind of block.
pub fn encode_each_way(
  values: [F32],
  shape: Shape,
  error_limit: F32,
  thresholds: [F32],
  alerts: [MeanAlert] = [],
) -> List<u8> {
  if shape.forecasts <= rows.lanes and each(false, true) {
    encode_narrow(values, shape, error_limit, thresholds, alerts)
  } else if alerts.is_empty() {
    smog.encode(values, shape, error_limit, thresholds)
  } else {
    smog.encode_with_means(values, shape, error_limit, thresholds, alerts)
  }
}

// What `encode_with_means` is given.
pub data Run {
  values: List<F32>,
  shape: Shape,
  error_limit: F32,
  thresholds: List<F32>,
  alerts: List<MeanAlert>,
}

// A run at one place, from each forecast's values by hour.
pub fn Run.of(
  series: [List<F32>],
  error_limit: F32,
  thresholds: [F32],
  alerts: [MeanAlert],
) -> Run {
  shape = Shape { places: 1, hours: series[0].size, forecasts: series.size }
  values = List.filled_by(shape.hours * series.size, i => series[i % series.size][i / series.size])
  Run { values, shape, error_limit, thresholds, alerts }
}

pub fn Run.encode(self) -> List<u8> {
  smog.encode_with_means(@values, @shape, @error_limit, @thresholds, @alerts)
}

pub fn Run.encode_each_way(self) -> List<u8> {
  encode_each_way(@values, @shape, @error_limit, @thresholds, @alerts)
}

pub fn Run.scaled(self, scale: F32) -> Run {
  Run {
    ..self,
    values: @values.map(value => value * scale),
    error_limit: @error_limit * scale,
    thresholds: @thresholds.map(threshold => threshold * scale),
    alerts: @alerts.map(alert => MeanAlert { ..alert, threshold: alert.threshold * scale }),
  }
}

// One forecast's value at a place, for each hour.
pub fn series_in(values: [F32], shape: Shape, place: Size, forecast: Size) -> List<F32> {
  List.filled_by(shape.hours, hour => values[shape.index(place, hour, forecast)])
}

// A drifting run whose shape and settings are drawn too.
// The alerts are at or beside the first forecasts' own values, so that their means cross them.
pub fn drawn_run(seed: Int) -> Run {
  var rng = random.new(seed)
  shape = Shape {
    places: 1 + rng.below(3),
    hours: 2 + rng.below(11),
    forecasts: [1, 2, 3, 5, 9, 70][rng.below(6)],
  }

  offset = F32(rng.below(3) * 20)
  values = drifting(shape, seed).map(value => value - offset)
  var alerts = List<MeanAlert>(), thresholds = List<F32>()
  for _ in 0..1 + rng.below(3) {
    threshold = series_in(values, shape, 0, 0)[rng.below(shape.hours)]
    alerts.push(MeanAlert { hours: rng.between(2, shape.hours), threshold })
    if rng.chance(0.5) { thresholds.push(threshold + F32(rng.between(-3, 3)) / 10.0) }
  }

  Run { values, shape, error_limit: F32(rng.float() * rng.float() * 9.0), thresholds, alerts }
}

pub fn run_of_any_numbers(cells: [[F32; 2]; 5], limit: F32, picks: [u8; 4]) -> Run {
  values = cells.flat_map(cell => cell.map(finite))
  near = picks.map(pick => on_or_beside(values, pick))
  Run {
    values,
    shape: Shape { places: 1, hours: 5, forecasts: 2 },
    error_limit: finite(limit).abs(),
    thresholds: near[..2],
    alerts: [
      MeanAlert { hours: 2, threshold: near[2] },
      MeanAlert { hours: 2 + picks[0] % 4, threshold: near[3] / 2.0 },
    ],
  }
}
