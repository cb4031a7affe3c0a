// Checks that each of a hundred drawn files, and some forged ones, takes at most twenty times as
// long to copy as a plain one, under one cap.

import random
import smog { Archive, MeanAlert, Shape }
import ./support/copy_timing { alternating, is_quick }
import ./support/costly { Forgery, most_crossed }
import ./support/drawing { any_size }

const short_run = 1_000_000

// Values around 20, whose means are often on it or very near.
type Pattern = steady | alternating | whole_numbers | noisy | cancelling

fn Pattern.value(self, hour: Size, edit rng: random.Rng) -> F32 {
  match self {
    :steady => 20.0
    :alternating => if hour == 0 or hour % 2 == 1 { 19.0 } else { 21.0 }
    :whole_numbers => F32(rng.between(18, 22))
    :noisy => F32(20.0 + 10.0 * rng.normal())
    :cancelling => [F32(1e12), 60.0, -1e12][hour % 3]
  }
}

// Draws a file with as many values as the cap lets in, and up to eight alerts for each of them.
fn drawn_file_is_quick(seed: Int, plain: Archive) -> Bool {
  var rng = random.new(seed)
  width = [1, 255, any_size(edit rng, 255), any_size(edit rng, 255)][rng.below(4)]
  hours = min([any_size(edit rng, 10_000) + 1, 10_000][rng.below(2)], short_run / width)
  shape = Shape { places: short_run / (hours * width), hours, forecasts: width }
  pattern = Pattern.all[rng.below(Pattern.all.size)]
  unit = F32(1).ldexp([0, -124, -132][rng.below(3)])
  values = List.filled_by(
    shape.places * hours * width,
    index => unit * pattern.value(index / width % hours, edit rng),
  )

  alerts = List.filled_by(any_size(edit rng, 9) - 1, nth => MeanAlert {
    hours: min(2 + 2 * nth, hours),
    threshold: 20.0 * unit,
  })

  threshold_count = (8 - alerts.size) * width / [1, 2, 4, 1_000][rng.below(4)]
  thresholds = List.filled_by(threshold_count, nth => F32(1_000 + nth) * unit)
  limit = [0.0, 0.5 * unit][rng.below(2)]
  archive = smog.open(smog.encode_with_means(values, shape, limit, thresholds, alerts), short_run)
  name = "{shape}, {pattern} times {unit}, {alerts.size} + {threshold_count} alerts"
  is_quick(name, archive, F32(1 + any_size(edit rng, 20)) * unit, plain)
}

// Narrow places with few forecasts, and all of the thresholds that they can cross. These are slow
// to decode, which a copy has to do even if it keeps its values.
fn crossings_are_quick(width: Size, plain: Archive) -> Bool {
  shape = Shape { places: short_run / (10_000 * width), hours: 10_000, forecasts: width }
  file = Forgery { is_narrow: true, shape, thresholds: most_crossed }.file()
  is_quick("crossings of {shape}", smog.open(file, short_run), 10.0, plain)
}

fn main() -> u8 {
  plain = alternating(short_run, [])
  var failures = 0
  for seed in 0..100 { failures += Int(not drawn_file_is_quick(seed, plain)) }
  for width in [1, 2, 4, 10, 20] { failures += Int(not crossings_are_quick(width, plain)) }
  u8(failures > 0)
}
