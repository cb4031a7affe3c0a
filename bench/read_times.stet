// Checks that reading what a file's counts already say is cheap.

import smog { Archive, UnknownThreshold }
import ./country
import ./timing

const usual_thresholds: List<F32> = [9.0, 35.4, 55.4, 125.4]

fn whole_numbers(count: Size) -> List<F32> { List.filled_by(count, nth => F32(nth)) }

fn sum_of_counts(archive: Archive, places: Size) -> Int {
  var total = 0
  thresholds = archive.thresholds()
  for place in 0..places {
    for hour in 0..archive.shape().hours {
      for threshold in thresholds { total += archive.alert_count(place, hour, threshold) }
    }
  }

  total
}

// Returns the time for about ten million counts.
fn seconds_for_counts(archive: Archive) -> F64 {
  places = 200_000 / archive.thresholds().size
  timing.seconds_of(() => {
    if sum_of_counts(archive, places) == 0 { panic("some forecasts have alerts") }
  })
}

fn many_thresholds_are_quick(values: [F32]) -> Bool {
  shape = country.shape(400, 250)
  few = smog.open(smog.encode(values, shape, 0.5, usual_thresholds))
  many = smog.open(smog.encode(values, shape, 0.5, whole_numbers(200)))
  if sum_of_counts(many, shape.places) != 4_125_668_984 { panic("the counts are the true ones") }
  for threshold in [F32(0.5), 200.0, F32.nan()] {
    _ = many.alert_count(0, 0, threshold) catch UnknownThreshold(_) { continue }
    panic("the file has no counts for other thresholds")
  }

  row = country.shape(400, 1)
  most = smog.open(smog.encode(country.make_up(400, 1), row, 0.5, whole_numbers(1_000)))

  // Going through the thresholds one by one took 22 times as long, and then 4 times that.
  timing.is_within("200 thresholds", 5.5, () => seconds_for_counts(many) / seconds_for_counts(few))
    & timing.is_within("1,000", 2.0, () => seconds_for_counts(most) / seconds_for_counts(many))
}

fn main() -> u8 {
  values = country.make_up(400, 250)
  u8(not many_thresholds_are_quick(values))
}
