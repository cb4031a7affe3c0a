// Checks that reading what a file's counts already say is cheap.

import random
import smog { Archive, MeanAlert, Shape, UnknownThreshold }
import ../demo/country
import ../checks/support/timing

fn whole_numbers(count: Size) -> List<F32> { List.filled_by(count, nth => F32(nth)) }

fn sum_of_counts(archive: Archive, places: Size) -> Int {
  var total = 0
  thresholds = archive.thresholds()
  for place in 0..places {
    for hour in 0..archive.shape().hours {
      for threshold in thresholds { total += archive.alert_count(place, hour, threshold) }
    }
  }

  total
}

// Returns the time for about ten million counts.
fn seconds_for_counts(archive: Archive) -> F64 {
  places = 200_000 / archive.thresholds().size
  timing.seconds_of(() => {
    if sum_of_counts(archive, places) == 0 { panic("some forecasts have alerts") }
  })
}

fn many_thresholds_are_quick(values: [F32]) -> Bool {
  shape = country.shape(400, 250)
  few = smog.open(smog.encode(values, shape, 0.5, country.thresholds))
  many = smog.open(smog.encode(values, shape, 0.5, whole_numbers(200)))
  if sum_of_counts(many, shape.places) != 4_125_668_984 { panic("the counts are the true ones") }
  for threshold in [F32(0.5), 200.0, F32.nan()] {
    _ = many.alert_count(0, 0, threshold) catch UnknownThreshold(_) { continue }
    panic("the file has no counts for other thresholds")
  }

  row = country.shape(400, 1)
  most = smog.open(smog.encode(country.make_up(400, 1), row, 0.5, whole_numbers(1_000)))

  timing.is_within("200 thresholds", 5.5, () => seconds_for_counts(many) / seconds_for_counts(few))
    & timing.is_within("1,000", 2.0, () => seconds_for_counts(most) / seconds_for_counts(many))
}

// Decoding usually has four cores, so the spans are compared with a quarter of its time.
fn spans_of_an_hour_are_quick(values: [F32]) -> Bool {
  archive = smog.open(smog.encode(values, country.shape(400, 250), 0.05, country.thresholds))
  timing.is_within("spans of an hour", 0.1, () => {
    timing.seconds_of(() => {
      var total = 0
      for place in 0..400 * 250 { total += archive.alert_count_in_span(place, 30, 30, 9.0) }
      if total != 4_100_257 { panic("the spans' counts are the true ones") }
    }) / (timing.seconds_of(() => { _ = archive.decode() }) / 4.0)
  })
}

// The calls that can be answered from the counts.
type Call = count | probability | span | episodes | mean_count | mean_probability | mean_span

// Asks about an hourly threshold, or about a mean alert that has it.
inline fn Call.ask(self, archive: Archive, hour: Size, alert: MeanAlert) -> F64 {
  match self {
    :count => F64(archive.alert_count(0, hour, alert.threshold))
    :probability => archive.alert_probability(0, hour, alert.threshold)
    :span => archive.alert_probability_in_span(0, hour, hour, alert.threshold)
    :episodes => F64(archive.episodes(0, 0, alert.threshold).size)
    :mean_count => F64(archive.mean_alert_count(0, hour, alert))
    :mean_probability => archive.mean_alert_probability(0, hour, alert)
    :mean_span => archive.mean_alert_probability_in_span(0, hour, hour, alert)
  }
}

// Every forecast is above every alert, so no call has to decode anything.
fn all_above(hours: Size, alerts: [MeanAlert]) -> Archive {
  shape = Shape { places: 1, hours, forecasts: 2 }
  thresholds = alerts.map(alert => alert.threshold)
  smog.open(
    smog.encode_with_means(List.filled(2 * hours, F32(1e30)), shape, 0.0, thresholds, alerts)
  )
}

// Returns the time that a call takes, when the alerts are asked about in no order.
fn Call.seconds(self, alerts: [MeanAlert]) -> F64 {
  archive = all_above(4, alerts)
  var rng = random.new(1)
  asked = List.filled_by(10_000, _ => alerts[rng.below(alerts.size)])
  timing.seconds_of(() => {
    for _ in 0..30 {
      for alert in asked {
        if @ask(archive, 3, alert) == 0.0 { panic("every forecast has an alert") }
      }
    }
  })
}

// The thresholds are evenly spaced, or next to each other, or of any size.
fn drawn_alerts(count: Size, edit rng: random.Rng) -> List<MeanAlert> {
  spacing = rng.below(3)
  List.filled_by(count, nth => MeanAlert {
    hours: 2 + rng.below(3),
    threshold: match spacing {
      0 => F32(nth - count / 2)
      1 => F32.from_bits(F32(35.4).bits() + u32(nth))
      else => F32(rng.normal()).ldexp(rng.between(-140, 90))
    },
  })
}

fn any_alerts_are_quick(seed: Int) -> Bool {
  var rng = random.new(seed)
  few = drawn_alerts(4, edit rng)
  many = drawn_alerts(rng.between(5, 2_000), edit rng)
  Call.all.count(call => {
    not timing.is_within("{call} with {many.size} alerts", 4.0, () => {
      call.seconds(many) / call.seconds(few)
    })
  }) == 0
}

fn main() -> u8 {
  values = country.make_up(400, 250)
  var failures = Int(not many_thresholds_are_quick(values))
  failures += Int(not spans_of_an_hour_are_quick(values))
  for seed in 0..12 { failures += Int(not any_alerts_are_quick(seed)) }
  u8(failures > 0)
}
