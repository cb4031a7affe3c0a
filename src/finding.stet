// Finds a threshold or a mean alert among a file's, in about the same time however many it has.
//
// Among many, a hash table guesses its position, and a binary search finds the few that share a
// slot. Unlike a Map, that calls nothing, so a caller's loop can look an alert up just once.

import ./alerts { Threshold }
import ./means { MeanAlert }

// Up to this many are faster to go through one by one.
const most_scanned = 6

// Each slot has the position of an alert that belongs in it, or else 0. A guess is always checked.
pub type Guesses { slots: List<u32>, shift: Int where 0 <= it < 64 }

// There are 8 to 16 slots for each alert, so that few alerts share one.
fn Guesses.new(keys: [u64]) -> Guesses {
  slot_bits = u64(keys.size).bit_width() + 3
  var guesses = Guesses { slots: List.filled(1 << slot_bits, u32(0)), shift: 64 - slot_bits }
  for position, key in keys {
    if edit guesses.slots.get(guesses.slot_of(key)) is some(slot) { slot = u32.wrap(position) }
  }

  guesses
}

pub fn Guesses.of_thresholds(thresholds: [Threshold]) -> Guesses {
  Guesses.new(thresholds.map(known => key_of(known.value)))
}

pub fn Guesses.of_mean_alerts(mean_alerts: [MeanAlert]) -> Guesses {
  Guesses.new(mean_alerts.map(known => key_of(known.threshold, known.hours)))
}

inline fn key_of(threshold: F32, hours: Int = 0) -> u64 {
  (u64.wrap(hours) <<% 32) | threshold.bits()
}

// The multiplier is 2^64 over the golden ratio, which scatters evenly spaced keys well.
inline fn Guesses.slot_of(self, key: u64) -> Int {
  Int.wrap((key *% 0x9e37_79b9_7f4a_7c15) >> @shift)
}

inline fn Guesses.guess(self, key: u64) -> Size { @slots.get(@slot_of(key)) else 0 }

pub inline fn Guesses.find_threshold(self, thresholds: [Threshold], threshold: F32) -> Size? {
  proved require alerts.are_rising(thresholds)

  claim (result is none) == every known in thresholds { known.value != threshold }
  claim if result is some(at) { at < thresholds.size and thresholds[at].value == threshold }

  if thresholds.size <= most_scanned {
    return thresholds.find_where(known => known.value == threshold)
  }

  guess = @guess(key_of(threshold))
  if guess < thresholds.size and thresholds[guess].value == threshold { return guess }

  at = thresholds.partition_point(known => known.value < threshold)
  if at < thresholds.size and thresholds[at].value == threshold { at } else { none }
}

pub inline fn Guesses.find_mean_alert(self, mean_alerts: [MeanAlert], alert: MeanAlert) -> Size? {
  proved require means.are_rising(mean_alerts)

  claim (result is none) == not mean_alerts.has(alert)
  claim if result is some(at) { at < mean_alerts.size and mean_alerts[at] == alert }

  if mean_alerts.size <= most_scanned { return mean_alerts.find_where(known => known == alert) }

  guess = @guess(key_of(alert.threshold, alert.hours))
  if guess < mean_alerts.size and mean_alerts[guess] == alert { return guess }

  at = mean_alerts.partition_point(known => known.is_before(alert))
  if at < mean_alerts.size and mean_alerts[at] == alert { at } else { none }
}
