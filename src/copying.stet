// Rounds a file's values again, more coarsely, for a lighter copy.
//
// Its values are on their originals' sides of every alert, so encoding them keeps those sides. But
// they're already out by up to the file's limit, and only the rest of a new limit can be spent.

import parallel
import system
import ./budget { Budget, Load }
import ./exact { Sum, units }
import ./header { Header }
import ./reading { Contents }
import ./sampling
import ./unreadable { Unreadable }
import ./writing

// Why a copy can't have an error limit.
pub type BadCopyLimit = too_small(F32) | not_finite  // The number is the archive's own limit.

BadCopyLimit is Shown {
  fn text(self) -> Text {
    match self {
      :too_small(least) => "a copy's error limit can't be smaller than its archive's, of {least}"
      :not_finite => "a copy's error limit has to be finite"
    }
  }
}

// Returns a copy's bytes, given a file's decoded values and the limit that it was opened with.
pub fn write(source: Contents, values: [F32], error_limit: F32, max_values: Size) -> List<u8> {
  require error_limit.is_finite(), error_limit >= source.error_limit

  // Rounding again never gives a larger file than keeping the values would.
  claim if source.file_with_limit(error_limit) returns kept {
    error_limit == source.error_limit or result.size <= kept.size
  }

  spare = spare_limit(error_limit, source.error_limit)
  load = Load {
    shape: source.header.shape,
    thresholds: source.header.thresholds.size,
    mean_alerts: source.means.alerts.size,
    max_values,
  }

  if load.fits_in_memory()
      and load.pay_in_advance() is some(budget)
      and rounded_again(source, values, spare, budget) is some(coarser) {
    coarser.file_with_limit(error_limit)
  } else {
    source.file_with_limit(error_limit)
  }
}

// Returns the difference between two limits, rounded down.
fn spare_limit(limit: F32, spent: F32) -> F32 {
  require limit.is_finite(), 0.0 <= spent <= limit

  // An error of `spent` and then one of `result` can't add up to more than the limit.
  claim 0.0 <= result <= limit and units(spent) + units(result) <= units(limit)

  var spare = limit - spent
  while add_up_to_more(spare, spent, limit) { spare = spare.nextafter(0.0) }
  spare
}

fn add_up_to_more(first: F32, second: F32, limit: F32) -> Bool {
  claim result == (units(first) + units(second) > units(limit))

  var excess = Sum.new()
  excess.add(first, 1, proof_only(0))
  excess.add(second, 1, proof_only(1))
  excess.add(limit, -1, proof_only(2))
  excess.sign() > 0
}

// Encodes a file's values with a limit. It returns none if the copy should keep them as they are.
fn rounded_again(source: Contents, values: [F32], limit: F32, budget: Budget) -> Contents? {
  claim if result is some(coarser) { coarser.file_size() <= source.bare_size() }
  claim if result is some(coarser) {
    every place in 0..source.header.shape.places { are_same_counts(coarser, source, place) }
  }

  thresholds = source.header.thresholds.map(threshold => threshold.value)
  header = Header.new(source.header.shape, limit, thresholds) catch _ {
    panic("the limit and a file's own settings are valid")
  }

  if header.grid.step <= source.header.grid.step { return none }

  model = sampling.choose_narrow_model(header, values)

  // The budget can run out, or a forged file can have a value that isn't finite.
  file = writing.write_within(header, values, model, source.means.alerts, budget) catch _ {
    return none
  }

  coarser = Contents.read(file, system.no_limit) catch _ { panic("an encoded file opens") }

  // Where means are close to their thresholds, their corrections can outweigh what's saved. The new
  // limit replaces any that the source has in front, so that doesn't count.
  if coarser.file_size() > source.bare_size() { return none }

  // A forged file's values can contradict its counts, and some of its counts can be unreadable.
  check_counts(coarser, source) catch _ { return none }
  coarser
}

// Whether two files' tables have the same counts at a place, for every alert and hour.
spec fn are_same_counts(first: Contents, second: Contents, place: Int) -> Bool {
  every hour in 0..second.header.shape.hours {
    (every index in 0..second.header.thresholds.size {
      first.counts(place, hour, index).above == second.counts(place, hour, index).above
    })
      and every index, alert in second.means.alerts {
        if hour + 1 >= alert.hours {
          first.stored_mean_alert_count(place, hour, index)
            == second.stored_mean_alert_count(place, hour, index)
        }
      }
  }
}

// Fails unless two files with the same shape and alerts have the same counts.
fn check_counts(first: Contents, second: Contents) fails Unreadable {
  require first.header.shape == second.header.shape
  require first.header.thresholds == second.header.thresholds,
    first.means.alerts == second.means.alerts

  claim if succeeds {
    every place in 0..second.header.shape.places { are_same_counts(first, second, place) }
  }

  parallel.each_index(first.header.shape.places, place => {
    if not have_same_counts(first, second, place) { fail Unreadable.malformed }
  })
}

fn have_same_counts(first: Contents, second: Contents, place: Size) -> Bool fails Unreadable {
  proved require first.header.shape == second.header.shape,
    first.means.alerts == second.means.alerts

  claim if succeeds and result { are_same_counts(first, second, place) }

  last = second.header.shape.hours - 1
  for index in 0..second.header.thresholds.size {
    if first.is_never_reached(place, index) and second.is_never_reached(place, index) { continue }
    if first.alert_counts(place, index, 0, last) != second.alert_counts(place, index, 0, last) {
      return false
    }
  }

  for index in 0..second.means.alerts.size {
    if first.mean_alert_counts(place, index, 0, last)
        != second.mean_alert_counts(place, index, 0, last) {
      return false
    }
  }

  true
}
