// Chooses which of a forecast's rounded values to correct, so that its means keep their sides.
//
// A correction for one mean can take another across, so this goes in rounds. Each corrects more
// values than the last, and the originals themselves are the last resort. So the time is
// proportional to the hours, whatever the values are.

import ./alerts { is_no_further }
import ./budget { Budget, OverBudget }
import ./corrections { Correction }
import ./grid { Grid }
import ./means { MeanAlert, Side }

// The first rounds only nudge values whose errors push a mean the wrong way, by more than this
// share of a step. The largest errors come first, since they take the fewest corrections.
const least_errors: [F32; 9] = [0.46, 0.42, 0.36, 0.28, 0.16, 0.0, 0.0, 0.0, 0.0]

// The others give a wrong mean all of its original values, as one that's on its threshold may need.
const exact_rounds = 8

// A mean alert, and the sides that one forecast's original means are on.
pub data Goal { alert: MeanAlert, sides: List<Side> }

pub spec fn are_met(goals: [Goal], series: [F32]) -> Bool {
  every goal in goals { goal.alert.are_sides(goal.sides, series) }
}

pub spec fn are_finite(series: [F32]) -> Bool {
  every value in series { value.is_finite() }
}

pub spec fn are_between(series: [F32], rounded: [F32], originals: [F32]) -> Bool {
  series.size == rounded.size == originals.size
    and every hour, value in series { is_no_further(value, rounded[hour], originals[hour]) }
}

// Returns the corrected values, or none if no mean of the rounded ones changes side.
pub fn keep_sides(
  originals: [F32],
  rounded: [F32],
  goals: [Goal],
  grid: Grid,
  edit budget: Budget,
) -> List<F32>? fails OverBudget {
  require originals.size == rounded.size
  proved require are_finite(originals), are_finite(rounded), are_met(goals, originals)

  claim if succeeds { (result is none) == are_met(goals, rounded) }
  claim if succeeds and result is some(corrected) {
    are_met(goals, corrected) and are_between(corrected, rounded, originals)
  }

  var values = copy rounded
  for round in 0..least_errors.size + exact_rounds {
    invariant are_between(values, rounded, originals)

    var are_kept = true
    for index, goal in goals {
      invariant if are_kept { are_met(goals[..index], values) }
      invariant if round == 0 and are_kept {
        identical(values, rounded)
      } else {
        not are_met(goals, rounded)
      }

      sides = paid_sides(goal.alert, values, edit budget)
      if sides == goal.sides { continue }

      are_kept = false
      budget.pay(:moving, values.size)
      if round >= least_errors.size {
        each_hour_to_move(goal, sides, (hour, _) => { values[hour] = originals[hour] })
        continue
      }

      // Arithmetic on tiny numbers is very slow, and a second nudge would be the same as the first.
      least_error = least_errors[round] * grid.step
      each_hour_to_move(goal, sides, (hour, is_too_low) => {
        (original, value) = (originals[hour], rounded[hour])
        if values[hour] != value { return }

        error = if is_too_low { original - value } else { value - original }
        if error > least_error {
          values[hour] = Correction.toward(original, value, grid).apply(value, grid)
        }
      })
    }

    if are_kept {
      return if round == 0 { none } else { values }
    }
  }

  copy originals
}

// Returns the sides of a series' means, and pays for each way of finding them that it needs.
pub simd fn paid_sides(alert: MeanAlert, series: [F32], edit budget: Budget) -> List<Side>
    fails OverBudget {
  require 1 <= alert.hours <= series.size

  claim if succeeds { alert.are_sides(result, series) }

  budget.pay(:rough_sides, series.size)
  alert.find_sides(series, () => budget.pay(:exact_sides, series.size))
}

// Calls visit with true for each hour of a mean that's too low, and false for each of one that's
// too high. It does each only once for an hour, however many means cover it.
inline fn each_hour_to_move(goal: Goal, sides: [Side], visit: fn(Size, Bool)) {
  var raised: Size = 0, lowered: Size = 0
  for first, side in sides {
    end = first + goal.alert.hours
    if side < goal.sides[first] {
      for hour in max(first, raised)..end { visit(hour, true) }
      raised = end
    } else if side > goal.sides[first] {
      for hour in max(first, lowered)..end { visit(hour, false) }
      lowered = end
    }
  }
}
