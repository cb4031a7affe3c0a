// Chooses which of a forecast's rounded values to correct, so that its means keep their sides.
//
// A correction for one mean can take another across, so this goes in rounds. Each corrects more
// values than the last, and the originals themselves are the last resort. So the time is
// proportional to the hours, whatever the values are.

import ./corrections { Correction }
import ./grid { Grid }
import ./means { MeanAlert, Side }

// The first rounds only nudge values whose errors push a mean the wrong way, by more than this
// share of a step. The largest errors come first, since they take the fewest corrections.
const least_errors: [F32; 9] = [0.46, 0.42, 0.36, 0.28, 0.16, 0.0, 0.0, 0.0, 0.0]

// The others give a wrong mean all of its original values, as one that's on its threshold may need.
const exact_rounds = 8

// A mean alert, and the sides that one forecast's original means are on.
pub data Goal { alert: MeanAlert, sides: List<Side> }

// Returns the corrected values, which are the rounded ones if none of their means changes side.
pub fn keep_sides(originals: [F32], rounded: [F32], goals: [Goal], grid: Grid) -> List<F32> {
  require originals.size == rounded.size

  var values = copy rounded
  for round in 0..least_errors.size + exact_rounds {
    var are_kept = true
    for goal in goals {
      sides = goal.alert.sides(values)
      if sides == goal.sides { continue }

      are_kept = false
      each_hour_to_move(goal, sides, (hour, direction) => {
        original = originals[hour]
        if round >= least_errors.size {
          values[hour] = original
        } else if direction * (original - values[hour]) > least_errors[round] * grid.step {
          values[hour] = Correction.toward(original, rounded[hour], grid).apply(rounded[hour], grid)
        }
      })
    }

    if are_kept { return values }
  }

  copy originals
}

// Calls visit with 1 for each hour of a mean that's too low, and -1 for each of one that's too
// high. It does each only once for an hour, however many means cover it.
inline fn each_hour_to_move(goal: Goal, sides: [Side], visit: fn(Size, F32)) {
  var raised: Size = 0, lowered: Size = 0
  for first, side in sides {
    end = first + goal.alert.hours
    if side < goal.sides[first] {
      for hour in max(first, raised)..end { visit(hour, 1.0) }
      raised = end
    } else if side > goal.sides[first] {
      for hour in max(first, lowered)..end { visit(hour, -1.0) }
      lowered = end
    }
  }
}
