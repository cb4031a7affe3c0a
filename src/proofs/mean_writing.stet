// What's promised of one forecast at one place, and why the goals are enough for that.

part of mean_writing

// Whether every mean of a series is on the side that the original's is.
spec fn keeps_sides(series: [F32], originals: [F32], mean_alerts: [MeanAlert]) -> Bool {
  opaque
  every alert in mean_alerts { has_same_sides(alert, series, originals) }
}

spec fn has_same_sides(alert: MeanAlert, series: [F32], originals: [F32]) -> Bool {
  every first in 0..originals.size - alert.hours + 1 {
    alert.side(series, first) == alert.side(originals, first)
  }
}

// Whether each value is on its original's hourly sides, and no further from it than its level is.
spec fn are_own_values(series: [F32], originals: [F32], header: Header) -> Bool {
  are_own_so_far(series, originals, header.grid, header.thresholds)
}

spec fn are_own_so_far(
  series: [F32],
  originals: [F32],
  grid: Grid,
  thresholds: [Threshold],
) -> Bool {
  series.size == originals.size and every hour, value in series {
    value.is_finite() and is_own_value(value, originals[hour], grid, thresholds)
  }
}

spec fn is_counted(tallies: [Tally], before: [Tally], alert: MeanAlert, originals: [F32]) -> Bool {
  tallies.size == before.size and every first, tally in tallies {
    tally.above == before[first].above + Int(alert.side(originals, first) > 0)
  }
}

spec fn is_out_of_reach(threshold: F32, originals: [F32], rounded: [F32]) -> Bool {
  originals.size == rounded.size and every hour, original in originals {
    not (original >= threshold) and not (rounded[hour] >= threshold)
  }
}

// Whether the originals meet the goals, and there's one for each alert that's in reach.
spec fn are_goals(
  goals: [Goal],
  mean_alerts: [MeanAlert],
  originals: [F32],
  rounded: [F32],
) -> Bool {
  are_met(goals, originals)
    and (every goal in goals {
      any alert in mean_alerts { identical(goal.alert, alert) }
    })
    and every alert in mean_alerts {
      is_out_of_reach(alert.threshold, originals, rounded)
        or any goal in goals { identical(goal.alert, alert) }
    }
}

proof fn low_means_are_kept(alert: MeanAlert, series: [F32], rounded: [F32], originals: [F32]) {
  require alert.suits(originals.size), are_finite(originals), are_finite(rounded)
  require are_between(series, rounded, originals),
    is_out_of_reach(alert.threshold, originals, rounded)

  claim every first in 0..originals.size - alert.hours + 1 {
    alert.side(series, first) == -1 and alert.side(originals, first) == -1
  } by {
    alert.low_values_have_low_mean(series, first)
  }
}

proof fn goals_keep_sides(
  goals: [Goal],
  mean_alerts: [MeanAlert],
  series: [F32],
  rounded: [F32],
  originals: [F32],
) {
  require are_goals(goals, mean_alerts, originals, rounded), are_between(series, rounded, originals)
  require are_finite(originals), are_finite(rounded)
  require every alert in mean_alerts { alert.suits(originals.size) }

  claim are_met(goals, series) == keeps_sides(series, originals, mean_alerts)

  if are_met(goals, series) {
    prove every alert in mean_alerts { has_same_sides(alert, series, originals) } by {
      if is_out_of_reach(alert.threshold, originals, rounded) {
        low_means_are_kept(alert, series, rounded, originals)
      }
    }
  }
}

proof fn rounding_starts_values(series: [F32], originals: [F32], grid: Grid) {
  require are_finite(originals), series.size == originals.size
  require every hour, value in series { identical(value, grid.value(grid.level(originals[hour]))) }

  claim are_own_so_far(series, originals, grid, [])

  prove every hour, value in series { value.is_finite() } by {
    grid.rounds_to_a_number(originals[hour], originals[hour])
  }
}

proof fn next_threshold(
  series: [F32],
  before: [F32],
  originals: [F32],
  grid: Grid,
  thresholds: [Threshold],
  index: Int,
) {
  require 0 <= index < thresholds.size, are_finite(originals), series.size == originals.size
  require are_own_so_far(before, originals, grid, thresholds[..index])
  require every hour, value in series {
    thresholds[index].moves_to(thresholds[index].side_of(originals[hour]), before[hour], value)
  }

  claim are_own_so_far(series, originals, grid, thresholds[..index + 1])
}
