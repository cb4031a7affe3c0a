// Writes the part that ends a file with mean alerts:
//
//   varint           how many mean alerts there are
//   for each alert   its length as a varint and its threshold as 4 bytes, in rising order
//   for each alert   an alert table for the hours that have a mean, which counts none as on it
//   for each place   its corrections, after a varint size. corrections.stet describes them

part proofs/mean_writing

import cursor
import leb128
import ./alert_table
import ./alerts { Tally, Threshold }
import ./budget { Budget, OverBudget }
import ./corrections
import ./general_blocks { is_own_value }
import ./grid { Grid }
import ./header { Header, Shape }
import ./mean_keeping { Goal, are_between, are_finite, are_met }
import ./means { MeanAlert, Side }
import ./writing { find_not_finite }

const most_stretches = 512

// Places that follow each other. It has each alert's rows for them, and their corrections.
type Stretch { rows: List<List<u8>>, corrections: List<u8> = [] }

// The alerts have to be as `means.in_order` returns them, and the values have to be finite.
pub fn write(
  header: Header,
  mean_alerts: [MeanAlert],
  values: [F32],
  budget: Budget,
  edit file: List<u8>,
) fails OverBudget {
  proved require every alert in mean_alerts { alert.suits(header.shape.hours) }

  leb128.put(edit file, u64(mean_alerts.size))
  for alert in mean_alerts {
    leb128.put(edit file, u64(alert.hours))
    file.put_le32(alert.threshold.bits())
  }

  Shape { places, hours, forecasts } = header.shape
  parts = values.chunks(places.ceil_div(most_stretches) * hours * forecasts).list()
  stretches = budget.share_among(
    parts,
    (own, edit share) => Stretch.new(header, mean_alerts, own, edit share),
  )
  for index in 0..mean_alerts.size {
    for stretch in stretches { file.extend(stretch.rows[index]) }
  }

  for stretch in stretches { file.extend(stretch.corrections) }
}

fn Stretch.new(
  header: Header,
  mean_alerts: [MeanAlert],
  values: [F32],
  edit budget: Budget,
) -> Stretch fails OverBudget {
  proved require every alert in mean_alerts { alert.suits(header.shape.hours) }

  var stretch = Stretch { rows: List.filled(mean_alerts.size, List<u8>()) }
  for place in values.chunks(header.shape.hours * header.shape.forecasts) {
    stretch.add_place(header, mean_alerts, place, edit budget)
  }

  stretch
}

fn Stretch.add_place(
  edit self,
  header: Header,
  mean_alerts: [MeanAlert],
  values: [F32],
  edit budget: Budget,
) fails OverBudget {
  proved require every alert in mean_alerts { alert.suits(header.shape.hours) }

  if find_not_finite(values) is not none { panic("the blocks refuse a value that isn't finite") }

  var bytes = List<u8>()
  for index, series in count_and_correct(header, mean_alerts, values, edit budget, edit bytes) {
    alert_table.write_short(series, edit @rows[index])
  }

  cursor.put_length_prefixed(edit @corrections, bytes)
}

// Returns a place's tallies for each alert, and appends its corrections.
simd fn count_and_correct(
  header: Header,
  mean_alerts: [MeanAlert],
  values: [F32],
  edit budget: Budget,
  edit out: List<u8>,
) -> List<List<Tally>> fails OverBudget {
  require values.size == header.shape.hours * header.shape.forecasts
  proved require are_finite(values), every alert in mean_alerts { alert.suits(header.shape.hours) }

  claim if succeeds {
    are_tallies(result, mean_alerts, values, header.shape, header.shape.forecasts)
  }

  Shape { hours, forecasts, .. } = header.shape
  var tallies =
    mean_alerts.map(alert => List.filled(alert.means_in(hours), Tally { above: 0, on: 0 }))
  var originals = List.filled(hours, F32(0))
  for forecast in 0..forecasts {
    invariant originals.size == hours
      and are_tallies(tallies, mean_alerts, values, header.shape, forecast)

    budget.pay(:rounding, hours, comparisons: mean_alerts.size + header.thresholds.size)
    means.find_series(values, forecasts, forecast, edit originals)
    rounded = as_decoded(header, originals)
    corrected =
      add_forecast(header, mean_alerts, originals, rounded, edit tallies, edit budget) else continue
    budget.pay(:correcting, change_count(rounded, corrected))
    corrections.write(u8(forecast), originals, rounded, corrected, header.grid, edit out)
  }

  tallies
}

inline fn change_count(rounded: [F32], corrected: [F32]) -> Size {
  require rounded.size == corrected.size

  var count = 0
  for hour, value in corrected { count += Int(value != rounded[hour]) }
  count
}

// Whether each alert has, for each of a place's means, how many of the first forecasts are above
// it.
spec fn are_tallies(
  tallies: [List<Tally>],
  mean_alerts: [MeanAlert],
  values: [F32],
  shape: Shape,
  forecasts: Int,
) -> Bool {
  tallies.size == mean_alerts.size and every index, alert in mean_alerts {
    tallies[index].size == shape.hours - alert.hours + 1 and every first, tally in tallies[index] {
      tally.above == range_list(0, forecasts).count(
        forecast => alert.side(
          means.series_of(values, shape.hours, shape.forecasts, forecast),
          first,
        ) > 0
      )
    }
  }
}

// Adds a forecast to the tallies. It returns its corrected values, or none if it needs none.
inline fn add_forecast(
  header: Header,
  mean_alerts: [MeanAlert],
  originals: [F32],
  rounded: [F32],
  edit tallies: [List<Tally>],
  edit budget: Budget,
) -> List<F32>? fails OverBudget {
  require rounded.size == originals.size, tallies.size == mean_alerts.size
  proved require are_finite(originals), are_own_values(rounded, originals, header)
  proved require every index, alert in mean_alerts {
    alert.suits(originals.size) and tallies[index].size == originals.size - alert.hours + 1
  }

  claim if succeeds {
    every index, alert in mean_alerts {
      is_counted(tallies[index], (old tallies)[index], alert, originals)
    }
  }

  // The forecast keeps all of its promises, and is only corrected if a mean would change side.
  claim if succeeds {
    (result is none) == keeps_sides(rounded, originals, mean_alerts)
  }

  claim if succeeds and result is some(corrected) {
    keeps_sides(corrected, originals, mean_alerts) and are_own_values(corrected, originals, header)
  }

  var goals = List<Goal>()
  for index, alert in mean_alerts {
    invariant every at, own in mean_alerts {
      if at < index {
        is_counted(tallies[at], (old tallies)[at], own, originals)
      } else {
        tallies[at] == (old tallies)[at]
      }
    }

    invariant are_goals(goals, mean_alerts[..index], originals, rounded)

    // Corrected values are between these, so they can't reach the threshold either.
    if are_below(originals, rounded, alert.threshold) {
      proof low_means_are_kept(alert, originals, rounded, originals)
      continue
    }

    sides = mean_keeping.paid_sides(alert, originals, edit budget)
    add_sides(sides, edit tallies[index])
    goals.push(Goal { alert, sides })
  }

  proof goals_keep_sides(goals, mean_alerts, rounded, rounded, originals)
  if goals.is_empty() { return none }

  corrected =
    mean_keeping.keep_sides(originals, rounded, goals, header.grid, edit budget) else return none

  // Meeting the goals is enough, since the other alerts are out of reach.
  proof goals_keep_sides(goals, mean_alerts, corrected, rounded, originals)
  corrected
}

inline fn add_sides(sides: [Side], edit tallies: [Tally]) {
  require sides.size == tallies.size

  claim every nth, tally in tallies {
    tally.above == (old tallies)[nth].above + Int(sides[nth] > 0)
  }

  for nth, edit tally in tallies { tally.above += u8(sides[nth] > 0) }
}

inline fn are_below(originals: [F32], rounded: [F32], threshold: F32) -> Bool {
  require originals.size == rounded.size

  claim if result { is_out_of_reach(threshold, originals, rounded) }

  var reached: u32 = 0
  for hour, original in originals {
    reached |= u32(original >= threshold) | u32(rounded[hour] >= threshold)
  }

  reached == 0
}

// Returns the values that either kind of block gives for some originals.
simd fn as_decoded(header: Header, originals: [F32]) -> List<F32> {
  proved require are_finite(originals)

  claim are_own_values(result, originals, header)

  grid = header.grid
  var values = originals.map(original => grid.value(grid.level(original)))
  proof rounding_starts_values(values, originals, grid)
  for index, threshold in header.thresholds {
    spec before = values
    for i, original in originals { values[i] = threshold.keep_side_of(original, values[i]) }
    proof next_threshold(values, before, originals, grid, header.thresholds, index)
  }

  values
}
