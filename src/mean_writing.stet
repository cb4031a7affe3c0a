// Writes the part that ends a file with mean alerts:
//
//   varint           how many mean alerts there are
//   for each alert   its length as a varint and its threshold as 4 bytes, in rising order
//   for each alert   an alert table for the hours that have a mean, which counts none as on it
//   for each place   its corrections, after a varint size. corrections.stet describes them

import cursor
import leb128
import parallel
import ./alert_table
import ./alerts { Tally }
import ./corrections
import ./header { Header, Shape }
import ./mean_keeping { Goal }
import ./means { MeanAlert }

const most_stretches = 512

// Places that follow each other. It has each alert's rows for them, and their corrections.
type Stretch { rows: List<List<u8>>, corrections: List<u8> = [] }

// The alerts have to be as `means.in_order` returns them, and the values have to be finite.
pub fn write(header: Header, mean_alerts: [MeanAlert], values: [F32], edit file: List<u8>) {
  leb128.put(edit file, u64(mean_alerts.size))
  for alert in mean_alerts {
    leb128.put(edit file, u64(alert.hours))
    file.put_le32(alert.threshold.bits())
  }

  Shape { places, hours, forecasts } = header.shape
  stretch_size = places.ceil_div(most_stretches) * hours * forecasts
  stretches = parallel.map(values.chunks(stretch_size).list(), own => {
    var stretch = Stretch { rows: List.filled(mean_alerts.size, List<u8>()) }
    for place in own.chunks(hours * forecasts) { stretch.add_place(header, mean_alerts, place) }
    stretch
  })

  for index in 0..mean_alerts.size {
    for stretch in stretches { file.extend(stretch.rows[index]) }
  }

  for stretch in stretches { file.extend(stretch.corrections) }
}

simd fn Stretch.add_place(edit self, header: Header, mean_alerts: [MeanAlert], values: [F32]) {
  Shape { hours, forecasts, .. } = header.shape
  var tallies =
    mean_alerts.map(alert => List.filled(alert.mean_count(hours), Tally { above: 0, on: 0 }))
  var bytes = List<u8>(), originals = List.filled(hours, F32(0))
  for forecast in 0..forecasts {
    means.find_series(values, forecasts, forecast, edit originals)
    rounded = as_decoded(header, originals)
    var goals = List<Goal>()
    for index, alert in mean_alerts {
      // Corrected values are between these, so they can't reach the threshold either.
      if are_below(originals, rounded, alert.threshold) { continue }

      sides = alert.sides(originals)
      for nth, edit tally in tallies[index] { tally.above += u8(sides[nth] > 0) }
      goals.push(Goal { alert, sides })
    }

    if goals.is_empty() { continue }

    corrected = mean_keeping.keep_sides(originals, rounded, goals, header.grid)
    if corrected != rounded {
      corrections.write(u8(forecast), originals, rounded, corrected, header.grid, edit bytes)
    }
  }

  cursor.put_length_prefixed(edit @corrections, bytes)

  for index, series in tallies { alert_table.write_short(series, edit @rows[index]) }
}

inline fn are_below(originals: [F32], rounded: [F32], threshold: F32) -> Bool {
  require originals.size == rounded.size

  var reached: u32 = 0
  for hour, original in originals {
    reached |= u32(original >= threshold) | u32(rounded[hour] >= threshold)
  }

  reached == 0
}

// Returns the values that either kind of block gives for some originals.
simd fn as_decoded(header: Header, originals: [F32]) -> List<F32> {
  grid = header.grid
  var values = originals.map(original => grid.value(grid.level(original)))
  for threshold in header.thresholds {
    for i, original in originals { values[i] = threshold.keep_side_of(original, values[i]) }
  }

  values
}
