// Says which side of each threshold every rank is on, for all the hours at one place.
//
// Most thresholds are above all of a place's values, or below them all. Those only give it a
// ceiling and a floor, so the work for each cell is just for the few that its values cross.

import ../alert_table { AlertTable }
import ../alerts { Threshold }
import ../header { Header }
import ./quads { Layout }
import ./repairs { tier_start }
import ./rows { Row, lanes }

// For each hour, the lowest rank that's on or above the threshold, and the lowest that's above it.
type Crossing { threshold: Threshold, first_on: List<u8>, first_above: List<u8> }

// Only the first `crossed` of `crossings` are this place's. The rest are kept for their memory.
pub type Sides {
  floor: F32 = -F32.infinity(),
  ceiling: F32 = F32.infinity(),
  crossings: List<Crossing> = [],
  crossed: Size = 0,
}

pub fn Sides.new() -> Sides { Sides {} }

pub simd fn Sides.read(edit self, header: Header, table: AlertTable, file: [u8], place: Size) {
  forecasts = u8(header.shape.forecasts)
  (@floor, @ceiling, @crossed) = (-F32.infinity(), F32.infinity(), 0)
  for index, threshold in header.thresholds {
    steady_count = table.steady_count(place, index)
    if steady_count == 0 {
      @ceiling = min(@ceiling, threshold.just_below)
    } else if steady_count == forecasts {
      @floor = max(@floor, threshold.just_above)
    } else {
      if @crossed == @crossings.size {
        ranks = List.filled(header.shape.hours + 8, u8(0))
        @crossings.push(Crossing { threshold, first_on: ranks, first_above: ranks })
      }

      edit crossing = @crossings[@crossed]
      crossing.threshold = threshold
      table.find_bounds(
        file,
        place,
        index,
        forecasts,
        edit crossing.first_on,
        edit crossing.first_above,
      )
      @crossed += 1
    }
  }
}

// Starts a tier wherever a threshold parts two ranks. A bound that's past the highest rank marks
// padding or the next hour's lowest rank, and neither matters.
pub inline fn Sides.split_tiers(self, layout: Layout, edit starts: [u8]) {
  for crossing in @crossings[..@crossed] {
    (first_on, first_above) =
      (crossing.first_on[..layout.hours], crossing.first_above[..layout.hours])
    for hour in 0..layout.hours {
      starts[hour * layout.stride() + first_on[hour]] = tier_start
      starts[hour * layout.stride() + first_above[hour]] = tier_start
    }
  }
}

// Moves one forecast's value at each hour to the sides that its rank is on.
pub inline fn Sides.keep_history(self, ranks: [u8], edit values: [F32]) {
  require ranks.size == values.size

  for edit value in values { value = @bounded(value) }
  for crossing in @crossings[..@crossed] {
    (first_on, first_above) =
      (crossing.first_on[..values.size], crossing.first_above[..values.size])
    threshold = crossing.threshold
    for hour, edit value in values {
      value = threshold.keep_side(value, ranks[hour], first_on[hour], first_above[hour])
    }
  }
}

// Does the same for every forecast at one hour.
pub inline fn Sides.keep_cell(self, hour: Size, ranks: Row, edit values: [F32; lanes]) {
  for lane in 0..lanes { values[lane] = @bounded(values[lane]) }
  for crossing in @crossings[..@crossed] {
    (first_on, first_above) = (crossing.first_on[hour], crossing.first_above[hour])
    threshold = crossing.threshold
    for lane in 0..lanes {
      values[lane] = threshold.keep_side(values[lane], ranks[lane], first_on, first_above)
    }
  }
}

inline fn Sides.bounded(self, value: F32) -> F32 {
  raised = if value > @floor { value } else { @floor }
  if raised < @ceiling { raised } else { @ceiling }
}
