// Says which side of each threshold every rank is on, for all the hours at one place.
//
// Most thresholds are above all of a place's values, or below them all. Those only give it a
// ceiling and a floor, so the work for each cell is just for the few that its values cross.

part proofs/sides

import ../alert_table { AlertTable }
import ../alerts { Threshold, bounded, is_no_further, side_of_rank }
import ../header { Header }
import ../unreadable { Unreadable }
import ./keying
import ./quads { Layout }
import ./repairs { tier_start }
import ./rows { Row, lanes }

// For each hour, the lowest rank that's on or above the threshold, and the lowest that's above it.
type Crossing { threshold: Threshold, first_on: List<u8>, first_above: List<u8> }
  where first_on.size == first_above.size

// Only the first `crossed` of `crossings` are this place's. The rest are kept for their memory.
pub type Sides {
  pub readonly hours: Size,
  floor: F32 = -F32.infinity(),
  ceiling: F32 = F32.infinity(),
  crossings: List<Crossing> = [],
  pub readonly crossed: Size = 0,
} where crossed <= crossings.size
  claim every crossing in @crossings { crossing.first_on.size == @hours + 8 }

pub fn Sides.new(hours: Size) -> Sides {
  claim result.hours == hours

  Sides { hours }
}

// Whether a rank can have this value at an hour.
pub spec fn Sides.admits(self, hour: Int, rank: Int, value: F32) -> Bool {
  @floor <= value <= @ceiling and all_admit(@crossings[..@crossed], hour, rank, value)
}

// Whether these are the sides that the alert table gives a place.
pub spec fn Sides.are_for(self, header: Header, table: AlertTable, file: [u8], place: Int) -> Bool {
  opaque
  every hour in 0..@hours {
    every rank in 0..header.shape.forecasts {
      every value: F32 {
        @admits(hour, rank, value) == table.has_sides(
          file, header.thresholds, header.shape.forecasts, place, hour, rank, value,
        )
      }
    }
  }
}

// Whether a value is on its rank's sides, with no added error, whichever original on those sides it
// was rounded from.
pub spec fn Sides.are_kept(self, hour: Int, rank: Int, rounded: F32, value: F32) -> Bool {
  opaque
  is_kept(@floor, @ceiling, @crossings[..@crossed], hour, rank, rounded, value)
}

// Whether a threshold is between a rank and the one below it, or on just one of them.
pub spec fn Sides.part(self, hour: Int, rank: Int) -> Bool {
  any_part(@crossings[..@crossed], hour, rank)
}

pub spec fn Sides.are_within(self, forecasts: Int) -> Bool {
  all_within(@crossings[..@crossed], @hours, forecasts)
}

pub simd fn Sides.read(edit self, header: Header, table: AlertTable, file: [u8], place: Size) {
  require place < table.places, table.threshold_count == header.thresholds.size

  claim @hours == old @hours
  claim if succeeds {
    @are_for(header, table, file, place) and @are_within(header.shape.forecasts)
  }

  claim if succeeds {
    every hour in 0..@hours {
      every rank in 1..header.shape.forecasts {
        @part(hour, rank)
          == table.parts(file, header.thresholds.size, header.shape.forecasts, place, hour, rank)
      }
    }
  }

  forecasts = u8(header.shape.forecasts)
  (@floor, @ceiling, @crossed) = (-F32.infinity(), F32.infinity(), 0)
  for index, threshold in header.thresholds {
    invariant every crossing in @crossings { crossing.first_on.size == @hours + 8 }
    invariant part_alike(@crossings[..@crossed], @hours, forecasts, index, table, file, place)
    invariant agree(
      @floor,
      @ceiling,
      @crossings[..@crossed],
      @hours,
      forecasts,
      header.thresholds[..index],
      table,
      file,
      place,
    )

    spec floor = @floor
    spec ceiling = @ceiling
    steady_count = table.steady_count(place, index)
    if steady_count == 0 or steady_count == forecasts {
      if steady_count == 0 {
        @ceiling = min(@ceiling, threshold.just_below)
      } else {
        @floor = max(@floor, threshold.just_above)
      }
    } else {
      // Each of these raises the place's highest key, so no encoder writes so many. Allowing them
      // would let a small file take far more memory than its values do.
      if @crossed == keying.padding { fail Unreadable.malformed }
      if @crossed == @crossings.size {
        ranks = List.filled(@hours + 8, u8(0))
        @crossings.push(Crossing { threshold, first_on: ranks, first_above: ranks })
      }

      edit crossing = @crossings[@crossed]
      crossing.threshold = threshold
      table.find_bounds(
        file,
        place,
        index,
        forecasts,
        edit crossing.first_on,
        edit crossing.first_above,
      )
      @crossed += 1
      proof crossed_threshold(
        floor,
        ceiling,
        @crossings[..@crossed],
        @hours,
        forecasts,
        header.thresholds,
        index,
        table,
        file,
        place,
      )
    }
  }
}

// Starts a tier wherever a threshold parts two ranks. A bound that's past the highest rank marks
// padding or the next hour's lowest rank, and neither matters.
pub inline fn Sides.split_tiers(
  self,
  layout: Layout,
  edit starts: [u8],
  forecasts: ProofOnly<Int>,
) {
  require layout.hours == @hours
  proved require @are_within(forecasts),
    forecasts <= layout.stride(),
    starts.size > @hours * layout.stride()

  claim are_split(starts, old starts, @crossings[..@crossed], [], 0, layout, forecasts)

  for index, crossing in @crossings[..@crossed] {
    invariant are_split(starts, old starts, @crossings[..index], [], 0, layout, forecasts)

    (first_on, first_above) =
      (crossing.first_on[..layout.hours], crossing.first_above[..layout.hours])
    for hour in 0..layout.hours {
      invariant are_split(
        starts,
        old starts,
        @crossings[..index],
        [crossing],
        hour,
        layout,
        forecasts,
      )

      starts[hour * layout.stride() + first_on[hour]] = tier_start
      starts[hour * layout.stride() + first_above[hour]] = tier_start
    }
  }
}

// Moves one forecast's value at each hour to the sides that its rank is on.
pub inline fn Sides.keep_history(self, ranks: [u8], edit values: [F32]) {
  require ranks.size == values.size == @hours

  claim every hour, value in values { @are_kept(hour, ranks[hour], (old values)[hour], value) }

  for edit value in values { value = bounded(value, @floor, @ceiling) }

  for index, crossing in @crossings[..@crossed] {
    invariant every hour, value in values {
      is_kept(@floor, @ceiling, @crossings[..index], hour, ranks[hour], (old values)[hour], value)
    }

    (first_on, first_above) =
      (crossing.first_on[..values.size], crossing.first_above[..values.size])
    threshold = crossing.threshold
    spec before = values
    for hour, edit value in values {
      invariant every done in 0..hour {
        is_kept(
          @floor,
          @ceiling,
          @crossings[..index + 1],
          done,
          ranks[done],
          (old values)[done],
          values[done],
        )
      }

      value = threshold.keep_side(value, ranks[hour], first_on[hour], first_above[hour])
      proof @next_crossing(index, hour, ranks[hour], (old values)[hour], before[hour], value)
    }
  }
}

// Does the same for every forecast at one hour.
pub inline fn Sides.keep_cell(self, hour: Size, ranks: Row, edit values: [F32; lanes]) {
  require hour < @hours

  claim every lane in 0..lanes {
    @are_kept(hour, ranks[lane], (old values)[lane], values[lane])
  }

  for lane in 0..lanes { values[lane] = bounded(values[lane], @floor, @ceiling) }

  for index, crossing in @crossings[..@crossed] {
    invariant every lane in 0..lanes {
      is_kept(
        @floor,
        @ceiling,
        @crossings[..index],
        hour,
        ranks[lane],
        (old values)[lane],
        values[lane],
      )
    }

    (first_on, first_above) = (crossing.first_on[hour], crossing.first_above[hour])
    threshold = crossing.threshold
    spec before = values
    for lane in 0..lanes {
      invariant every done in 0..lane {
        is_kept(
          @floor,
          @ceiling,
          @crossings[..index + 1],
          hour,
          ranks[done],
          (old values)[done],
          values[done],
        )
      }

      values[lane] = threshold.keep_side(values[lane], ranks[lane], first_on, first_above)
      proof @next_crossing(index, hour, ranks[lane], (old values)[lane], before[lane], values[lane])
    }
  }
}
