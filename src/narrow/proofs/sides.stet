part of sides

spec fn Crossing.side(self, hour: Int, rank: Int) -> Int {
  side_of_rank(rank, @first_on.get(hour) else 0, @first_above.get(hour) else 0)
}

spec fn all_admit(crossings: [Crossing], hour: Int, rank: Int, value: F32) -> Bool {
  every crossing in crossings {
    crossing.threshold.side_of(value) == crossing.side(hour, rank)
  }
}

spec fn is_kept(
  floor: F32,
  ceiling: F32,
  crossings: [Crossing],
  hour: Int,
  rank: Int,
  rounded: F32,
  value: F32,
) -> Bool {
  opaque
  rounded.is_nan() or every original: F32 {
    if floor <= original <= ceiling and all_admit(crossings, hour, rank, original) {
      floor <= value <= ceiling
        and all_admit(crossings, hour, rank, value)
        and is_no_further(value, rounded, original)
    }
  }
}

proof fn Sides.bounds_are_kept(self, hour: Int, rank: Int, value: F32) {
  claim is_kept(@floor, @ceiling, [], hour, rank, value, @bounded(value))
}

// A value only moves toward its original, so it stays on the sides that the two already share.
proof fn Sides.next_crossing(
  self,
  index: Int,
  hour: Int,
  rank: Int,
  rounded: F32,
  before: F32,
  after: F32,
) {
  require 0 <= index < @crossed
  require is_kept(@floor, @ceiling, @crossings[..index], hour, rank, rounded, before)
  require @crossings[index].threshold.moves_to(@crossings[index].side(hour, rank), before, after)

  claim is_kept(@floor, @ceiling, @crossings[..index + 1], hour, rank, rounded, after)

  prove every original: F32 {
    if not rounded.is_nan()
        and @floor <= original <= @ceiling
        and all_admit(@crossings[..index + 1], hour, rank, original) {
      @floor <= after <= @ceiling
        and all_admit(@crossings[..index + 1], hour, rank, after)
        and is_no_further(after, rounded, original)
    }
  } by {
    prove all_admit(@crossings[..index], hour, rank, original)
    @crossings[index].threshold.moves_toward(
      @crossings[index].side(hour, rank),
      before,
      after,
      original,
    )
  }
}

// `Sides.are_for`, after some of the thresholds.
spec fn agree(
  floor: F32,
  ceiling: F32,
  crossings: [Crossing],
  hours: Int,
  forecasts: Int,
  thresholds: [Threshold],
  table: AlertTable,
  file: [u8],
  place: Int,
) -> Bool {
  opaque
  every hour in 0..hours {
    every rank in 0..forecasts {
      every value: F32 {
        (floor <= value <= ceiling and all_admit(crossings, hour, rank, value))
          == table.has_sides(file, thresholds, forecasts, place, hour, rank, value)
      }
    }
  }
}

proof fn steady_threshold(
  floor: F32,
  ceiling: F32,
  new_floor: F32,
  new_ceiling: F32,
  crossings: [Crossing],
  hours: Int,
  forecasts: u8,
  thresholds: [Threshold],
  index: Size,
  table: AlertTable,
  file: [u8],
  place: Size,
) {
  require place < table.places, index < thresholds.size == table.threshold_count
  require not floor.is_nan(), not ceiling.is_nan()
  require agree(
    floor,
    ceiling,
    crossings,
    hours,
    forecasts,
    thresholds[..index],
    table,
    file,
    place,
  )
  require if table.steady_count(place, index) == 0 {
    new_floor == floor and new_ceiling == min(ceiling, thresholds[index].just_below)
  } else {
    table.steady_count(place, index) == forecasts
      and new_ceiling == ceiling
      and new_floor == max(floor, thresholds[index].just_above)
  }

  claim agree(
    new_floor,
    new_ceiling,
    crossings,
    hours,
    forecasts,
    thresholds[..index + 1],
    table,
    file,
    place,
  )

  prove every hour in 0..hours {
    every rank in 0..Int(forecasts) {
      every value: F32 {
        (new_floor <= value <= new_ceiling and all_admit(crossings, hour, rank, value))
          == table.has_sides(file, thresholds[..index + 1], forecasts, place, hour, rank, value)
      }
    }
  } by {
    table.steady_count_is_right(file, place, hour, index)
    table.one_more_side(file, thresholds, index, forecasts, place, hour, rank, value)
  }
}

proof fn crossed_threshold(
  floor: F32,
  ceiling: F32,
  crossings: [Crossing],
  hours: Int,
  forecasts: u8,
  thresholds: [Threshold],
  index: Size,
  table: AlertTable,
  file: [u8],
  place: Size,
) {
  require index < thresholds.size, crossings.size > 0

  spec last = crossings[crossings.size - 1]

  require agree(
    floor,
    ceiling,
    crossings[..crossings.size - 1],
    hours,
    forecasts,
    thresholds[..index],
    table,
    file,
    place,
  )
  require identical(last.threshold, thresholds[index]),
    hours <= last.first_on.size == last.first_above.size
  require every hour in 0..hours {
    counts = table.counts(file, place, hour, index)
    last.first_above[hour] == forecasts - counts.above
      and last.first_on[hour] == last.first_above[hour] - counts.on
  }

  claim agree(
    floor,
    ceiling,
    crossings,
    hours,
    forecasts,
    thresholds[..index + 1],
    table,
    file,
    place,
  )

  prove every hour in 0..hours {
    every rank in 0..Int(forecasts) {
      every value: F32 {
        (floor <= value <= ceiling and all_admit(crossings, hour, rank, value))
          == table.has_sides(file, thresholds[..index + 1], forecasts, place, hour, rank, value)
      }
    }
  } by {
    table.one_more_side(file, thresholds, index, forecasts, place, hour, rank, value)
    prove last.side(hour, rank) == table.counts(file, place, hour, index).side_of(forecasts, rank)
    prove all_admit(crossings, hour, rank, value)
      == (all_admit(crossings[..crossings.size - 1], hour, rank, value)
        and last.threshold.side_of(value) == last.side(hour, rank))
  }
}

// So a narrow block keeps the promise that a general one does.
pub proof fn Sides.restore_values(
  self,
  header: Header,
  table: AlertTable,
  file: [u8],
  place: Int,
  hour: Int,
  rank: Int,
  rounded: F32,
  value: F32,
) {
  require @are_for(header, table, file, place), @are_kept(hour, rank, rounded, value)
  require 0 <= hour < @hours, 0 <= rank < header.shape.forecasts

  claim table.is_restored(
    file, header.thresholds, header.shape.forecasts, place, hour, rank, rounded, value,
  )

  prove every other: F32 {
    @admits(hour, rank, other)
      == table.has_sides(file, header.thresholds, header.shape.forecasts, place, hour, rank, other)
  }

  prove rounded.is_nan() or every original: F32 {
    if @admits(hour, rank, original) {
      @admits(hour, rank, value) and is_no_further(value, rounded, original)
    }
  }
}
