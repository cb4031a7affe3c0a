part of sides

spec fn Crossing.side(self, hour: Int, rank: Int) -> Int {
  side_of_rank(rank, @first_on.get(hour) else 0, @first_above.get(hour) else 0)
}

spec fn all_admit(crossings: [Crossing], hour: Int, rank: Int, value: F32) -> Bool {
  every crossing in crossings {
    crossing.threshold.side_of(value) == crossing.side(hour, rank)
  }
}

spec fn is_kept(
  floor: F32,
  ceiling: F32,
  crossings: [Crossing],
  hour: Int,
  rank: Int,
  rounded: F32,
  value: F32,
) -> Bool {
  opaque
  rounded.is_nan() or every original: F32 {
    if floor <= original <= ceiling and all_admit(crossings, hour, rank, original) {
      floor <= value <= ceiling
        and all_admit(crossings, hour, rank, value)
        and is_no_further(value, rounded, original)
    }
  }
}

// A value only moves toward its original, so it stays on the sides that the two already share.
proof fn Sides.next_crossing(
  self,
  index: Int,
  hour: Int,
  rank: Int,
  rounded: F32,
  before: F32,
  after: F32,
) {
  require 0 <= index < @crossed
  require is_kept(@floor, @ceiling, @crossings[..index], hour, rank, rounded, before)
  require @crossings[index].threshold.moves_to(@crossings[index].side(hour, rank), before, after)

  claim is_kept(@floor, @ceiling, @crossings[..index + 1], hour, rank, rounded, after)
}

spec fn any_part(crossings: [Crossing], hour: Int, rank: Int) -> Bool {
  any crossing in crossings {
    crossing.first_on.get(hour) == rank or crossing.first_above.get(hour) == rank
  }
}

spec fn all_within(crossings: [Crossing], hours: Int, forecasts: Int) -> Bool {
  every crossing in crossings {
    hours <= crossing.first_on.size and every hour in 0..hours {
      crossing.first_on[hour] <= crossing.first_above[hour] <= forecasts
    }
  }
}

spec fn part_alike(
  crossings: [Crossing],
  hours: Int,
  forecasts: Int,
  thresholds: Int,
  table: AlertTable,
  file: [u8],
  place: Int,
) -> Bool {
  opaque
  all_within(crossings, hours, forecasts) and every hour in 0..hours {
    every rank in 1..forecasts {
      any_part(crossings, hour, rank) == table.parts(file, thresholds, forecasts, place, hour, rank)
    }
  }
}

// Whether tiers have been started for some crossings, and for the first hours of some others.
spec fn are_split(
  starts: [u8],
  before: [u8],
  done: [Crossing],
  begun: [Crossing],
  hours: Int,
  layout: Layout,
  forecasts: Int,
) -> Bool {
  starts.size == before.size and every hour in 0..layout.hours {
    every rank in 1..forecasts {
      at = hour * layout.stride() + rank
      is_parted = any_part(done, hour, rank) or hour < hours and any_part(begun, hour, rank)
      at < starts.size and starts[at] == if is_parted { tier_start } else { before[at] }
    }
  }
}

// `Sides.are_for`, after some of the thresholds.
spec fn agree(
  floor: F32,
  ceiling: F32,
  crossings: [Crossing],
  hours: Int,
  forecasts: Int,
  thresholds: [Threshold],
  table: AlertTable,
  file: [u8],
  place: Int,
) -> Bool {
  opaque
  every hour in 0..hours {
    every rank in 0..forecasts {
      every value: F32 {
        (floor <= value <= ceiling and all_admit(crossings, hour, rank, value))
          == table.has_sides(file, thresholds, forecasts, place, hour, rank, value)
      }
    }
  }
}

proof fn crossed_threshold(
  floor: F32,
  ceiling: F32,
  crossings: [Crossing],
  hours: Int,
  forecasts: u8,
  thresholds: [Threshold],
  index: Size,
  table: AlertTable,
  file: [u8],
  place: Size,
) {
  require index < thresholds.size, crossings.size > 0

  spec last = crossings[crossings.size - 1]

  require agree(
    floor,
    ceiling,
    crossings[..crossings.size - 1],
    hours,
    forecasts,
    thresholds[..index],
    table,
    file,
    place,
  )
  require identical(last.threshold, thresholds[index]),
    hours <= last.first_on.size == last.first_above.size
  require every hour in 0..hours {
    counts = table.counts(file, place, hour, index)
    last.first_above[hour] == forecasts - counts.above
      and last.first_on[hour] == last.first_above[hour] - counts.on
  }

  require part_alike(crossings[..crossings.size - 1], hours, forecasts, index, table, file, place)

  claim part_alike(crossings, hours, forecasts, index + 1, table, file, place)
  claim agree(
    floor,
    ceiling,
    crossings,
    hours,
    forecasts,
    thresholds[..index + 1],
    table,
    file,
    place,
  )

  prove every hour in 0..hours {
    every rank in 0..Int(forecasts) {
      every value: F32 {
        (floor <= value <= ceiling and all_admit(crossings, hour, rank, value))
          == table.has_sides(file, thresholds[..index + 1], forecasts, place, hour, rank, value)
      }
    }
  }
}

// So a narrow block keeps the promise that a general one does.
pub proof fn Sides.restore_values(
  self,
  header: Header,
  table: AlertTable,
  file: [u8],
  place: Int,
  hour: Int,
  rank: Int,
  rounded: F32,
  value: F32,
) {
  require @are_for(header, table, file, place), @are_kept(hour, rank, rounded, value)
  require 0 <= hour < @hours, 0 <= rank < header.shape.forecasts

  claim table.is_restored(
    file, header.thresholds, header.shape.forecasts, place, hour, rank, rounded, value,
  )
}
