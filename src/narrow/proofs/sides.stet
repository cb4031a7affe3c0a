part of sides

spec fn Crossing.side(self, hour: Int, rank: Int) -> Int {
  side_of_rank(rank, @first_on.get(hour) else 0, @first_above.get(hour) else 0)
}

spec fn all_admit(crossings: [Crossing], hour: Int, rank: Int, value: F32) -> Bool {
  every crossing in crossings {
    crossing.threshold.side_of(value) == crossing.side(hour, rank)
  }
}

spec fn is_kept(
  floor: F32,
  ceiling: F32,
  crossings: [Crossing],
  hour: Int,
  rank: Int,
  rounded: F32,
  value: F32,
) -> Bool {
  opaque
  rounded.is_nan() or every original: F32 {
    if floor <= original <= ceiling and all_admit(crossings, hour, rank, original) {
      floor <= value <= ceiling
        and all_admit(crossings, hour, rank, value)
        and is_no_further(value, rounded, original)
    }
  }
}

proof fn Sides.bounds_are_kept(self, hour: Int, rank: Int, value: F32) {
  claim is_kept(@floor, @ceiling, [], hour, rank, value, @bounded(value))
}

// A value only moves toward its original, so it stays on the sides that the two already share.
proof fn Sides.next_crossing(
  self,
  index: Int,
  hour: Int,
  rank: Int,
  rounded: F32,
  before: F32,
  after: F32,
) {
  require 0 <= index < @crossed
  require is_kept(@floor, @ceiling, @crossings[..index], hour, rank, rounded, before)
  require @crossings[index].threshold.moves_to(@crossings[index].side(hour, rank), before, after)

  claim is_kept(@floor, @ceiling, @crossings[..index + 1], hour, rank, rounded, after)

  prove every original: F32 {
    if not rounded.is_nan()
        and @floor <= original <= @ceiling
        and all_admit(@crossings[..index + 1], hour, rank, original) {
      @floor <= after <= @ceiling
        and all_admit(@crossings[..index + 1], hour, rank, after)
        and is_no_further(after, rounded, original)
    }
  } by {
    prove all_admit(@crossings[..index], hour, rank, original)
    @crossings[index].threshold.moves_toward(
      @crossings[index].side(hour, rank),
      before,
      after,
      original,
    )
  }
}

spec fn any_part(crossings: [Crossing], hour: Int, rank: Int) -> Bool {
  any crossing in crossings {
    crossing.first_on.get(hour) == rank or crossing.first_above.get(hour) == rank
  }
}

spec fn all_within(crossings: [Crossing], hours: Int, forecasts: Int) -> Bool {
  every crossing in crossings {
    hours <= crossing.first_on.size and every hour in 0..hours {
      crossing.first_on[hour] <= crossing.first_above[hour] <= forecasts
    }
  }
}

spec fn part_alike(
  crossings: [Crossing],
  hours: Int,
  forecasts: Int,
  thresholds: Int,
  table: AlertTable,
  file: [u8],
  place: Int,
) -> Bool {
  opaque
  all_within(crossings, hours, forecasts) and every hour in 0..hours {
    every rank in 1..forecasts {
      any_part(crossings, hour, rank) == table.parts(file, thresholds, forecasts, place, hour, rank)
    }
  }
}

// Whether tiers have been started for some crossings, and for the first hours of some others.
spec fn are_split(
  starts: [u8],
  before: [u8],
  done: [Crossing],
  begun: [Crossing],
  hours: Int,
  layout: Layout,
  forecasts: Int,
) -> Bool {
  starts.size == before.size and every hour in 0..layout.hours {
    every rank in 1..forecasts {
      at = hour * layout.stride() + rank
      is_parted = any_part(done, hour, rank) or hour < hours and any_part(begun, hour, rank)
      at < starts.size and starts[at] == if is_parted { tier_start } else { before[at] }
    }
  }
}

proof fn one_more_split(
  starts: [u8],
  before: [u8],
  first: [u8],
  done: [Crossing],
  crossing: Crossing,
  hour: Size,
  layout: Layout,
  forecasts: Int,
) {
  spec start = hour * layout.stride()

  require hour < layout.hours,
    all_within([crossing], layout.hours, forecasts),
    forecasts <= layout.stride()
  require before.size > layout.hours * layout.stride(),
    are_split(before, first, done, [crossing], hour, layout, forecasts)
  require starts == before
    .with_item_at(start + crossing.first_on[hour], tier_start)
    .with_item_at(start + crossing.first_above[hour], tier_start)

  claim are_split(starts, first, done, [crossing], hour + 1, layout, forecasts)

  prove every other in 0..layout.hours {
    every rank in 1..forecasts {
      at = other * layout.stride() + rank
      at < starts.size
        and starts[at]
          == if other == hour and any_part([crossing], hour, rank) {
            tier_start
          } else {
            before[at]
          }
    }
  } by {
    prove other == hour
      or other * layout.stride() + layout.stride() <= start
      or start + layout.stride() <= other * layout.stride()
  }
}

// `Sides.are_for`, after some of the thresholds.
spec fn agree(
  floor: F32,
  ceiling: F32,
  crossings: [Crossing],
  hours: Int,
  forecasts: Int,
  thresholds: [Threshold],
  table: AlertTable,
  file: [u8],
  place: Int,
) -> Bool {
  opaque
  every hour in 0..hours {
    every rank in 0..forecasts {
      every value: F32 {
        (floor <= value <= ceiling and all_admit(crossings, hour, rank, value))
          == table.has_sides(file, thresholds, forecasts, place, hour, rank, value)
      }
    }
  }
}

proof fn steady_threshold(
  floor: F32,
  ceiling: F32,
  new_floor: F32,
  new_ceiling: F32,
  crossings: [Crossing],
  hours: Int,
  forecasts: u8,
  thresholds: [Threshold],
  index: Size,
  table: AlertTable,
  file: [u8],
  place: Size,
) {
  require place < table.places, index < thresholds.size == table.threshold_count
  require not floor.is_nan(), not ceiling.is_nan()
  require agree(
    floor,
    ceiling,
    crossings,
    hours,
    forecasts,
    thresholds[..index],
    table,
    file,
    place,
  )
  require if table.steady_count(place, index) == 0 {
    new_floor == floor and new_ceiling == min(ceiling, thresholds[index].just_below)
  } else {
    table.steady_count(place, index) == forecasts
      and new_ceiling == ceiling
      and new_floor == max(floor, thresholds[index].just_above)
  }

  require part_alike(crossings, hours, forecasts, index, table, file, place)

  claim part_alike(crossings, hours, forecasts, index + 1, table, file, place)
  claim agree(
    new_floor,
    new_ceiling,
    crossings,
    hours,
    forecasts,
    thresholds[..index + 1],
    table,
    file,
    place,
  )

  prove every hour in 0..hours {
    every rank in 1..Int(forecasts) {
      any_part(crossings, hour, rank) == table.parts(file, index + 1, forecasts, place, hour, rank)
    }
  } by {
    table.steady_count_is_right(file, place, hour, index)
  }

  prove every hour in 0..hours {
    every rank in 0..Int(forecasts) {
      every value: F32 {
        (new_floor <= value <= new_ceiling and all_admit(crossings, hour, rank, value))
          == table.has_sides(file, thresholds[..index + 1], forecasts, place, hour, rank, value)
      }
    }
  } by {
    table.steady_count_is_right(file, place, hour, index)
    table.one_more_side(file, thresholds, index, forecasts, place, hour, rank, value)
  }
}

proof fn crossed_threshold(
  floor: F32,
  ceiling: F32,
  crossings: [Crossing],
  hours: Int,
  forecasts: u8,
  thresholds: [Threshold],
  index: Size,
  table: AlertTable,
  file: [u8],
  place: Size,
) {
  require index < thresholds.size, crossings.size > 0

  spec last = crossings[crossings.size - 1]

  require agree(
    floor,
    ceiling,
    crossings[..crossings.size - 1],
    hours,
    forecasts,
    thresholds[..index],
    table,
    file,
    place,
  )
  require identical(last.threshold, thresholds[index]),
    hours <= last.first_on.size == last.first_above.size
  require every hour in 0..hours {
    counts = table.counts(file, place, hour, index)
    last.first_above[hour] == forecasts - counts.above
      and last.first_on[hour] == last.first_above[hour] - counts.on
  }

  require part_alike(crossings[..crossings.size - 1], hours, forecasts, index, table, file, place)

  claim part_alike(crossings, hours, forecasts, index + 1, table, file, place)
  claim agree(
    floor,
    ceiling,
    crossings,
    hours,
    forecasts,
    thresholds[..index + 1],
    table,
    file,
    place,
  )

  prove identical(crossings, crossings[..crossings.size - 1] + [last])
  prove every hour in 0..hours { last.first_on[hour] <= last.first_above[hour] <= forecasts } by {
    prove table.counts(file, place, hour, index).above >= 0
      and table.counts(file, place, hour, index).on >= 0
  }

  prove every hour in 0..hours {
    every rank in 1..Int(forecasts) {
      any_part(crossings, hour, rank) == table.parts(file, index + 1, forecasts, place, hour, rank)
    }
  } by {
    counts = table.counts(file, place, hour, index)
    prove any_part([last], hour, rank)
      == (counts.side_of(forecasts, rank - 1) != counts.side_of(forecasts, rank))
    prove any_part(crossings[..crossings.size - 1], hour, rank)
      == table.parts(file, index, forecasts, place, hour, rank)
  }

  prove every hour in 0..hours {
    every rank in 0..Int(forecasts) {
      every value: F32 {
        (floor <= value <= ceiling and all_admit(crossings, hour, rank, value))
          == table.has_sides(file, thresholds[..index + 1], forecasts, place, hour, rank, value)
      }
    }
  } by {
    table.one_more_side(file, thresholds, index, forecasts, place, hour, rank, value)
    prove last.side(hour, rank) == table.counts(file, place, hour, index).side_of(forecasts, rank)
    prove all_admit(crossings, hour, rank, value)
      == (all_admit(crossings[..crossings.size - 1], hour, rank, value)
        and last.threshold.side_of(value) == last.side(hour, rank))
  }
}

// So a narrow block keeps the promise that a general one does.
pub proof fn Sides.restore_values(
  self,
  header: Header,
  table: AlertTable,
  file: [u8],
  place: Int,
  hour: Int,
  rank: Int,
  rounded: F32,
  value: F32,
) {
  require @are_for(header, table, file, place), @are_kept(hour, rank, rounded, value)
  require 0 <= hour < @hours, 0 <= rank < header.shape.forecasts

  claim table.is_restored(
    file, header.thresholds, header.shape.forecasts, place, hour, rank, rounded, value,
  )

  prove every other: F32 {
    @admits(hour, rank, other)
      == table.has_sides(file, header.thresholds, header.shape.forecasts, place, hour, rank, other)
  }

  prove rounded.is_nan() or every original: F32 {
    if @admits(hour, rank, original) {
      @admits(hour, rank, value) and is_no_further(value, rounded, original)
    }
  }
}
