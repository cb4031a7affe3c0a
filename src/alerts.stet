// Counts the forecasts on each side of an alert threshold, and keeps rounded values on those sides.
//
// A spread is in rising order, so two counts say which side each of its ranks is on. The counts are
// stored exactly, and the decoder moves any value that rounding took across back to its own side.

pub type Threshold {
  pub readonly value: F32,
  pub readonly just_below: F32,
  pub readonly just_above: F32,
} where just_below < value < just_above
  claim every other: F32 {
    (other < @value) == (other <= @just_below) and (other > @value) == (other >= @just_above)
  }

pub spec fn are_rising(thresholds: [Threshold]) -> Bool {
  every later, threshold in thresholds {
    every earlier in 0..later { thresholds[earlier].value <= threshold.value }
  }
}

// How many of the forecasts for one place and hour are above a threshold, and how many equal it.
pub data Tally { above: u8, on: u8 }

// A tally, as claims speak of it.
pub spec data Counts { above: Int, on: Int }

pub spec fn Tally.counts(self) -> Counts { Counts { above: @above, on: @on } }

pub spec fn Threshold.counts(self, values: [F32]) -> Counts {
  Counts {
    above: values.count(value => value > @value),
    on: values.count(value => value == @value),
  }
}

// The sides of a threshold that a value can be on. They're numbers, and not cases, since a narrow
// block adds them to its keys.
pub const below: u8 = 0
pub const on: u8 = 1
pub const above: u8 = 2

// Claims share these with the code, so this keeps a slip in one from going unnoticed.
claim below < on < above

pub spec fn Threshold.side_of(self, value: F32) -> Int {
  if value > @value { above } else if value == @value { on } else { below }
}

// The side that these counts give a rank.
pub spec fn Counts.side_of(self, forecasts: Int, rank: Int) -> Int {
  side_of_rank(rank, forecasts - @above - @on, forecasts - @above)
}

pub spec fn side_of_rank(rank: Int, first_on: Int, first_above: Int) -> Int {
  if rank < first_on { below } else if rank < first_above { on } else { above }
}

// Whether a value is as near its original as it was when it was rounded, or nearer.
pub spec fn is_no_further(value: F32, rounded: F32, original: F32) -> Bool {
  rounded <= value <= original or original <= value <= rounded
}

pub fn Threshold.new(value: F32) -> Threshold {
  require value.is_finite()

  claim identical(result.value, value)

  Threshold {
    value,
    just_below: value.nextafter(-F32.infinity()),
    just_above: value.nextafter(F32.infinity()),
  }
}

pub simd fn Threshold.tally(self, values: [F32]) -> Tally {
  require values.size <= 255

  claim result.above == values.count(value => value > @value)
  claim result.on == values.count(value => value == @value)
  claim Int(result.above) + result.on <= values.size

  var above_count: u32 = 0, on_count: u32 = 0
  for value in values {
    above_count += u32(value > @value)
    on_count += u32(value == @value)
  }

  Tally { above: u8(above_count), on: u8(on_count) }
}

// Moves each value of a spread as little as it takes to reach the side that the tally gives its
// rank. The original value is on that side, so this only ever brings a value closer to it. That
// can't add error, or undo what was done for another threshold.
pub simd fn Threshold.keep_sides(self, tally: Tally, edit spread: [F32]) {
  require Int(tally.above) + tally.on <= spread.size <= 255

  claim every rank, value in spread {
    (value > @value) == (rank >= spread.size - tally.above)
      and (value < @value) == (rank < spread.size - tally.above - tally.on)
  }

  // Wherever on that side the original is, the value only moves toward it, and never past it.
  claim every rank, value in spread {
    every original: F32 {
      if is_same_side(original, value, @value) and (old spread)[rank].is_finite() {
        (old spread)[rank] <= value <= original
          or original <= value <= (old spread)[rank]
          or value == (old spread)[rank]
      }
    }
  }

  claim every rank, value in spread {
    @moves_to(tally.counts().side_of(spread.size, rank), (old spread)[rank], value)
  }

  first_above = i32(spread.size - tally.above)
  first_on = first_above - tally.on
  for rank in 0..spread.size {
    spread[rank] = @keep_side(spread[rank], i32(rank), first_on, first_above)
  }
}

// Does that for one value, given the lowest ranks that are on the threshold and above it.
pub inline fn Threshold.keep_side(
  self,
  value: F32,
  rank: i32,
  first_on: i32,
  first_above: i32,
) -> F32 {
  claim @moves_to(side_of_rank(rank, first_on, first_above), value, result)

  if_below = if value < @just_below { value } else { @just_below }
  if_above = if value > @just_above { value } else { @just_above }
  if_not_below = if rank < first_above { @value } else { if_above }
  if rank < first_on { if_below } else { if_not_below }
}

// Does the same, given the original value, which it treats as a spread with just the rank 0.
pub inline fn Threshold.keep_side_of(self, original: F32, value: F32) -> F32 {
  claim if not original.is_nan() { @moves_to(@side_of(original), value, result) }

  @keep_side(value, 0, i32(original < @value), i32(original <= @value))
}

// Brings each rank's floor and ceiling in to the side that the tally gives it.
pub simd fn Threshold.tighten(self, tally: Tally, edit floors: [F32], edit ceilings: [F32]) {
  require Int(tally.above) + tally.on <= floors.size, floors.size == ceilings.size

  claim every rank in 0..floors.size {
    @is_tightened(
      tally.counts().side_of(floors.size, rank),
      (old floors)[rank],
      (old ceilings)[rank],
      floors[rank],
      ceilings[rank],
    )
  }

  first_above = floors.size - tally.above
  first_on = first_above - tally.on
  for rank in first_on..floors.size {
    floors[rank] = max(floors[rank], if rank < first_above { @value } else { @just_above })
  }

  for rank in 0..first_above {
    ceilings[rank] = min(ceilings[rank], if rank < first_on { @just_below } else { @value })
  }
}

// Whether new bounds admit just the values that the old ones did and that are on a side.
pub spec fn Threshold.is_tightened(
  self,
  side: Int,
  old_floor: F32,
  old_ceiling: F32,
  floor: F32,
  ceiling: F32,
) -> Bool {
  every value: F32 {
    (floor <= value <= ceiling) == (old_floor <= value <= old_ceiling and @side_of(value) == side)
  }
}

// Unlike `clamp`, this allows a floor that's above the ceiling, which a forged file can give.
pub inline fn bounded(value: F32, floor: F32, ceiling: F32) -> F32 {
  raised = if value > floor { value } else { floor }
  if raised < ceiling { raised } else { ceiling }
}

// Whether `after` is the nearest value to `before` that's on a side.
pub spec fn Threshold.moves_to(self, side: Int, before: F32, after: F32) -> Bool {
  before.is_nan()
    or after
      == if side == below {
        if before < @just_below { before } else { @just_below }
      } else if side == on {
        @value
      } else {
        if before > @just_above { before } else { @just_above }
      }
}

spec fn is_same_side(a: F32, b: F32, threshold: F32) -> Bool {
  (a < threshold and b < threshold)
    or (a == threshold and b == threshold)
    or (a > threshold and b > threshold)
}

// If values are in order of their sides, the counts say which side each is on.
pub proof fn Threshold.counts_give_sides(self, values: [F32], rank: Int) {
  require 0 <= rank < values.size
  require every at in 1..values.size { @side_of(values[at - 1]) <= @side_of(values[at]) }
  decreases values.size

  claim @counts(values).side_of(values.size, rank) == @side_of(values[rank])

  lower = values[..values.size - 1]
  if lower.size > 0 {
    @counts_give_sides(lower, min(rank, lower.size - 1))
    @counts_give_sides(lower, lower.size - 1)
  }
}
