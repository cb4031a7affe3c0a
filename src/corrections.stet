// Moves a rounded value toward its original. It stays between the two, so it can't gain error, or
// change its sign or its side of an hourly threshold.
//
// A place's corrections have, for each forecast that has any:
//
//   1 byte       the forecast
//   varint       the size of the rest
//   for each     a varint, which is how many hours have gone by without one. Then a nudge as a
//                signed byte, or 0 and the value as a little-endian F32

import cursor { Cursor }
import leb128
import ./alerts { is_no_further }
import ./grid { Grid }
import ./header { Shape }
import ./unreadable { Unreadable }

// A nudge is in 256ths of a step, so it reaches almost to the next halfway point.
pub type Correction = nudge(i8) | exact(F32)

const nudge_steps: F32 = 1.0 / 256.0

pub inline fn Correction.apply(self, rounded: F32, grid: Grid) -> F32 {
  match self {
    :nudge(count) => rounded + F32(count) * (nudge_steps * grid.step)
    :exact(value) => value
  }
}

// Returns the longest nudge that doesn't pass the original, or else the original itself.
pub inline fn Correction.toward(original: F32, rounded: F32, grid: Grid) -> Correction {
  claim if original.is_finite() and rounded.is_finite() {
    is_no_further(result.apply(rounded, grid), rounded, original)
  }

  count = ((original - rounded) / (nudge_steps * grid.step)).to_int_clamped(-127, 127)
  nudge = Correction.nudge(i8(count))
  nudged = nudge.apply(rounded, grid)
  if rounded < nudged <= original or original <= nudged < rounded {
    nudge
  } else {
    :exact(original)
  }
}

// Appends the corrections that turn one forecast's rounded values into its corrected ones.
pub fn write(
  forecast: u8,
  originals: [F32],
  rounded: [F32],
  corrected: [F32],
  grid: Grid,
  edit out: List<u8>,
) {
  require originals.size == rounded.size == corrected.size

  var bytes = List<u8>(), next_hour = 0
  for hour, value in corrected {
    if value == rounded[hour] { continue }

    leb128.put(edit bytes, u64(hour - next_hour))
    next_hour = hour + 1
    usual = Correction.toward(originals[hour], rounded[hour], grid)
    if usual is :nudge(count) and usual.apply(rounded[hour], grid) == value {
      bytes.push(u8.wrap(count))
    } else {
      bytes.push(0)
      bytes.put_le32(value.bits())
    }
  }

  out.push(forecast)
  cursor.put_length_prefixed(edit out, bytes)
}

// Calls visit with the forecast and hour of each of a place's corrections, or of one forecast's.
pub inline fn each_at_place(
  bytes: [u8],
  shape: Shape,
  only: Size?,
  visit: fn(Size, Size, Correction) fails Unreadable,
) fails Unreadable {
  var input = cursor.new(bytes)
  while not input.is_at_end() {
    (forecast, own) = (input.u8(), input.length_prefixed()) catch _ { fail :malformed }
    if forecast >= shape.forecasts { fail :malformed }
    if only is some(wanted) and forecast != wanted { continue }

    var series = cursor.new(own), next_hour: Size = 0
    while not series.is_at_end() {
      (gap, correction) = (series.varint_size(), Correction.read(edit series)) catch _ {
        fail :malformed
      }

      if gap >= shape.hours - next_hour { fail :malformed }
      visit(forecast, next_hour + gap, correction)
      next_hour += gap + 1
    }
  }
}

inline fn Correction.read(edit input: Cursor) -> Correction {
  count = i8.wrap(input.u8())
  if count != 0 { return :nudge(count) }

  value = F32.from_bits(input.le32())
  if not value.is_finite() { fail Unreadable.malformed }
  :exact(value)
}
