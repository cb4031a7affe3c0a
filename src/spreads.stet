// Codes spreads. A spread is a cell's levels in rising order, with nothing to say whose they are.
//
// The lowest level is stored as its change from the hour before, and each other level as its gap
// above the one below. Spreads are smooth, so a gap's context is how wide the neighbors' gaps are
// at and around the same rank.

import ./entropy
import ./neighbors { ForecastCount, Slots }
import ./symbols { Tokens }
import ./unreadable { Unreadable }

const width_classes = 12
const lowest_context = width_classes * width_classes

// A kept spread has its lowest and highest levels repeated this often, so that a window of ranks
// never runs off its ends.
const margin = 2

// The spreads that later ones are coded from. A writer and a reader keep the same one.
pub type Coder {
  pub readonly forecasts: ForecastCount,
  pub readonly hours: Size,
  slots: List<i32>,
  contexts: List<u8>,
  gaps: List<u32>,
}
  where slots.size == hours * (forecasts + 2 * margin)
    and contexts.size == gaps.size == forecasts - 1

pub fn Coder.new(hours: Size, forecasts: ForecastCount) -> Coder {
  claim result.forecasts == forecasts and result.hours == hours

  Coder {
    forecasts,
    hours,
    slots: List.filled(hours * (forecasts + 2 * margin), i32(0)),
    contexts: List.filled(forecasts - 1, u8(0)),
    gaps: List.filled(forecasts - 1, u32(0)),
  }
}

pub fn Coder.write(edit self, slots: Slots, levels: [i32], edit out: Tokens) {
  require levels.size == @forecasts, slots.are_below(@hours)

  change = levels[0] -% @predict(slots)
  out.add(lowest_context, (u32.wrap(change) <<% 1) ^ u32.wrap(change >> 31))
  find_gaps(levels, edit @gaps)
  out.add_all(@contexts, @gaps)
  @keep(slots, levels)
}

// Reads the next spread into `levels`. It fails if one is further than `highest` from 0.
pub fn Coder.read(
  edit self,
  slots: Slots,
  edit input: entropy.Reader,
  highest: i32,
  edit levels: [i32],
) {
  require levels.size == @forecasts, slots.are_below(@hours)
  proved require input.loaded() <= 1 << 49

  claim input.loaded() <= 1 << 50

  code = input.next(lowest_context)
  lowest = @predict(slots) +% i32.wrap((code >> 1) ^ (u32(0) -% (code & 1)))
  input.fill(@contexts, edit @gaps)

  // Gaps aren't negative, so if the last level is in range, then none of them has wrapped.
  last = add_up(lowest, @gaps, edit levels)
  if lowest < -Int(highest) or last > highest { fail Unreadable.malformed }
  @keep(slots, levels)
}

simd fn find_gaps(levels: [i32], edit gaps: [u32]) {
  require levels.size == gaps.size + 1

  for i in 0..gaps.size { gaps[i] = gap(levels[i], levels[i + 1]) }
}

// Turns gaps back into levels, and returns the last one as it is before it wraps.
fn add_up(lowest: i32, gaps: [u32], edit levels: [i32]) -> Int {
  require levels.size == gaps.size + 1 <= 255

  var level = Int(lowest)
  levels[0] = lowest
  for i, gap_size in gaps {
    level += gap_size
    levels[i + 1] = i32.wrap(level)
  }

  level
}

// Works out each gap's context, and returns the level that the lowest is compared with.
fn Coder.predict(edit self, slots: Slots) -> i32 {
  require slots.are_below(@hours)

  size = @forecasts + 2 * margin
  earlier = @slots.chunk(slots.earlier, size)
  find_contexts(earlier, @slots.chunk(slots.beside, size), edit @contexts)
  earlier[margin]
}

simd fn find_contexts(earlier: [i32], beside: [i32], edit contexts: [u8]) {
  require earlier.size == contexts.size + 2 * margin + 1, beside.size == earlier.size

  for i in 0..contexts.size {
    at = i + margin
    here = capped(gap(earlier[at], earlier[at + 1])) + capped(gap(beside[at], beside[at + 1]))
    around = gap(earlier[at - margin], earlier[at + margin + 1])
    contexts[i] = u8.wrap(width_class(around) *% width_classes +% width_class(here))
  }
}

fn Coder.keep(edit self, slots: Slots, levels: [i32]) {
  require levels.size == @forecasts, slots.are_below(@hours)

  edit slot = @slots.chunk(slots.own, @forecasts + 2 * margin)
  slot[margin..margin + levels.size].copy_from(levels)
  for i in 0..margin {
    slot[i] = levels[0]
    slot[margin + levels.size + i] = levels[levels.size - 1]
  }
}

// The gap between two i32s can be too large for one, but it always fits in a u32.
inline fn gap(lower: i32, upper: i32) -> u32 { u32.wrap(upper -% lower) }

// Gaps from 2^10 up are all in the last class.
inline fn capped(gap_size: u32) -> u32 { min(gap_size, 1 << (width_classes - 2)) }

// Returns a gap's width in bits. It's read from a float's exponent, which vectors can do.
inline fn width_class(gap_size: u32) -> u32 {
  (F32(i32(2 * capped(gap_size) + 1)).bits() >> 23) -% 127
}
