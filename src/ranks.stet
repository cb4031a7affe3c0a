// Codes which forecast holds each rank, as the repairs that a neighbor's order needs.
//
// A tier is a run of ranks that decode to the same value. Its forecasts can be in any order without
// adding error, so they stay in the neighbor's order, and an order that puts every forecast in the
// right tier is reused as it is. Each cell has:
//
//   source     0 to start from the hour before, or 1 from the place before
//   activity   the width in bits of the sum of the skips. If it's 0, the order is reused
//   skips      otherwise, one for each rank
//
// To fill a tier, the decoder goes along the forecasts that have no rank yet, in the neighbor's
// order. A skip is how many it passes over before it takes the next one.

import ./entropy
import ./neighbors { ForecastCount, Slots, max_forecasts }
import ./rank_order { RankOrder }
import ./symbols { Context, Tokens }
import ./unreadable { Unreadable }

const source_context = 0
const activity_context = 1

// The skips add up to at most 255 * 254 / 2, which has 15 bits.
type Activity = Int where 0 <= it <= 15

// A byte for each rank or forecast, with room for a vector to run past the last one.
type Row = [u8; max_forecasts + 1]
const lanes = 64

inline fn skip_context(activity: Activity, starts_tier: Bool, ends_tier: Bool) -> Context {
  4 * activity + 2 * Int(starts_tier) + Int(ends_tier)
}

inline fn ends_tier(spread: [F32], rank: Size) -> Bool {
  rank + 1 == spread.size or spread[rank] != spread[rank + 1]
}

// `slots` has an order for each hour, end to end.
pub type Writer { forecasts: ForecastCount, slots: List<u8> }

pub fn Writer.new(hours: Size, forecasts: ForecastCount) -> Writer {
  Writer { forecasts, slots: List.filled_by(hours * forecasts, i => u8(i % forecasts)) }
}

// Writes an order in which each forecast decodes to the same value as `spread[ranks[forecast]]`.
// `ranks` may give equal forecasts the same rank.
pub fn Writer.write(edit self, slots: Slots, spread: [F32], ranks: [u8], edit out: Tokens) {
  require spread.size == @forecasts, ranks.size == @forecasts

  size = @forecasts
  tiers = Tiers.new(spread)
  earlier = tiers.fit(@slots.chunk(slots.earlier, size), ranks)
  beside = tiers.fit(@slots.chunk(slots.beside, size), ranks)
  is_beside = beside.distance < earlier.distance
  source = if is_beside { slots.beside } else { slots.earlier }
  out.add(source_context, u32(is_beside))

  if min(earlier.distance, beside.distance) == 0 {
    out.add(activity_context, 0)
    @slots.copy_items(source * size, slots.own * size, size)
    return
  }

  wanted = if is_beside { beside.wanted } else { earlier.wanted }
  repair = tiers.repair(@slots.chunk(source, size), wanted)
  @slots.chunk(slots.own, size).copy_from(repair.order[..size])

  activity = repair.total_skips.bit_width()
  out.add(activity_context, u32(activity))
  var starts_tier = true
  for rank in 0..size {
    is_last = ends_tier(spread, rank)
    out.add(skip_context(activity, starts_tier, is_last), repair.skips[rank])
    starts_tier = is_last
  }
}

// Numbers a spread's tiers from 0, and has each one's lowest rank.
type Tiers { of_rank: Row, first_ranks: Row }

// The tier that each forecast of an order belongs in, and how many tiers they're out by in all.
type Fit { wanted: Row, distance: u32 }

type Repair { order: Row, skips: Row, total_skips: u32 }

inline fn Tiers.new(spread: [F32]) -> Tiers {
  var tiers = Tiers { of_rank: [0; max_forecasts + 1], first_ranks: [0; max_forecasts + 1] }
  var tier: u8 = 0
  for rank in 1..spread.size {
    // This is written ahead, so that it needs no branch. The last write to it is the right one.
    tiers.first_ranks[tier + 1] = u8(rank)
    tier += u8(spread[rank] != spread[rank - 1])
    tiers.of_rank[rank] = tier
  }

  tiers
}

inline fn Tiers.fit(self, order: [u8], ranks: [u8]) -> Fit {
  var fit = Fit { wanted: [0; max_forecasts + 1], distance: 0 }
  for rank, forecast in order {
    wanted = @of_rank[ranks[forecast]]
    fit.wanted[rank] = wanted
    fit.distance += u32((Int(wanted) - @of_rank[rank]).abs())
  }

  fit
}

// Sorts an order by tier, keeping each tier's forecasts in the order that they had.
inline fn Tiers.repair(self, order: [u8], wanted: Row) -> Repair {
  passed = count_passed(wanted, order.size)
  var repair = Repair {
    order: [0; max_forecasts + 1],
    skips: [0; max_forecasts + 1],
    total_skips: 0,
  }

  var next_ranks = @first_ranks, passed_so_far: Row = [0; max_forecasts + 1]
  for at, forecast in order {
    tier = wanted[at]
    rank = next_ranks[tier]
    skip = passed[at] - passed_so_far[tier]
    repair.order[rank] = forecast
    repair.skips[rank] = skip
    repair.total_skips += skip
    next_ranks[tier] = rank + 1
    passed_so_far[tier] = passed[at]
  }

  repair
}

// Counts, for each position, the earlier ones that belong in a higher tier.
simd fn count_passed(wanted: Row, size: Size) -> Row {
  require size <= max_forecasts

  var passed: Row = [0; max_forecasts + 1]
  for start in 0..size by lanes {
    var own = [u8(0); lanes], positions = [u8(0); lanes], counts = [u8(0); lanes]
    for k in 0..lanes { own[k] = wanted[start + k] }
    for k in 0..lanes { positions[k] = u8.wrap(start + k) }
    for at in 0..min(start + lanes, size) {
      other = wanted[at]
      for k in 0..lanes {
        counts[k] = counts[k] +% u8((other > own[k]) & (u8(at) < positions[k]))
      }
    }

    for k in 0..lanes { passed[start + k] = counts[k] }
  }

  passed
}

pub type Reader { pub readonly slots: List<RankOrder> }

pub fn Reader.new(hours: Size, forecasts: ForecastCount) -> Reader {
  Reader { slots: List.filled(hours, RankOrder.new(forecasts)) }
}

// Reads the next order into its own slot.
pub fn Reader.read(edit self, slots: Slots, spread: [F32], edit input: entropy.Reader) {
  source = match input.next(source_context) {
    0 => slots.earlier
    1 => slots.beside
    else => fail Unreadable.malformed
  }

  if source != slots.own {
    @slots.edit_two(slots.own, source, (edit own, edit other) => own.copy_from(other))
  }

  activity = Activity.of(input.next(activity_context)) else fail Unreadable.malformed
  if activity == 0 { return }

  edit order = @slots[slots.own]
  var starts_tier = true, passed = 0
  for rank in 0..spread.size {
    is_last = ends_tier(spread, rank)
    passed += input.next(skip_context(activity, starts_tier, is_last))
    if rank + passed >= spread.size { fail Unreadable.malformed }
    order.move_down(rank, passed)
    passed = if is_last { 0 } else { passed }
    starts_tier = is_last
  }
}
