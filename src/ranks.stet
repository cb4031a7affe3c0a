// Codes which forecast holds each rank, as the repairs that a neighbor's order needs.
//
// A tier is a run of ranks that decode to the same value. Its forecasts can be in any order without
// adding error, so they stay in the neighbor's order, and an order that puts every forecast in the
// right tier is reused as it is. Each cell has:
//
//   source     0 to start from the hour before, or 1 from the place before
//   activity   the width in bits of the sum of the skips. If it's 0, the order is reused
//   skips      otherwise, one for each rank
//
// To fill a tier, the decoder goes along the forecasts that have no rank yet, in the neighbor's
// order. A skip is how many it passes over before it takes the next one.

part proofs/ranks

import ./entropy
import ./neighbors { ForecastCount, Slots, cell_of, max_forecasts }
import ./rank_order { RankOrder, is_order }
import ./symbols { Tokens }
import ./unreadable { Unreadable }

const source_context = 0
const activity_context = 1

// The skips add up to at most 255 * 254 / 2, which has 15 bits.
type Activity = Int where 0 <= it <= 15

// A byte for each rank or forecast, with room for a vector to run past the last one.
type Row = [u8; max_forecasts + 1]
const empty_row: Row = [0; max_forecasts + 1]
const lanes = 64

// A skip's context is its cell's activity, and whether its rank starts a tier and ends one.
const contexts_per_activity = 4
const starts_tier: u8 = 2
const ends_tier: u8 = 1

simd fn find_contexts(spread: [F32], activity: Activity, edit contexts: [u8]) {
  require contexts.size == spread.size, spread.size >= 2

  base = u8(contexts_per_activity * activity)
  last = spread.size - 1
  contexts[0] = base | starts_tier | (u8(spread[0] != spread[1]) * ends_tier)
  for rank in 1..last {
    starts = if spread[rank - 1] != spread[rank] { starts_tier } else { 0 }
    ends = if spread[rank] != spread[rank + 1] { ends_tier } else { 0 }
    contexts[rank] = base | starts | ends
  }

  contexts[last] = base | (u8(spread[last - 1] != spread[last]) * starts_tier) | ends_tier
}

pub type Writer {
  pub readonly forecasts: ForecastCount,
  pub readonly hours: Size,
  slots: List<u8>,  // an order for each hour, end to end
  tiers: Tiers = Tiers {},
  earlier: Row = empty_row,  // the tier that each forecast of that neighbor's order belongs in
  beside: Row = empty_row,
  repair: Repair = Repair {},
  contexts: Row = empty_row,
} where slots.size == hours * forecasts
  claim every slot in 0..@hours { is_order(cell_of(@slots, @forecasts, slot)) }

pub fn Writer.new(hours: Size, forecasts: ForecastCount) -> Writer {
  claim result.forecasts == forecasts and result.hours == hours

  slots = List.filled_by(hours * forecasts, i => u8(i % forecasts))

  Writer { forecasts, hours, slots }
}

// The order that was last written to a slot.
pub spec fn Writer.order(self, slot: Int) -> [u8] { cell_of(@slots, @forecasts, slot) }

// Whether each forecast has a rank in a spread, and each tier has room for just those that do.
pub spec fn are_ranks_in(ranks: [u8], spread: [F32]) -> Bool {
  ranks.size == spread.size
    and (every rank in ranks { rank < spread.size })
    and (every value in spread { not value.is_nan() })
    and every rank in 1..spread.size {
      spread[rank - 1] == spread[rank] or ranks.count(own => own < rank) == rank
    }
}

// Writes an order in which each forecast decodes to the same value as `spread[ranks[forecast]]`.
// `ranks` may give equal forecasts the same rank.
pub fn Writer.write(edit self, slots: Slots, spread: [F32], ranks: Row, edit out: Tokens) {
  require spread.size == @forecasts, slots.are_below(@hours)
  proved require are_ranks_in(ranks[..spread.size], spread)

  claim @forecasts == old @forecasts and @hours == old @hours
  claim @order(slots.own).size == @forecasts and is_order(@order(slots.own))
  claim every rank, forecast in @order(slots.own) {
    forecast < spread.size and spread[rank] == spread[ranks[forecast]]
  }

  size = @forecasts
  @tiers.find(spread)
  earlier_distance = @tiers.fit(@slots.chunk(slots.earlier, size), ranks, edit @earlier)
  beside_distance = @tiers.fit(@slots.chunk(slots.beside, size), ranks, edit @beside)
  is_beside = beside_distance < earlier_distance
  source = if is_beside { slots.beside } else { slots.earlier }
  out.add(source_context, u32(is_beside))

  spec before = @slots
  spec start = cell_of(@slots, size, source)
  if min(earlier_distance, beside_distance) == 0 {
    out.add(activity_context, 0)
    @slots.copy_items(source * size, slots.own * size, size)
    proof one_slot_changed(@slots, before, size, @hours, slots.own, start)
    proof tiers_give_values(@tiers, spread, ranks, start)
    return
  }

  wanted = if is_beside { @beside } else { @earlier }
  proof tiers_have_room(@tiers, spread, ranks, start, wanted)
  activity = @repair.make(@tiers, @slots.chunk(source, size), wanted).bit_width()
  proof placing_gives_order(@tiers, ranks, start, wanted, @repair.order)
  @slots.chunk(slots.own, size).copy_from(@repair.order[..size])
  proof one_slot_changed(@slots, before, size, @hours, slots.own, @repair.order[..size])
  proof tiers_give_values(@tiers, spread, ranks, @repair.order[..size])
  out.add(activity_context, u32(activity))
  find_contexts(spread, activity, edit @contexts[..size])
  out.add_all(@contexts[..size], @repair.skips[..size])
}

// Numbers a spread's tiers from 0, and has each one's lowest rank.
type Tiers { of_rank: Row = empty_row, first_ranks: Row = empty_row }
  claim @of_rank[0] == 0 and @first_ranks[0] == 0

fn Tiers.find(edit self, spread: [F32]) {
  require 1 <= spread.size <= max_forecasts

  claim are_tiers(@of_rank, @first_ranks, spread, spread.size)

  var tier: u8 = 0
  for rank in 1..spread.size {
    // This is written ahead, so that it needs no branch. The last write to it is the right one.
    @first_ranks[tier + 1] = u8(rank)
    tier += u8(spread[rank] != spread[rank - 1])
    @of_rank[rank] = tier
  }
}

// Finds the tier that each forecast of an order belongs in, and returns how many tiers they're out
// by in all.
fn Tiers.fit(self, order: [u8], ranks: Row, edit wanted: Row) -> Int {
  require order.size <= max_forecasts

  claim every rank, forecast in order { wanted[rank] == @of_rank[ranks[forecast]] }
  claim result >= 0 and (result == 0) == @all_fit(order, ranks)

  var distance = 0
  for rank, forecast in order {
    tier = @of_rank[ranks[forecast]]
    wanted[rank] = tier
    distance += (Int(tier) - @of_rank[rank]).abs()
  }

  distance
}

type Repair { order: Row = empty_row, skips: [u32; max_forecasts + 1] = [0; max_forecasts + 1] }

// Sorts an order by tier, keeping each tier's forecasts in the order that they had. Returns the sum
// of the skips.
fn Repair.make(edit self, tiers: Tiers, order: [u8], wanted: Row) -> u32 {
  require order.size <= max_forecasts
  proved require tiers.have_room(wanted[..order.size])

  claim every at, forecast in order { @order.get(tiers.place_of(wanted, at)) == forecast }

  passed = count_passed(wanted, order.size)
  var next_ranks = tiers.first_ranks, passed_so_far = empty_row, total: u32 = 0
  for at, forecast in order {
    invariant every tier: u8 {
      next_ranks[tier] == tiers.first_ranks[tier] + wanted[..at].count_of(tier)
    }

    invariant every done in 0..at { @order.get(tiers.place_of(wanted, done)) == order[done] }

    prove every done in 0..at { tiers.place_of(wanted, done) != tiers.place_of(wanted, at) } by {
      places_differ(tiers, wanted, order.size, done, at)
    }

    tier = wanted[at]
    rank = next_ranks[tier]
    skip = passed[at] - passed_so_far[tier]
    @order[rank] = forecast
    @skips[rank] = skip
    total += skip
    next_ranks[tier] = rank + 1
    passed_so_far[tier] = passed[at]
  }

  total
}

// Counts, for each position, the earlier ones that belong in a higher tier.
simd fn count_passed(wanted: Row, size: Size) -> Row {
  require size <= max_forecasts

  var passed = empty_row
  for start in 0..size by lanes {
    var own = [u8(0); lanes], positions = [u8(0); lanes], counts = [u8(0); lanes]
    for k in 0..lanes { own[k] = wanted[start + k] }
    for k in 0..lanes { positions[k] = u8.wrap(start + k) }
    for at in 0..min(start + lanes, size) {
      other = wanted[at]
      for k in 0..lanes {
        counts[k] = counts[k] +% u8((other > own[k]) & (u8(at) < positions[k]))
      }
    }

    for k in 0..lanes { passed[start + k] = counts[k] }
  }

  passed
}

// The forecast that's `skip` ranks above `rank` takes that rank.
data Move { rank: u8 = 0, skip: u8 = 0 }

pub type Reader {
  pub readonly forecasts: ForecastCount,
  pub readonly slots: List<RankOrder>,
  contexts: Row = empty_row,
  skips: [u32; max_forecasts + 1] = [0; max_forecasts + 1],
  moves: [Move; max_forecasts + 1] = [Move {}; max_forecasts + 1],
}
  claim every order in @slots { order.forecasts.size == @forecasts }

pub fn Reader.new(hours: Size, forecasts: ForecastCount) -> Reader {
  claim result.forecasts == forecasts and result.slots.size == hours

  Reader { forecasts, slots: List.filled(hours, RankOrder.new(forecasts)) }
}

// Reads the next order into its own slot.
pub fn Reader.read(edit self, slots: Slots, spread: [F32], edit input: entropy.Reader) {
  require spread.size == @forecasts, slots.are_below(@slots.size)
  proved require input.loaded() <= 1 << 49

  claim input.loaded() <= 1 << 50
    and @slots.size == old @slots.size
    and @forecasts == old @forecasts

  source = match input.next(source_context) {
    0 => slots.earlier
    1 => slots.beside
    else => fail Unreadable.malformed
  }

  if source != slots.own {
    @slots.edit_two(slots.own, source, (edit own, edit other) => own.copy_from(other))
  }

  activity = Activity.of(input.next(activity_context)) else fail Unreadable.malformed
  if activity == 0 { return }

  // One forecast has only one order, so it's never repaired.
  size = spread.size
  if size == 1 { fail Unreadable.malformed }
  find_contexts(spread, activity, edit @contexts[..size])
  input.fill(@contexts[..size], edit @skips[..size])
  move_count = list_moves(@contexts[..size], @skips[..size], edit @moves)
  edit order = @slots[slots.own]
  for move in @moves[..move_count] { order.move_down(move.rank, move.skip) }
}

// Lists the ranks whose forecasts aren't already in place, and returns how many there are. Which
// they are is hard to predict, so this writes a move for every rank, and only keeps some.
fn list_moves(contexts: [u8], skips: [u32], edit moves: [Move; max_forecasts + 1]) -> Size {
  require skips.size == contexts.size <= max_forecasts
  claim if succeeds {
    result <= skips.size and every move in moves[..result] { move.rank + move.skip < skips.size }
  }

  var count: u8 = 0, passed = 0
  for rank, skip in skips {
    passed += skip
    if passed >= skips.size - rank { fail Unreadable.malformed }
    moves[count] = Move { rank: u8(rank), skip: u8(passed) }
    count += u8(passed > 0)
    passed &= Int(contexts[rank] & ends_tier) - 1  // Each tier starts again from 0.
  }

  count
}
