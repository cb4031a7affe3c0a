// Which forecast holds each rank. The decoder can only build an order through this module, so no
// input can make it lose a forecast or repeat one.

part proofs/rank_order

import ./neighbors { ForecastCount, max_forecasts }

// The forecasts' numbers, from the lowest rank to the highest.
pub type RankOrder { pub readonly forecasts: List<u8> } where forecasts.size <= max_forecasts
  claim every forecast in 0..@forecasts.size { @forecasts.count_of(u8(forecast)) == 1 }
  claim every forecast in @forecasts { forecast < @forecasts.size }

// Whether a list has each forecast once. That's how the encoders' claims say it.
pub spec fn is_order(order: [u8]) -> Bool {
  opaque
  every rank, forecast in order {
    forecast < order.size and every lower in 0..rank { order[lower] != forecast }
  }
}

// Returns the order in which each forecast's rank is its own number.
pub fn RankOrder.new(size: ForecastCount) -> RankOrder {
  claim result.forecasts.size == size

  var forecasts = List<u8>()
  for next in 0..size { forecasts.push(u8(next)) }

  RankOrder { forecasts }
}

pub fn RankOrder.rank_of(self, forecast: Size) -> Size {
  require forecast < @forecasts.size

  claim never panics
  claim result < @forecasts.size and @forecasts[result] == forecast

  prove @forecasts.count_of(u8(forecast)) == 1
  @forecasts.find(u8(forecast)) else never
}

// Becomes the same as another order, without allocating.
pub fn RankOrder.copy_from(edit self, other: RankOrder) {
  require other.forecasts.size == @forecasts.size

  claim @forecasts == other.forecasts

  @forecasts.copy_from(other.forecasts)
}

// Gives `rank` to the forecast that's `skip` ranks above it. Those that it passes move up by one.
pub inline fn RankOrder.move_down(edit self, rank: Size, skip: Size) {
  require rank + skip < @forecasts.size

  claim @forecasts.size == old @forecasts.size

  for at in reverse rank..rank + skip { @forecasts.swap(at, at + 1) }
}
