// Changes one of a spread's values, and keeps the spread rising.

// Gives a rank a new value, and moves it and its forecast to the rank where that belongs.
pub fn change_value(edit spread: [F32], edit order: [u8], rank: Size, value: F32) {
  require rank < spread.size == order.size

  spec was_rising = rises_except(old spread, rank) and not value.is_nan()
  spec changed = (old spread).with_item_at(rank, value)

  claim never panics
  claim is_permutation(order, old order)
  claim if was_rising { rises_except(spread, -1) }
  claim any moved in 0..order.size { has_moved(spread, order, changed, old order, rank, moved) }

  spread[rank] = value
  var at = rank
  while at > 0 and spread[at - 1] > value {
    spread.swap(at, at - 1)
    order.swap(at, at - 1)
    at -= 1
  }

  while at + 1 < spread.size and spread[at + 1] < value {
    invariant has_moved(spread, order, changed, old order, rank, at)
    invariant at == 0 or not (spread[at - 1] > value)

    spread.swap(at, at + 1)
    order.swap(at, at + 1)
    at += 1
  }
}

spec fn rises_except(spread: [F32], skipped: Int) -> Bool {
  every rank, value in spread {
    every lower in 0..rank + 1 {
      lower == skipped or rank == skipped or spread[lower] <= value
    }
  }
}

// Whether one rank has moved to another, and every forecast still has its own value.
spec fn has_moved(
  spread: [F32],
  order: [u8],
  old_spread: [F32],
  old_order: [u8],
  from: Int,
  to: Int,
) -> Bool {
  spread.size == order.size == old_spread.size == old_order.size
    and 0 <= from < order.size
    and 0 <= to < order.size
    and every rank in 0..order.size {
      source = if rank == to {
        from
      } else if from <= rank < to {
        rank + 1
      } else if to < rank <= from {
        rank - 1
      } else {
        rank
      }

      order[rank] == old_order[source] and identical(spread[rank], old_spread[source])
    }
}
