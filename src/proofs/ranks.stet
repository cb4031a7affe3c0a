// A repair is a counting sort by tier. It works because each tier is wanted by as many forecasts as
// it has ranks.

part of ranks

// Whether the lowest `count` ranks have their tiers.
spec fn are_tiers(of_rank: Row, first_ranks: Row, spread: [F32], count: Int) -> Bool {
  1 <= count <= min(spread.size, max_forecasts)
    and of_rank[0] == 0
    and (every rank in 1..count {
      of_rank[rank] == of_rank[rank - 1] + Int(spread[rank] != spread[rank - 1])
    })
    and (every rank in 0..count { of_rank[rank] <= of_rank[count - 1] })
    and every tier in 0..Int(of_rank[count - 1]) + 1 {
      first_ranks[tier] < count
        and of_rank[first_ranks[tier]] == tier
        and every rank in 0..count { (of_rank[rank] < tier) == (rank < first_ranks[tier]) }
    }
}

spec fn Tiers.all_fit(self, order: [u8], ranks: Row) -> Bool {
  order.size <= max_forecasts
    and every rank, forecast in order { @of_rank[rank] == @of_rank[ranks[forecast]] }
}

// Whether every forecast that wants a tier finds a rank in it.
spec fn Tiers.have_room(self, wanted: [u8]) -> Bool {
  opaque
  wanted.size <= max_forecasts and every tier in wanted {
    end = @first_ranks[tier] + wanted.count_of(tier)
    end <= wanted.size and every rank in Int(@first_ranks[tier])..end { @of_rank[rank] == tier }
  }
}

// The rank that a repair gives the forecast at a position.
spec fn Tiers.place_of(self, wanted: Row, at: Int) -> Int {
  if 0 <= at <= max_forecasts {
    @first_ranks[wanted[at]] + wanted[..at].count_of(wanted[at])
  } else {
    0
  }
}

proof fn place_is_in_tier(tiers: Tiers, wanted: Row, size: Int, at: Int) {
  require 0 <= at < size <= max_forecasts, tiers.have_room(wanted[..size])

  claim 0 <= tiers.place_of(wanted, at) < size
    and tiers.of_rank[tiers.place_of(wanted, at)] == wanted[at]
}

proof fn places_differ(tiers: Tiers, wanted: Row, size: Int, earlier: Int, later: Int) {
  require 0 <= earlier < later < size <= max_forecasts, tiers.have_room(wanted[..size])

  claim tiers.place_of(wanted, earlier) != tiers.place_of(wanted, later)

  place_is_in_tier(tiers, wanted, size, earlier)
}

// The rank where a tier starts, or the spread's size if there's no such tier.
spec fn Tiers.start_of(self, size: Int, tier: Int) -> Int {
  if 1 <= size <= max_forecasts and 0 <= tier <= @of_rank[size - 1] {
    @first_ranks[tier]
  } else {
    size
  }
}

proof fn lower_tiers_are_full(
  tiers: Tiers,
  spread: [F32],
  ranks: Row,
  order: [u8],
  wanted: Row,
  tier: Int,
) {
  require order.size == spread.size,
    are_tiers(tiers.of_rank, tiers.first_ranks, spread, spread.size),
    tier >= 0
  require are_ranks_in(ranks[..spread.size], spread), is_order(order)
  require every rank, forecast in order { wanted[rank] == tiers.of_rank[ranks[forecast]] }

  spec size = spread.size
  spec start = tiers.start_of(size, tier)

  claim wanted[..size].count(own => own < tier) == start
  claim every rank in 0..size { (tiers.of_rank[rank] < tier) == (rank < start) }

  ordered = order.map(forecast => ranks[forecast])
  rank_order.order_keeps_count(order, ranks[..size], ordered, own => own < start)

  prove every count in 0..size + 1 {
    wanted[..count].count(own => own < tier) == ordered[..count].count(own => own < start)
  }

  if 0 < start < size { prove spread[start - 1] != spread[start] }
}

proof fn tiers_have_room(tiers: Tiers, spread: [F32], ranks: Row, order: [u8], wanted: Row) {
  require order.size == spread.size,
    are_tiers(tiers.of_rank, tiers.first_ranks, spread, spread.size)
  require are_ranks_in(ranks[..spread.size], spread), is_order(order)
  require every rank, forecast in order { wanted[rank] == tiers.of_rank[ranks[forecast]] }

  claim tiers.have_room(wanted[..order.size])

  size = order.size
  prove every at in 0..size {
    end = tiers.first_ranks[wanted[at]] + wanted[..size].count_of(wanted[at])
    end <= size and every rank in Int(tiers.first_ranks[wanted[at]])..end {
      tiers.of_rank[rank] == wanted[at]
    }
  } by {
    tier = wanted[at]
    prove tiers.start_of(size, tier) == tiers.first_ranks[tier]
    lower_tiers_are_full(tiers, spread, ranks, order, wanted, tier)
    lower_tiers_are_full(tiers, spread, ranks, order, wanted, tier + 1)
  }
}

proof fn placing_gives_order(tiers: Tiers, ranks: Row, start: [u8], wanted: Row, order: Row) {
  require start.size <= max_forecasts, is_order(start), tiers.have_room(wanted[..start.size])
  require every at, forecast in start {
    wanted[at] == tiers.of_rank[ranks[forecast]]
      and order.get(tiers.place_of(wanted, at)) == forecast
  }

  claim is_order(order[..start.size]) and tiers.all_fit(order[..start.size], ranks)

  size = start.size
  places = range_list(0, size).map(at => tiers.place_of(wanted, at))
  prove every at in 0..size {
    0 <= places[at] < size
      and tiers.of_rank[places[at]] == wanted[at]
      and order[places[at]] == start[at]
  } by {
    place_is_in_tier(tiers, wanted, size, at)
  }

  pigeonhole_in_range(places, place => place, 0, size)
}

proof fn tier_has_one_value(tiers: Tiers, spread: [F32], lower: Int, higher: Int) {
  require are_tiers(tiers.of_rank, tiers.first_ranks, spread, spread.size),
    every value in spread { not value.is_nan() }
  require 0 <= lower <= higher < spread.size
  decreases higher

  claim tiers.of_rank[lower] < tiers.of_rank[higher]
    or tiers.of_rank[lower] == tiers.of_rank[higher] and spread[lower] == spread[higher]

  if lower < higher { tier_has_one_value(tiers, spread, lower, higher - 1) }
}

proof fn tiers_give_values(tiers: Tiers, spread: [F32], ranks: Row, order: [u8]) {
  require order.size == spread.size,
    are_tiers(tiers.of_rank, tiers.first_ranks, spread, spread.size)
  require are_ranks_in(ranks[..spread.size], spread), is_order(order), tiers.all_fit(order, ranks)

  claim every rank, forecast in order {
    forecast < spread.size and spread[rank] == spread[ranks[forecast]]
  }

  prove every rank, forecast in order {
    forecast < spread.size and spread[rank] == spread[ranks[forecast]]
  } by {
    tier_has_one_value(
      tiers,
      spread,
      min(rank, Int(ranks[forecast])),
      max(rank, Int(ranks[forecast])),
    )
  }
}

proof fn one_slot_changed(slots: [u8], before: [u8], size: Int, hours: Int, own: Int, order: [u8]) {
  require 0 <= own < hours, order.size == size > 0, before.size == hours * size, is_order(order)
  require every slot in 0..hours { is_order(cell_of(before, size, slot)) }
  require slots == before[..own * size] + order + before[own * size + size..]

  claim cell_of(slots, size, own) == order
    and every slot in 0..hours { is_order(cell_of(slots, size, slot)) }
}
