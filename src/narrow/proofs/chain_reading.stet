part of chain_reading

spec fn Cells.are_at(self, place: Place, hour: Int) -> Bool {
  @gaps == place.gaps
    and @stride == 4 * place.layout.lanes
    and @outermost == place.grid.edge_level - keying.padding
    and @lowest == place.lowest_after(hour)
    and every rank in 0..lanes {
      @has_gap[rank] == if 0 < rank < place.forecasts { 0xff } else { 0 }
    }
}

spec fn Place.are_gaps(self, hour: Int, gaps: Row) -> Bool {
  gaps[0] == 0 and every rank in 1..@forecasts {
    gaps[rank] == (@gaps.get(hour * 4 * @layout.lanes + rank) else 0)
  }
}

proof fn Place.gaps_add_up(self, hour: Int, gaps: Row, rank: Int) {
  require @are_gaps(hour, gaps), 0 <= rank < @forecasts
  decreases rank

  claim gaps[..rank + 1].sum() == @height(hour, rank)

  if rank > 0 { @gaps_add_up(hour, gaps, rank - 1) }
}

spec fn are_ranks_in(ranks: [u8], order: Row, forecasts: Int) -> Bool {
  forecasts <= ranks.size == lanes and every forecast in 0..forecasts {
    ranks[forecast] < forecasts and order[ranks[forecast]] == forecast
  }
}

// Result: what `find_history` and `find_values` find is on the sides that the alert table gives it.
// README.md rests on this, though nothing calls it.
pub proof fn Place.value_is_restored(
  self,
  source: Source,
  place: Int,
  hour: Int,
  rank: Int,
  value: F32,
) {
  require @is_for(source.header), @has_sides_of(source, place), @is_value_of_rank(hour, rank, value)
  require 0 <= hour < @layout.hours, 0 <= rank < @forecasts

  spec level = @lowest_after(hour + 1) + @height(hour, rank)
  spec rounded = source.header.grid.even_value(i32(level))

  claim rounded.is_finite()
  claim source.table.is_restored(
    source.file, source.header.thresholds, @forecasts, place, hour, rank, rounded, value,
  )

  @grid.even_value_is_finite(i32(level))
  @sides.restore_values(source.header, source.table, source.file, place, hour, rank, rounded, value)
}
