// A key is a height plus a side for each threshold that's in reach. Each of those rises with the
// value, so two keys differ by at least as much as any one of them does.

part of keying

spec fn are_heights(keys: Row, heights: Row, lowest: i32, levels: [i32]) -> Bool {
  opaque
  levels.size <= lanes
    and has_zero(heights, levels.size)
    and (every lane in levels.size..lanes { keys[lane] == padding })
    and every lane, level in levels {
      keys[lane] == heights[lane] and heights[lane] == min(level - lowest, padding)
    }
}

// What's true of a cell's keys after some of the thresholds. A key that has reached `padding` stays
// there, and then the place isn't narrow.
spec fn are_keys_so_far(
  keys: Row,
  heights: Row,
  lowest: i32,
  grid: Grid,
  thresholds: [Threshold],
  cell: [F32],
) -> Bool {
  opaque
  cell.size <= lanes
    and has_zero(heights, cell.size)
    and (every lane in cell.size..lanes { keys[lane] == padding })
    and (every lane, value in cell {
      value.abs() < grid.edge
        and (keys[lane] == padding or lowest + heights[lane] == grid.even_level(value))
    })
    and every a in 0..cell.size {
      every b in 0..cell.size {
        if cell[a] <= cell[b] and keys[a] < padding and keys[b] < padding {
          (keys[b] - keys[a] == heights[b] - heights[a] or are_parted(thresholds, cell[a], cell[b]))
            and 0 <= heights[b] - heights[a] <= keys[b] - keys[a]
            and every threshold in thresholds {
              threshold.side_of(cell[b]) - threshold.side_of(cell[a]) <= keys[b] - keys[a]
            }
        }
      }
    }
}

// Whether each key has gone up by how far its side is above `base`.
spec fn are_raised(keys: Row, before: Row, threshold: Threshold, cell: [F32], base: Int) -> Bool {
  opaque
  cell.size <= lanes
    and (every lane in cell.size..lanes { keys[lane] == before[lane] })
    and every lane, value in cell {
      rise = threshold.side_of(value) - base
      rise >= 0 and keys[lane] == min(before[lane] + rise, padding)
    }
}

proof fn heights_are_first_keys(
  keys: Row,
  heights: Row,
  lowest: i32,
  grid: Grid,
  levels: [i32],
  values: [F32],
  forecasts: Size,
  hour: Size,
) {
  require hour * forecasts + forecasts <= values.size <= levels.size
  require every i, value in values {
    value.abs() < grid.edge and levels[i] == grid.even_level(value)
  }

  require are_heights(keys, heights, lowest, cell_of(levels, forecasts, hour))

  spec cell = cell_of(values, forecasts, hour)

  claim are_keys_so_far(keys, heights, lowest, grid, [], cell)

  prove every lane, value in cell {
    value.abs() < grid.edge and cell_of(levels, forecasts, hour)[lane] == grid.even_level(value)
  }

  prove every a in 0..cell.size {
    every b in 0..cell.size {
      if cell[a] <= cell[b] { grid.even_level(cell[a]) <= grid.even_level(cell[b]) }
    }
  } by {
    grid.even_levels_rise(cell[a], cell[b])
  }
}

proof fn one_side_needs_no_split(
  keys: Row,
  threshold: Threshold,
  side: Int,
  values: [F32],
  forecasts: Size,
  hours: Size,
  hour: Size,
) {
  require hour < hours,
    forecasts <= lanes,
    values.size == hours * forecasts,
    side == below or side == above
  require every value in values { threshold.side_of(value) == side }

  spec cell = cell_of(values, forecasts, hour)

  claim threshold.counts(cell) == Counts { above: if side == above { forecasts } else { 0 }, on: 0 }
  claim are_raised(keys, keys, threshold, cell, side)

  prove cell.size == forecasts and every value in cell { threshold.side_of(value) == side }
}

proof fn raising_keeps_keys(
  keys: Row,
  before: Row,
  heights: Row,
  lowest: i32,
  grid: Grid,
  thresholds: [Threshold],
  index: Int,
  cell: [F32],
  base: Int,
) {
  require 0 <= index < thresholds.size, are_raised(keys, before, thresholds[index], cell, base)
  require are_keys_so_far(before, heights, lowest, grid, thresholds[..index], cell)

  claim are_keys_so_far(keys, heights, lowest, grid, thresholds[..index + 1], cell)
}

proof fn keys_are_finished(
  keys: Row,
  heights: Row,
  lowest: i32,
  grid: Grid,
  thresholds: [Threshold],
  cell: [F32],
) {
  require are_keys_so_far(keys, heights, lowest, grid, thresholds, cell)
  require cell.size <= lanes, every lane in 0..cell.size { keys[lane] < padding }

  claim has_levels(lowest, heights, grid, cell)
  claim are_keys_for(keys, heights, thresholds, cell)
}

proof fn sides_are_counted(sides: Row, threshold: Threshold, cell: [F32], count: Int) {
  require 0 <= count <= lanes, cell.size <= lanes
  require every lane in 0..lanes {
    sides[lane] == if lane < cell.size { threshold.side_of(cell[lane]) } else { below }
  }

  decreases count

  spec counts = threshold.counts(cell[..min(count, cell.size)])

  claim sides[..count].count(side => side == above) == counts.above
  claim sides[..count].count(side => side == on) == counts.on

  if count > 0 { sides_are_counted(sides, threshold, cell, count - 1) }
}

pub proof fn Place.can_be_sorted(self, header: Header, values: [F32]) {
  require @is_for(header, values), values.size == header.shape.hours * header.shape.forecasts

  claim @is_sortable(header.shape.hours, header.shape.forecasts)
}

// The same steps, for all of a place's hours.

spec fn Place.is_keyed_by(self, thresholds: Int, header: Header, values: [F32]) -> Bool {
  opaque
  0 <= thresholds <= header.thresholds.size and every hour in 0..@lowest.size {
    cell = cell_of(values, header.shape.forecasts, hour)
    are_keys_so_far(
      @keys[hour],
      @heights[hour],
      @lowest[hour],
      header.grid,
      header.thresholds[..thresholds],
      cell,
    )
  }
}

proof fn keying_starts(place: Place, header: Header, values: [F32], levels: [i32]) {
  spec forecasts = header.shape.forecasts

  require values.size == place.lowest.size * forecasts <= levels.size
  require every i, value in values {
    value.abs() < header.grid.edge and levels[i] == header.grid.even_level(value)
  }

  require every hour in 0..place.lowest.size {
    are_heights(
      place.keys[hour],
      place.heights[hour],
      place.lowest[hour],
      cell_of(levels, forecasts, hour),
    )
  }

  claim place.is_keyed_by(0, header, values)

  prove every hour, keys in place.keys {
    are_keys_so_far(
      keys,
      place.heights[hour],
      place.lowest[hour],
      header.grid,
      [],
      cell_of(values, forecasts, hour),
    )
  } by {
    heights_are_first_keys(
      keys,
      place.heights[hour],
      place.lowest[hour],
      header.grid,
      levels,
      values,
      forecasts,
      hour,
    )
  }
}

proof fn one_more_is_keyed(
  place: Place,
  before: Place,
  index: Size,
  header: Header,
  values: [F32],
  base: Int,
) {
  spec forecasts = header.shape.forecasts

  require index < header.thresholds.size, before.is_keyed_by(index, header, values)
  require place.lowest == before.lowest, place.heights == before.heights
  require every hour, keys in place.keys {
    are_raised(
      keys,
      before.keys[hour],
      header.thresholds[index],
      cell_of(values, forecasts, hour),
      base,
    )
  }

  claim place.is_keyed_by(index + 1, header, values)

  prove every hour, keys in place.keys {
    are_keys_so_far(
      keys,
      place.heights[hour],
      place.lowest[hour],
      header.grid,
      header.thresholds[..index + 1],
      cell_of(values, forecasts, hour),
    )
  } by {
    raising_keeps_keys(
      keys,
      before.keys[hour],
      place.heights[hour],
      place.lowest[hour],
      header.grid,
      header.thresholds,
      index,
      cell_of(values, forecasts, hour),
      base,
    )
  }
}

proof fn one_side_is_keyed(place: Place, index: Size, header: Header, values: [F32], side: Int) {
  spec forecasts = header.shape.forecasts
  spec counts = Counts { above: if side == above { forecasts } else { 0 }, on: 0 }

  require index < header.thresholds.size, place.is_keyed_by(index, header, values)
  require forecasts <= lanes,
    values.size == place.lowest.size * forecasts,
    side == below or side == above
  require every value in values { header.thresholds[index].side_of(value) == side }

  claim place.is_keyed_by(index + 1, header, values)
  claim every hour in 0..place.lowest.size {
    header.thresholds[index].counts(cell_of(values, forecasts, hour)) == counts
  }

  threshold = header.thresholds[index]
  prove every hour, keys in place.keys {
    cell = cell_of(values, forecasts, hour)
    threshold.counts(cell) == counts and are_raised(keys, keys, threshold, cell, side)
  } by {
    one_side_needs_no_split(keys, threshold, side, values, forecasts, place.lowest.size, hour)
  }

  one_more_is_keyed(place, place, index, header, values, side)
}

proof fn keying_ends(place: Place, header: Header, values: [F32]) {
  spec forecasts = header.shape.forecasts

  require place.is_keyed_by(header.thresholds.size, header, values), place.moves_slowly()
  require place.lowest.size == header.shape.hours, forecasts <= lanes
  require every keys in place.keys {
    every lane in 0..forecasts { keys[lane] < padding }
  }

  claim place.is_for(header, values)

  prove every hour, keys in place.keys {
    cell = cell_of(values, forecasts, hour)
    has_levels(place.lowest[hour], place.heights[hour], header.grid, cell)
      and are_keys_for(keys, place.heights[hour], header.thresholds, cell)
  } by {
    keys_are_finished(
      keys,
      place.heights[hour],
      place.lowest[hour],
      header.grid,
      header.thresholds,
      cell_of(values, forecasts, hour),
    )
  }
}
