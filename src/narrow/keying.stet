// Rounds a place's values, and gives each forecast of each cell a key of one byte to be sorted by.
// Two forecasts have the same key if they decode to the same value, and otherwise the lower value
// has the lower key.

part proofs/keying

import masks
import ../alert_table
import ../alerts { Counts, Tally, Threshold, above, below, on }
import ../grid { Grid }
import ../header { Header }
import ../neighbors { cell_of }
import ./rows { Row, lanes }

// The lanes that have no forecast have this key, so that they stay at the end.
pub const padding: u8 = 255

// Returns the level that's furthest from zero of those that a narrow block can have.
pub fn outermost_level(grid: Grid) -> i32 { i32(grid.edge_level) - padding }

// One place, with an item in each list for each hour.
pub data Place {
  lowest: List<i32>,   // the cell's lowest level
  heights: List<Row>,  // how far each forecast's level is above that
  keys: List<Row>,
} where heights.size == lowest.size and keys.size == lowest.size

pub fn Place.new(hours: Size) -> Place {
  claim result.lowest.size == hours

  Place {
    lowest: List.filled(hours, i32(0)),
    heights: List.filled(hours, rows.zeros),
    keys: List.filled(hours, rows.zeros),
  }
}

// Whether a place has the level of each of its values, and keys to sort them by.
pub spec fn Place.is_for(self, header: Header, values: [F32]) -> Bool {
  @lowest.size == header.shape.hours and @moves_slowly() and every hour in 0..@lowest.size {
    cell = cell_of(values, header.shape.forecasts, hour)
    has_levels(@lowest[hour], @heights[hour], header.grid, cell)
      and are_keys_for(@keys[hour], @heights[hour], header.thresholds, cell)
  }
}

// The part of that which sorting relies on.
pub spec fn Place.is_sortable(self, hours: Int, forecasts: Int) -> Bool {
  @lowest.size == hours
    and @moves_slowly()
    and every hour in 0..hours { are_sortable(@keys[hour], @heights[hour], forecasts) }
}

pub spec fn are_sortable(keys: Row, heights: Row, forecasts: Int) -> Bool {
  opaque
  forecasts <= lanes
    and has_zero(heights, forecasts)
    and (every lane in 0..lanes { (keys[lane] == padding) == (lane >= forecasts) })
    and every a in 0..forecasts {
      every b in 0..forecasts { keys[a] > keys[b] or heights[a] <= heights[b] }
    }
}

pub spec fn Place.moves_slowly(self) -> Bool {
  every hour in 1..@lowest.size { -128 <= @lowest[hour] - @lowest[hour - 1] < 128 }
}

pub spec fn has_levels(lowest: i32, heights: Row, grid: Grid, cell: [F32]) -> Bool {
  opaque
  cell.size <= lanes and has_zero(heights, cell.size) and every forecast, value in cell {
    value.abs() < grid.edge and lowest + heights[forecast] == grid.even_level(value)
  }
}

pub spec fn has_zero(heights: Row, forecasts: Int) -> Bool {
  any forecast in 0..min(forecasts, lanes) { heights[forecast] == 0 }
}

// Sorting by these keys sorts by level, and by the side of every threshold. So forecasts with the
// same key can swap ranks without changing their values. Nothing else parts two keys.
pub spec fn are_keys_for(keys: Row, heights: Row, thresholds: [Threshold], cell: [F32]) -> Bool {
  opaque
  cell.size <= lanes
    and (every lane in 0..lanes { (keys[lane] == padding) == (lane >= cell.size) })
    and every a in 0..cell.size {
      every b in 0..cell.size {
        (keys[a] == keys[b] or heights[a] != heights[b] or are_parted(thresholds, cell[a], cell[b]))
          and if keys[a] <= keys[b] {
            heights[a] <= heights[b] and every threshold in thresholds {
              threshold.side_of(cell[a]) <= threshold.side_of(cell[b])
            }
          }
      }
    }
}

pub spec fn are_parted(thresholds: [Threshold], a: F32, b: F32) -> Bool {
  any threshold in thresholds { threshold.side_of(a) != threshold.side_of(b) }
}

// Scratch space. `levels` and `sides` have an item for each of a place's values, and a spare row.
pub type Keyer { levels: List<i32>, sides: List<u8>, tallies: List<Tally> }

pub fn Keyer.new(hours: Size, forecasts: Size) -> Keyer {
  Keyer {
    levels: List.filled(hours * forecasts + lanes, i32(0)),
    sides: List.filled(hours * forecasts + lanes, u8(0)),
    tallies: List.filled(hours, Tally { above: 0, on: 0 }),
  }
}

// Fills in a place and appends its alert rows. It returns false if the place isn't narrow, because
// a key or the change in a lowest level needs more than a byte, or a value is past the even levels.
// `upcoming` has the next place's values, which are only prefetched.
pub simd fn Keyer.find(
  edit self,
  header: Header,
  values: [F32],
  upcoming: [F32],
  edit place: Place,
  edit alert_rows: List<u8>,
) -> Bool {
  require header.shape.forecasts <= lanes,
    values.size == header.shape.hours * header.shape.forecasts
  require @levels.size == @sides.size == values.size + lanes
  require @tallies.size == place.lowest.size == header.shape.hours

  claim (old alert_rows).is_prefix_of(alert_rows)
  claim if result {
    alert_table.are_rows_for(
      alert_rows[old alert_rows.size..],
      header.thresholds,
      values,
      header.shape.hours,
      header.shape.forecasts,
    )
  }

  claim if result { place.is_for(header, values) }

  (grid, forecasts) = (header.grid, header.shape.forecasts)
  (least, most) = round(grid, values, edit @levels[..values.size]) else return false
  outermost = outermost_level(grid)
  if least < -outermost or most > outermost { return false }
  if not find_heights(@levels, forecasts, upcoming, edit place) { return false }

  spec hours = header.shape.hours
  spec start = alert_rows.size
  proof keying_starts(place, header, values, @levels)
  for index, threshold in header.thresholds {
    invariant (old alert_rows).is_prefix_of(alert_rows) and place.is_keyed_by(index, header, values)

    spec before = place
    spec rows_before = alert_rows
    if common_side(grid, threshold, least, most) is some(side) {
      count = if side == above { u8(forecasts) } else { 0 }
      alert_table.write_short([Tally { above: count, on: 0 }], edit alert_rows)
      proof alert_table.steady_pair_has_any_hours(alert_rows[rows_before.size..], hours)
      proof one_side_is_keyed(place, index, header, values, side)
    } else {
      split_keys(values, threshold, forecasts, edit @sides, edit place.keys, edit @tallies)
      alert_table.write_short(@tallies, edit alert_rows)
      proof one_more_is_keyed(place, before, index, header, values, 0)
    }

    proof alert_table.next_pair(
      alert_rows[start..],
      rows_before[start..],
      alert_rows[rows_before.size..],
      header.thresholds,
      index,
      values,
      hours,
      forecasts,
    )
  }

  if not all_fit(place.keys, forecasts) { return false }
  proof keying_ends(place, header, values)
  true
}

// Returns the lowest and highest of the levels, or none if a value isn't within the even ones.
inline fn round(grid: Grid, values: [F32], edit levels: [i32]) -> (i32, i32)? {
  require levels.size == values.size

  claim if result is some((least, most)) {
    every i, value in values {
      value.abs() < grid.edge and levels[i] == grid.even_level(value) and least <= levels[i] <= most
    }
  }

  var least = i32.max_value(), most = i32.min_value(), outside: u32 = 0
  for i, value in values {
    invariant every done in 0..i {
      levels[done] == grid.even_level(values[done])
        and least <= levels[done] <= most
        and (outside != 0 or values[done].abs() < grid.edge)
    }

    level = grid.even_level(value)
    levels[i] = level
    least = min(least, level)
    most = max(most, level)
    outside |= u32(not (value.abs() < grid.edge))
  }

  if outside == 0 { (least, most) } else { none }
}

// Returns a row with all ones in the lanes that have a forecast, and zeros in the rest.
pub inline fn used_lanes(forecasts: Size) -> Row {
  require forecasts <= lanes

  claim every lane in 0..lanes {
    result[lane] == if lane < forecasts { 0xff } else { 0 }
  }

  count = u8(forecasts)
  rows.of(lane => if rows.counting[lane] < count { 0xff } else { 0 })
}

// Sets each cell's lowest level, its heights, and its keys as they are before any threshold. A
// height that's too large for a key is kept as `padding`.
inline fn find_heights(levels: [i32], forecasts: Size, upcoming: [F32], edit place: Place) -> Bool {
  require 1 <= forecasts <= lanes, levels.size == place.lowest.size * forecasts + lanes

  claim place.lowest.size == old place.lowest.size and result == place.moves_slowly()
  claim every hour in 0..place.lowest.size {
    are_heights(
      place.keys[hour],
      place.heights[hour],
      place.lowest[hour],
      cell_of(levels, forecasts, hour),
    )
  }

  used = used_lanes(forecasts)
  count = i32(forecasts)
  for hour in 0..place.lowest.size {
    invariant every done in 0..hour {
      are_heights(
        place.keys[done],
        place.heights[done],
        place.lowest[done],
        cell_of(levels, forecasts, done),
      )
    }

    for lane in 0..lanes by rows.word_lanes { upcoming.prefetch(hour * forecasts + lane) }

    own = levels[hour * forecasts..][..lanes]
    var cell = [i32(0); lanes], least = i32.max_value()
    for lane in 0..lanes {
      invariant every done in 0..lane {
        cell[done] == if done < count { own[done] } else { i32.max_value() }
      }

      cell[lane] = if i32(lane) < count { own[lane] } else { i32.max_value() }
    }

    for lane in 0..lanes {
      invariant every done in 0..lane { least <= cell[done] }
      invariant if lane == 0 {
        least == i32.max_value()
      } else {
        any done in 0..min(lane, forecasts) { least == cell[done] }
      }

      least = min(least, cell[lane])
    }

    // The difference between two i32s can be too large for one, but it always fits in a u32.
    heights = rows.of(lane => u8(min(u32.wrap(cell[lane] -% least), padding)))
    keys = rows.of(lane => heights[lane] | ~used[lane])
    prove cell_of(levels, forecasts, hour) == own[..forecasts]
    prove are_heights(keys, heights, least, own[..forecasts])
    (place.lowest[hour], place.heights[hour], place.keys[hour]) = (least, heights, keys)
  }

  every hour in 1..place.lowest.size {
    i8.of(Int(place.lowest[hour]) - place.lowest[hour - 1]) is not none
  }
}

// Returns the side of a threshold that every value is on, if the range of their levels shows that.
// A higher value never has a lower level, so most thresholds are plainly out of reach.
inline fn common_side(grid: Grid, threshold: Threshold, least: i32, most: i32) -> u8? {
  claim if result is some(side) {
    (side == below or side == above) and every value: F32 {
      if value.abs() < grid.edge and least <= grid.even_level(value) <= most {
        threshold.side_of(value) == side
      }
    }
  }

  if threshold.value.abs() >= grid.edge {
    return if threshold.value < 0.0 { above } else { below }
  }

  level = grid.even_level(threshold.value)
  prove every value: F32 {
    if value.abs() < grid.edge {
      (value < threshold.value or grid.even_level(value) >= level)
        and (value > threshold.value or grid.even_level(value) <= level)
    }
  } by {
    if value <= threshold.value { grid.even_levels_rise(value, threshold.value) }
    if value >= threshold.value { grid.even_levels_rise(threshold.value, value) }
  }

  if level < least { above } else if level > most { below } else { none }
}

// Raises each key by its side, which splits a level where the threshold does.
inline fn split_keys(
  values: [F32],
  threshold: Threshold,
  forecasts: Size,
  edit sides: [u8],
  edit keys: [Row],
  edit tallies: [Tally],
) {
  require forecasts <= lanes, tallies.size == keys.size
  require values.size == keys.size * forecasts, sides.size == values.size + lanes

  claim every hour, tally in tallies {
    cell = cell_of(values, forecasts, hour)
    tally.counts() == threshold.counts(cell)
      and are_raised(keys[hour], (old keys)[hour], threshold, cell, 0)
  }

  find_sides(values, threshold, edit sides[..values.size])
  used = used_lanes(forecasts)
  for hour in 0..keys.size {
    invariant keys[hour..] == (old keys)[hour..]
    invariant every done in 0..hour {
      cell = cell_of(values, forecasts, done)
      tallies[done].counts() == threshold.counts(cell)
        and are_raised(keys[done], (old keys)[done], threshold, cell, 0)
    }

    loaded = rows.load(sides, hour * forecasts)
    own = rows.of(lane => loaded[lane] & used[lane])
    before = keys[hour]
    raised = rows.of(lane => before[lane].saturating_add(own[lane]))
    spec cell = cell_of(values, forecasts, hour)
    prove cell.size == forecasts
      and every lane, value in cell { own[lane] == threshold.side_of(value) }
    prove are_raised(raised, before, threshold, cell, 0)
    proof sides_are_counted(own, threshold, cell, lanes)
    keys[hour] = raised
    tallies[hour] = Tally { above: u8(rows.count_of(own, above)), on: u8(rows.count_of(own, on)) }
  }
}

inline fn find_sides(values: [F32], threshold: Threshold, edit sides: [u8]) {
  require sides.size == values.size

  claim every i, value in values { sides[i] == threshold.side_of(value) }

  at = threshold.value
  for i, value in values {
    sides[i] = u8(if value > at { u32(above) } else if value == at { on } else { below })
  }
}

// Returns whether every forecast's key is below `padding`.
inline fn all_fit(keys: [Row], forecasts: Size) -> Bool {
  require forecasts <= lanes

  claim if result {
    every row in keys {
      every lane in 0..forecasts { row[lane] < padding }
    }
  }

  used = used_lanes(forecasts)
  var highest = rows.zeros
  for hour, row in keys {
    invariant every done in 0..hour {
      every lane in 0..forecasts { keys[done][lane] <= highest[lane] }
    }

    highest = rows.of(lane => max(highest[lane], row[lane] & used[lane]))
  }

  masks.bitmask_x64(lane => highest[lane] == padding) == 0
}
