// Rounds a place's values, and gives each forecast of each cell a key of one byte to be sorted by.
// Two forecasts have the same key if they decode to the same value, and otherwise the lower value
// has the lower key.

import masks
import ../alert_table
import ../alerts { Tally }
import ../grid { Grid }
import ../header { Header }
import ./rows { Row, lanes }

// The lanes that have no forecast have this key, so that they stay at the end.
pub const padding: u8 = 255

// Returns the level that's furthest from zero of those that a narrow block can have.
pub fn outermost_level(grid: Grid) -> i32 { i32(grid.edge_level) - padding }

// One place, with an item in each list for each hour.
pub data Place {
  lowest: List<i32>,   // the cell's lowest level
  heights: List<Row>,  // how far each forecast's level is above that
  keys: List<Row>,
}

pub fn Place.new(hours: Size) -> Place {
  Place {
    lowest: List.filled(hours, i32(0)),
    heights: List.filled(hours, rows.zeros),
    keys: List.filled(hours, rows.zeros),
  }
}

// Scratch space. `levels` and `sides` have an item for each of a place's values, and a spare row.
pub type Keyer { levels: List<i32>, sides: List<u8>, tallies: List<Tally> }

pub fn Keyer.new(hours: Size, forecasts: Size) -> Keyer {
  Keyer {
    levels: List.filled(hours * forecasts + lanes, i32(0)),
    sides: List.filled(hours * forecasts + lanes, u8(0)),
    tallies: List.filled(hours, Tally { above: 0, on: 0 }),
  }
}

// Fills in a place and appends its alert rows. It returns false if the place isn't narrow, because
// a key or the change in a lowest level needs more than a byte, or a value is past the even levels.
// `upcoming` has the next place's values, which are only prefetched.
pub simd fn Keyer.find(
  edit self,
  header: Header,
  values: [F32],
  upcoming: [F32],
  edit place: Place,
  edit alert_rows: List<u8>,
) -> Bool {
  forecasts = header.shape.forecasts
  (least, most) = round(header.grid, values, edit @levels[..values.size]) else return false
  outermost = outermost_level(header.grid)
  if least < -outermost or most > outermost { return false }
  if not find_heights(@levels, forecasts, upcoming, edit place) { return false }

  for threshold in header.thresholds {
    // A higher value never has a lower level, so most thresholds are plainly out of reach.
    level = header.grid.level(threshold.value)
    if least <= level <= most {
      find_sides(values, threshold.value, edit @sides[..values.size])
      split_keys(@sides, forecasts, edit place.keys, edit @tallies)
      alert_table.write_short(@tallies, edit alert_rows)
    } else {
      count = if level < least { u8(forecasts) } else { 0 }
      alert_table.write_short([Tally { above: count, on: 0 }], edit alert_rows)
    }
  }

  used = used_lanes(forecasts)
  var highest = rows.zeros
  for keys in place.keys {
    highest = rows.of(lane => max(highest[lane], keys[lane] & used[lane]))
  }

  masks.bitmask_x64(lane => highest[lane] == padding) == 0
}

// Returns the lowest and highest of the levels, or none if a value isn't within the even ones.
inline fn round(grid: Grid, values: [F32], edit levels: [i32]) -> (i32, i32)? {
  require levels.size == values.size

  var least = i32.max_value(), most = i32.min_value(), outside: u32 = 0
  for i, value in values {
    level = grid.even_level(value)
    levels[i] = level
    least = min(least, level)
    most = max(most, level)
    outside |= u32(not (value.abs() < grid.edge))
  }

  if outside == 0 { (least, most) } else { none }
}

// Returns a row with all ones in the lanes that have a forecast, and zeros in the rest.
pub inline fn used_lanes(forecasts: Size) -> Row {
  count = u8(forecasts)
  rows.of(lane => if rows.counting[lane] < count { 0xff } else { 0 })
}

// Sets each cell's lowest level, its heights, and its keys as they are before any threshold. A
// height that's too large for a key is kept as `padding`.
inline fn find_heights(levels: [i32], forecasts: Size, upcoming: [F32], edit place: Place) -> Bool {
  used = used_lanes(forecasts)
  count = i32(forecasts)
  for hour, edit lowest in place.lowest {
    for lane in 0..lanes by rows.word_lanes { upcoming.prefetch(hour * forecasts + lane) }

    own = levels[hour * forecasts..][..lanes]
    var cell = [i32(0); lanes], least = i32.max_value()
    for lane in 0..lanes {
      cell[lane] = if i32(lane) < count { own[lane] } else { i32.max_value() }
    }

    for lane in 0..lanes { least = min(least, cell[lane]) }

    // The difference between two i32s can be too large for one, but it always fits in a u32.
    heights = rows.of(lane => u8(min(u32.wrap(cell[lane] -% least), padding)))
    lowest = least
    place.heights[hour] = heights
    place.keys[hour] = rows.of(lane => heights[lane] | ~used[lane])
  }

  every hour in 1..place.lowest.size {
    i8.of(Int(place.lowest[hour]) - place.lowest[hour - 1]) is not none
  }
}

// A side is 0 for a value that's below the threshold, and otherwise one of these.
const on: u8 = 1
const above: u8 = 2

inline fn find_sides(values: [F32], threshold: F32, edit sides: [u8]) {
  require sides.size == values.size

  for i, value in values {
    sides[i] = u8(if value > threshold { u32(above) } else if value == threshold { on } else { 0 })
  }
}

// Raises each key by its side, which splits a level where the threshold does.
inline fn split_keys(sides: [u8], forecasts: Size, edit keys: [Row], edit tallies: [Tally]) {
  require tallies.size == keys.size

  used = used_lanes(forecasts)
  for hour, edit tally in tallies {
    loaded = rows.load(sides, hour * forecasts)
    own = rows.of(lane => loaded[lane] & used[lane])
    keys[hour] = rows.of(lane => keys[hour][lane].saturating_add(own[lane]))
    tally = Tally {
      above: u8(masks.bitmask_x64(lane => own[lane] == above).count_ones()),
      on: u8(masks.bitmask_x64(lane => own[lane] == on).count_ones()),
    }
  }
}
