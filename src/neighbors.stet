// Says which cells a cell is coded from. A cell is one place at one hour.
//
// A block's cells are coded place by place, and each place hour by hour. A coder keeps one slot for
// each hour, which holds the cell that was last coded at that hour. So the slot before a cell's own
// has the hour before, and its own slot still has the place before.

// The format gives a forecast's number, and a count of forecasts, one byte each.
pub const max_forecasts = 255

pub type ForecastCount = Int where 1 <= it <= max_forecasts

// The slot that a cell will be kept in, and the slots of its two neighbors.
pub data Slots { own: Size, earlier: Size, beside: Size }

pub inline fn Slots.are_below(self, hours: Size) -> Bool {
  @own < hours and @earlier < hours and @beside < hours
}

// A cell that lacks one neighbor uses the other twice. A block's first cell has neither, and uses
// what its slot starts with.
pub fn Slots.new(place_in_block: Size, hour: Size) -> Slots {
  claim result.own == hour and result.earlier <= hour and result.beside <= hour

  earlier = max(hour - 1, 0)
  Slots { own: hour, earlier, beside: if place_in_block > 0 { hour } else { earlier } }
}

// One cell's items, from a list that has `size` for each cell.
pub spec fn cell_of<T: Exact>(items: [T], size: Int, cell: Int) -> [T] {
  start = cell * size
  if 0 <= start and 0 <= size and start + size <= items.size {
    items[start..start + size]
  } else {
    []
  }
}
