// Finds which side of a threshold each of a series' running means is on, exactly.

import ./exact { Sum }

// An alert on the mean of this many hours. A forecast's mean at an hour ends with that hour.
pub data MeanAlert { hours: Int, threshold: F32 }

MeanAlert is Shown {
  fn text(self) -> Text { "{@hours} hours at {@threshold}" }
}

// -1 for a mean that's below the threshold, 0 for one that's on it, and 1 for one that's above.
pub type Side = i8

// Returns how many means a series has. The first is at hour `@hours - 1`.
pub inline fn MeanAlert.mean_count(self, hours: Size) -> Size {
  require 1 <= @hours <= hours

  hours - @hours + 1
}

// Returns the side of each of a series' means, earliest first.
pub fn MeanAlert.sides(self, series: [F32]) -> List<Side> {
  require 1 <= @hours <= series.size

  var sides = List<Side>.filled(@mean_count(series.size), 0)
  @find_exact_sides(series, edit sides)
  sides
}

fn MeanAlert.find_exact_sides(self, series: [F32], edit sides: [Side]) {
  require 1 <= @hours <= series.size, sides.size == @mean_count(series.size)

  var excess = Sum.new()
  excess.add(@threshold, -@hours)
  for value in series[..@hours - 1] { excess.add(value, 1) }
  for first in 0..sides.size {
    excess.add(series[first + @hours - 1], 1)
    sides[first] = i8(excess.sign())
    excess.add(series[first], -1)
  }
}
