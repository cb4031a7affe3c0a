// Finds which side of a threshold each of a series' running means is on, exactly.

import ./exact { Sum }

// An alert on the mean of this many hours. A forecast's mean at an hour ends with that hour.
pub data MeanAlert { hours: Int, threshold: F32 }

MeanAlert is Shown {
  fn text(self) -> Text { "{@hours} hours at {@threshold}" }
}

// Why an ensemble can't have a mean alert.
pub type BadMeanAlert = too_short(MeanAlert) | too_long(MeanAlert) | bad_threshold(MeanAlert)

BadMeanAlert is Shown {
  fn text(self) -> Text {
    match self {
      :too_short(alert) => "the mean alert of {alert} has to cover at least 2 hours"
      :too_long(alert) => "the mean alert of {alert} covers more hours than the ensemble has"
      :bad_threshold(alert) => "the mean alert of {alert} has to have a finite threshold"
    }
  }
}

// Returns an ensemble's mean alerts by length and then by threshold, without repeats.
pub fn in_order(alerts: [MeanAlert], hours: Size) -> List<MeanAlert> fails BadMeanAlert {
  for alert in alerts {
    if alert.hours < 2 { fail :too_short(alert) }
    if alert.hours > hours { fail :too_long(alert) }
    if not alert.threshold.is_finite() { fail :bad_threshold(alert) }
  }

  var rising = alerts.sorted_by(alert => (alert.hours, alert.threshold))
  rising.dedup()
  rising
}

// -1 for a mean that's below the threshold, 0 for one that's on it, and 1 for one that's above.
pub type Side = i8

// Returns the first hour that has a mean.
pub inline fn MeanAlert.first_hour(self) -> Size {
  require @hours >= 1

  @hours - 1
}

// Returns how many means a series has.
internal inline fn MeanAlert.mean_count(self, hours: Size) -> Size {
  require 1 <= @hours <= hours

  hours - @hours + 1
}

// Finds one forecast's value at each hour, among values that go by hour and then by forecast.
pub inline fn find_series(values: [F32], forecasts: Size, forecast: Size, edit series: [F32]) {
  require forecast < forecasts, series.size * forecasts <= values.size

  for hour, edit value in series { value = values[hour * forecasts + forecast] }
}

// Returns the side of each of a series' means, earliest first.
internal simd fn MeanAlert.sides(self, series: [F32]) -> List<Side> {
  require 1 <= @hours <= series.size

  var sides = List<Side>.filled(@mean_count(series.size), 0)
  if not @find_clear_sides(series, edit sides) { @find_exact_sides(series, edit sides) }
  sides
}

// Returns, for each hour of a series, whether it has a mean and that's above the threshold.
pub fn alerts_by_hour(alert: MeanAlert, series: [F32]) -> List<Bool> {
  require 1 <= alert.hours <= series.size

  sides = alert.sides(series)
  first = alert.first_hour()
  List.filled_by(series.size, hour => hour >= first and sides[hour - first] > 0)
}

// A sum of this many rough values fits in an Int.
const most_rough_hours = 1 << 30

// Finds the sides from rough values, which is several times faster. It returns false if a mean is
// too close to the threshold for that.
inline fn MeanAlert.find_clear_sides(self, series: [F32], edit sides: [Side]) -> Bool {
  require 1 <= @hours <= series.size, sides.size == @mean_count(series.size)

  if @hours > most_rough_hours { return false }

  var top = exact.shift_of(@threshold)
  for value in series { top = max(top, exact.shift_of(value)) }

  roughs = series.map(value => exact.rough(value, top))
  var excess = -@hours * exact.rough(@threshold, top), are_clear = true
  for rough in roughs[..@hours - 1] { excess += rough }
  for first in 0..sides.size {
    excess += roughs[first + @hours - 1]

    // Each hour's part of the excess is out by less than 1.
    are_clear = are_clear & (excess.abs() >= @hours)
    sides[first] = if excess > 0 { 1 } else { -1 }
    excess -= roughs[first]
  }

  are_clear
}

fn MeanAlert.find_exact_sides(self, series: [F32], edit sides: [Side]) {
  require 1 <= @hours <= series.size, sides.size == @mean_count(series.size)

  var excess = Sum.new()
  excess.add(@threshold, -@hours)
  for value in series[..@hours - 1] { excess.add(value, 1) }
  for first in 0..sides.size {
    excess.add(series[first + @hours - 1], 1)
    sides[first] = i8(excess.sign())
    excess.add(series[first], -1)
  }
}
