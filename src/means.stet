// Finds which side of a threshold each of a series' running means is on, exactly.

part proofs/means

import ./exact { Sum, total, units }

// An alert on the mean of this many hours. A forecast's mean at an hour ends with that hour.
pub data MeanAlert { hours: Int, threshold: F32 }

MeanAlert is Shown {
  fn text(self) -> Text { "{@hours} hours at {@threshold}" }
}

// Why an ensemble can't have a mean alert.
pub type BadMeanAlert = too_short(MeanAlert) | too_long(MeanAlert) | bad_threshold(MeanAlert)

BadMeanAlert is Shown {
  fn text(self) -> Text {
    match self {
      :too_short(alert) => "the mean alert of {alert} has to cover at least 2 hours"
      :too_long(alert) => "the mean alert of {alert} covers more hours than the ensemble has"
      :bad_threshold(alert) => "the mean alert of {alert} has to have a finite threshold"
    }
  }
}

pub spec fn MeanAlert.suits(self, hours: Int) -> Bool {
  2 <= @hours <= hours and @threshold.is_finite()
}

pub inline fn MeanAlert.is_before(self, other: MeanAlert) -> Bool {
  (@hours < other.hours) | ((@hours == other.hours) & (@threshold < other.threshold))
}

pub spec fn are_rising(alerts: [MeanAlert]) -> Bool {
  every later, alert in alerts {
    alert.threshold.is_finite()
      and every earlier in 0..later { not alert.is_before(alerts[earlier]) }
  }
}

// Returns an ensemble's mean alerts by length and then by threshold, without repeats.
pub fn in_order(alerts: [MeanAlert], hours: Size) -> List<MeanAlert> fails BadMeanAlert {
  claim succeeds == every alert in alerts { alert.suits(hours) }
  claim if succeeds {
    every alert in result { alert.suits(hours) and alerts.has(alert) }
  }

  claim if succeeds {
    are_rising(result) and every alert in alerts { result.has(alert) }
  }

  for alert in alerts {
    if alert.hours < 2 { fail :too_short(alert) }
    if alert.hours > hours { fail :too_long(alert) }
    if not alert.threshold.is_finite() { fail :bad_threshold(alert) }
  }

  var rising = alerts.sorted_by(alert => (alert.hours, alert.threshold))
  rising.dedup()
  rising
}

// -1 for a mean that's below the threshold, 0 for one that's on it, and 1 for one that's above.
pub type Side = i8

// The side of the mean that starts at an hour. Its arithmetic is exact.
pub spec fn MeanAlert.side(self, series: [F32], first: Int) -> Int {
  opaque
  if first < 0 or @hours < 0 or first + @hours > series.size { return 0 }
  (total(series[first..first + @hours]) - @hours * units(@threshold)).sign()
}

// For each hour, whether it has a mean and that's above the threshold.
pub spec fn MeanAlert.marks(self, series: [F32]) -> [Bool] {
  range_list(0, series.size)
    .map(hour => hour + 1 >= @hours and @side(series, hour + 1 - @hours) > 0)
}

pub spec fn MeanAlert.are_sides(self, sides: [Side], series: [F32]) -> Bool {
  sides.size == series.size - @hours + 1
    and every first, side in sides { side == @side(series, first) }
}

// Returns the first hour that has a mean.
pub inline fn MeanAlert.first_hour(self) -> Size {
  require @hours >= 1

  @hours - 1
}

// Returns how many means there are in a series of this many hours.
internal inline fn MeanAlert.means_in(self, hours: Size) -> Size {
  require 1 <= @hours <= hours

  hours - @hours + 1
}

// One forecast's value at each hour, among values that go by hour and then by forecast.
pub spec fn series_of(values: [F32], hours: Int, forecasts: Int, forecast: Int) -> [F32] {
  range_list(0, hours).map(hour => values.get(hour * forecasts + forecast) else 0.0)
}

pub inline fn find_series(values: [F32], forecasts: Size, forecast: Size, edit series: [F32]) {
  require forecast < forecasts, series.size * forecasts <= values.size

  claim identical(series, series_of(values, series.size, forecasts, forecast))

  for hour, edit value in series { value = values[hour * forecasts + forecast] }
}

// Returns the side of each of a series' means, earliest first.
internal simd fn MeanAlert.sides(self, series: [F32]) -> List<Side> {
  require 1 <= @hours <= series.size

  claim never panics
  claim @are_sides(result, series)

  @find_sides(series, () => {})
}

// Does the same. If rough sums aren't enough, it calls `before_exact`, which can fail to stop it.
internal inline fn MeanAlert.find_sides<E>(
  self,
  series: [F32],
  before_exact: fn() fails E,
) -> List<Side> fails E {
  require 1 <= @hours <= series.size

  claim if succeeds { @are_sides(result, series) }

  var sides = List<Side>.filled(@means_in(series.size), 0)
  if not @find_clear_sides(series, edit sides) {
    before_exact()
    @find_exact_sides(series, edit sides)
  }

  sides
}

// Returns, for each hour of a series, whether it has a mean and that's above the threshold.
pub fn alerts_by_hour(alert: MeanAlert, series: [F32]) -> List<Bool> {
  require 1 <= alert.hours <= series.size

  claim never panics
  claim result == alert.marks(series)

  sides = alert.sides(series)
  first = alert.first_hour()
  List.filled_by(series.size, hour => hour >= first and sides[hour - first] > 0)
}

// Returns whether that's so at any hour from `first` to `last`. It only adds up the hours it needs.
pub fn is_ever_above(alert: MeanAlert, series: [F32], first: Size, last: Size) -> Bool {
  require first <= last < series.size, 1 <= alert.hours <= last + 1

  claim never panics
  claim result == any hour in first..last + 1 { alert.marks(series)[hour] }

  start = max(first - alert.first_hour(), 0)
  sides = alert.sides(series[start..last + 1])
  prove every nth, side in sides {
    (side > 0) == alert.marks(series)[start + nth + alert.hours - 1]
  }

  sides.any(side => side > 0)
}

// A sum of this many rough values fits in an Int.
const most_rough_hours = 1 << 30

// Finds the sides from rough values, which is several times faster. It returns false if a mean is
// too close to the threshold for that.
inline fn MeanAlert.find_clear_sides(self, series: [F32], edit sides: [Side]) -> Bool {
  require 1 <= @hours <= series.size, sides.size == @means_in(series.size)

  claim if result { @are_sides(sides, series) }

  if @hours > most_rough_hours { return false }

  var top = exact.shift_of(@threshold)
  for hour, value in series {
    invariant every done in 0..hour { exact.shift_of(series[done]) <= top }

    top = max(top, exact.shift_of(value))
  }

  roughs = series.map(value => exact.rough(value, top))
  target = exact.rough(@threshold, top)
  proof exact.rough_is_close(@threshold, top)
  proof all_are_rough(roughs, series, top)

  var sum = 0, are_clear = true
  for hour, rough in roughs[..@hours - 1] {
    invariant sum == rough_total(roughs[..hour])

    sum += rough
  }

  for first in 0..sides.size {
    invariant sum == rough_total(roughs[first..first + @hours - 1])
    invariant if are_clear {
      every done in 0..first { sides[done] == @side(series, done) }
    }

    sum += roughs[first + @hours - 1]
    prove sum == rough_total(roughs[first..first + @hours])

    // Each hour's part of the excess is out by less than 1.
    excess = sum - @hours * target
    are_clear = are_clear & (excess.abs() >= @hours)
    sides[first] = if excess > 0 { 1 } else { -1 }
    proof @clear_side_is_exact(series, roughs, target, top, first)
    sum -= roughs[first]
  }

  are_clear
}

fn MeanAlert.find_exact_sides(self, series: [F32], edit sides: [Side]) {
  require 1 <= @hours <= series.size, sides.size == @means_in(series.size)

  claim never panics
  claim @are_sides(sides, series)

  spec target = @hours * units(@threshold)
  var excess = Sum.new()
  excess.add(@threshold, -@hours, proof_only(0))
  for hour, value in series[..@hours - 1] {
    invariant excess.is_within(@hours + hour) and excess.units() == total(series[..hour]) - target

    excess.add(value, 1, proof_only(@hours + hour))
  }

  for first in 0..sides.size {
    invariant excess.units() == total(series[first..first + @hours - 1]) - target

    spec count = 2 * (@hours + first)
    proof window_slides(series, first, first + @hours - 1)
    excess.add(series[first + @hours - 1], 1, proof_only(count))
    sides[first] = i8(excess.sign())
    prove sides[first] == @side(series, first)
    excess.add(series[first], -1, proof_only(count + 1))
  }
}
