// Stores many alternative forecasts in little space, and keeps their alert probabilities exact.
//
// At each place and hour the forecasts are sorted, and their rounded spread is coded apart from
// which forecast holds each rank. A value comes back within the error limit, and on its original
// side of every alert threshold. Places, hours and forecasts are all numbered from 0.

pub module

import system
import ./src/copying
import ./src/entropy
import ./src/episodes { are_runs, find_runs }
import ./src/finding { Guesses }
import ./src/header { Header }
import ./src/means
import ./src/narrow/quads
import ./src/rankings { has_each_once }
import ./src/reading { Contents }
import ./src/sampling
import ./src/spans
import ./src/unreadable
import ./src/writing

pub type Shape = header.Shape
pub type MeanAlert = means.MeanAlert

// An unbroken run of hours above a threshold. It has a `first_hour`, and a length in `hours`.
pub type Episode = episodes.Episode

// One place at one hour. `spread` has its values in rising order, and `order[rank]` is the forecast
// whose value is `spread[rank]`.
pub type Ranking = rankings.Ranking

pub type Refused = header.Refused
pub type Unreadable = unreadable.Unreadable
pub type BadMeanAlert = means.BadMeanAlert
pub type BadCopyLimit = copying.BadCopyLimit

// Encodes an ensemble, whose values are in the order that `Shape.index` gives. The error limit is
// in the values' own unit, and 0 keeps them exactly. The thresholds can be in any order.
pub fn encode(values: [F32], shape: Shape, error_limit: F32, thresholds: [F32]) -> List<u8>
    fails Refused {
  header = Header.for_values(values, shape, error_limit, thresholds)
  writing.write(header, values, sampling.choose_narrow_model(header, values))
}

// Does the same, and also keeps each forecast's running means on their sides of some mean alerts.
// Those can be in any order. It's apart from `encode` so that callers of that have no new failure.
pub fn encode_with_means(
  values: [F32],
  shape: Shape,
  error_limit: F32,
  thresholds: [F32],
  mean_alerts: [MeanAlert],
) -> List<u8> fails Refused | BadMeanAlert {
  header = Header.for_values(values, shape, error_limit, thresholds)
  rising = means.in_order(mean_alerts, shape.hours)
  writing.write(header, values, sampling.choose_narrow_model(header, values), rising)
}

// An encoded ensemble. It stays encoded, and each call decodes only as much as it needs.
pub type Archive {
  contents: Contents,
  max_values: Size,
  threshold_guesses: Guesses,
  mean_guesses: Guesses,
  probabilities: [F64; 256],  // for each count, since dividing takes longer than finding the count
}
  claim every count in 0..@contents.header.shape.forecasts + 1 {
    identical(@probabilities[count], F64(count) / F64(@contents.header.shape.forecasts))
  }

// Checks an encoded ensemble's checksum, and finds its parts. A few bytes can stand for a huge
// ensemble, so pass `max_values` if they're from someone you don't trust. Each place's hours after
// its first 10,000 also count against that limit, as 32 values each.
pub fn open(take file: List<u8>, max_values: Size = system.default_decode_limit) -> Archive
    fails Unreadable {
  claim never panics except [entropy.Decoder.new, entropy.each_state]

  contents = Contents.read(file, max_values)
  var probabilities = [0.0; 256]
  forecasts = contents.header.shape.forecasts
  for count in 0..=forecasts { probabilities[count] = F64(count) / F64(forecasts) }
  threshold_guesses = Guesses.of_thresholds(contents.header.thresholds)
  mean_guesses = Guesses.of_mean_alerts(contents.means.alerts)
  Archive { contents, max_values, threshold_guesses, mean_guesses, probabilities }
}

pub fn Archive.shape(self) -> Shape { @contents.header.shape }

pub fn Archive.error_limit(self) -> F32 { @contents.error_limit }

// Returns the alert thresholds in rising order, without repeats.
pub fn Archive.thresholds(self) -> List<F32> {
  @contents.header.thresholds.map(threshold => threshold.value)
}

// Returns the mean alerts by length and then by threshold, without repeats.
pub fn Archive.mean_alerts(self) -> List<MeanAlert> { @contents.means.alerts }

// An archive only has alert counts for the thresholds that it was encoded with.
pub data UnknownThreshold { threshold: F32 }

UnknownThreshold is Shown {
  fn text(self) -> Text {
    "the ensemble wasn't encoded with the alert threshold {@threshold}"
  }
}

// Returns how many of the original forecasts were above a threshold. This decodes nothing, and
// takes the same time for any place, hour and threshold.
pub inline fn Archive.alert_count(self, place: Size, hour: Size, threshold: F32) -> Size
    fails UnknownThreshold | Unreadable {
  require place < @shape().places, hour < @shape().hours
  claim never panics

  claim if succeeds {
    any index, known in @contents.header.thresholds {
      known.value == threshold and result == @contents.counts(place, hour, index).above
    }
  }

  @contents.tally(place, hour, @find_threshold(threshold)).above
}

// Returns the share of the original forecasts that were above a threshold, from 0 to 1.
pub inline fn Archive.alert_probability(self, place: Size, hour: Size, threshold: F32) -> F64
    fails UnknownThreshold | Unreadable {
  require place < @shape().places, hour < @shape().hours
  claim never panics

  claim if succeeds {
    identical(result, F64(@alert_count(place, hour, threshold)) / F64(@shape().forecasts))
  }

  @probabilities[@alert_count(place, hour, threshold)]
}

// Returns how many of the original forecasts were above a threshold at any hour of a span, which
// includes its last hour. This decodes nothing if one of those hours has every forecast, or at most
// one has any. Otherwise it decodes all of the place's hours.
pub fn Archive.alert_count_in_span(
  self,
  place: Size,
  first_hour: Size,
  last_hour: Size,
  threshold: F32,
) -> Size fails UnknownThreshold | Unreadable {
  require place < @shape().places, first_hour <= last_hour < @shape().hours
  claim never panics except [quads.escape_width]

  claim if succeeds { result <= @shape().forecasts }

  // The shortcut gives the values' own count, unless a forged file contradicts itself.
  claim if succeeds
      and @contents.place_values(place) returns values
      and @find_threshold(threshold) returns index
      and @contents.alert_counts(place, index, first_hour, last_hour) returns counts {
    spans.is_count(
      result,
      spans.hourly_alerts(values, @shape(), threshold),
      counts,
      first_hour,
      last_hour,
    )
  }

  index = @find_threshold(threshold)
  counts = @contents.alert_counts(place, index, first_hour, last_hour)
  if spans.settled_count(counts, @shape().forecasts) is some(count) {
    proof if @contents.place_values(place) returns values {
      spans.settled_count_is_right(
        count,
        spans.hourly_alerts(values, @shape(), threshold),
        counts,
        first_hour,
        last_hour,
      )
    }

    return count
  }

  values = @contents.place_values(place)
  spans.count_above(values, @shape(), first_hour, last_hour, threshold)
}

// Returns that count as a share of the forecasts, from 0 to 1.
pub fn Archive.alert_probability_in_span(
  self,
  place: Size,
  first_hour: Size,
  last_hour: Size,
  threshold: F32,
) -> F64 fails UnknownThreshold | Unreadable {
  require place < @shape().places, first_hour <= last_hour < @shape().hours
  claim never panics except [quads.escape_width]

  claim if succeeds {
    identical(
      result,
      F64(@alert_count_in_span(place, first_hour, last_hour, threshold)) / F64(@shape().forecasts),
    )
  }

  @probabilities[@alert_count_in_span(place, first_hour, last_hour, threshold)]
}

// An archive only knows the means' sides for the mean alerts that it was encoded with.
pub data UnknownMeanAlert { alert: MeanAlert }

UnknownMeanAlert is Shown {
  fn text(self) -> Text {
    "the ensemble wasn't encoded with the mean alert of {@alert}"
  }
}

// An hour that's too early for a mean alert's full length.
pub data NoMean { hour: Size, alert: MeanAlert }

NoMean is Shown {
  fn text(self) -> Text {
    "hour {@hour} is too early to have a mean of {@alert.hours} hours"
  }
}

// Returns how many of the original forecasts had a mean above a mean alert, over the hours that end
// with this one. This decodes nothing, and takes the same time for any place and hour.
pub inline fn Archive.mean_alert_count(self, place: Size, hour: Size, alert: MeanAlert) -> Size
    fails UnknownMeanAlert | NoMean | Unreadable {
  require place < @shape().places, hour < @shape().hours
  claim never panics

  claim (fails NoMean) == (@mean_alerts().has(alert) and hour + 1 < alert.hours)
  claim if succeeds {
    any index, known in @contents.means.alerts {
      known == alert
        and result == @contents.stored_mean_alert_count(place, hour, index) <= @shape().forecasts
    }
  }

  index = @find_mean_alert(alert)
  if hour < alert.first_hour() { fail NoMean { hour, alert } }
  @contents.mean_alert_count(place, hour, index)
}

// Returns that count as a share of the forecasts, from 0 to 1.
pub inline fn Archive.mean_alert_probability(self, place: Size, hour: Size, alert: MeanAlert) -> F64
    fails UnknownMeanAlert | NoMean | Unreadable {
  require place < @shape().places, hour < @shape().hours
  claim never panics

  claim if succeeds {
    identical(result, F64(@mean_alert_count(place, hour, alert)) / F64(@shape().forecasts))
  }

  @probabilities[@mean_alert_count(place, hour, alert)]
}

// Returns how many of the original forecasts had a mean above a mean alert at any hour of a span,
// which includes its last hour. Hours with no mean are left out. It decodes as an hourly span does.
pub fn Archive.mean_alert_count_in_span(
  self,
  place: Size,
  first_hour: Size,
  last_hour: Size,
  alert: MeanAlert,
) -> Size fails UnknownMeanAlert | NoMean | Unreadable {
  require place < @shape().places, first_hour <= last_hour < @shape().hours
  claim never panics except [quads.escape_width]

  claim if last_hour + 1 < alert.hours or not @mean_alerts().has(alert) { fails }
  claim if succeeds { result <= @shape().forecasts }
  claim if succeeds
      and @contents.place_values(place) returns values
      and @find_mean_alert(alert) returns index
      and @contents.mean_alert_counts(place, index, first_hour, last_hour) returns counts {
    spans.is_count(
      result,
      spans.mean_alerts(values, @shape(), alert),
      counts,
      first_hour,
      last_hour,
    )
  }

  index = @find_mean_alert(alert)
  if last_hour < alert.first_hour() { fail NoMean { hour: last_hour, alert } }

  counts = @contents.mean_alert_counts(place, index, first_hour, last_hour)
  if spans.settled_count(counts, @shape().forecasts) is some(count) {
    proof if @contents.place_values(place) returns values {
      spans.settled_count_is_right(
        count,
        spans.mean_alerts(values, @shape(), alert),
        counts,
        first_hour,
        last_hour,
      )
    }

    return count
  }

  values = @contents.place_values(place)
  spans.count_means_above(values, @shape(), first_hour, last_hour, alert)
}

// Returns that count as a share of the forecasts, from 0 to 1.
pub fn Archive.mean_alert_probability_in_span(
  self,
  place: Size,
  first_hour: Size,
  last_hour: Size,
  alert: MeanAlert,
) -> F64 fails UnknownMeanAlert | NoMean | Unreadable {
  require place < @shape().places, first_hour <= last_hour < @shape().hours
  claim never panics except [quads.escape_width]

  claim if succeeds {
    identical(
      result,
      F64(@mean_alert_count_in_span(place, first_hour, last_hour, alert)) / F64(@shape().forecasts),
    )
  }

  @probabilities[@mean_alert_count_in_span(place, first_hour, last_hour, alert)]
}

// Returns one forecast's value at a place, for each hour.
pub fn Archive.history(self, place: Size, forecast: Size) -> List<F32> fails Unreadable {
  require place < @shape().places, forecast < @shape().forecasts
  claim never panics except [quads.escape_width]

  claim if succeeds { result.size == @shape().hours }

  var history = List.filled(@shape().hours, F32(0))
  @contents.find_histories(place, forecast, edit history)
  history
}

// Returns one forecast's value at every place and hour, listed by place and then by hour.
pub fn Archive.forecast(self, forecast: Size) -> List<F32> fails Unreadable {
  require forecast < @shape().forecasts

  @contents.forecast_values(forecast)
}

// Returns one forecast's episodes at a place, earliest first. They're exactly those of the original
// forecast, which is why the threshold has to be one of the archive's.
pub fn Archive.episodes(self, place: Size, forecast: Size, threshold: F32) -> List<Episode>
    fails UnknownThreshold | Unreadable {
  require place < @shape().places, forecast < @shape().forecasts
  claim never panics except [quads.escape_width]

  // The shortcuts give the history's own episodes, unless a forged file contradicts itself.
  claim if succeeds
      and @history(place, forecast) returns history
      and @find_threshold(threshold) returns index {
    above = history.map(value => value > threshold)
    if @contents.counts_allow(place, index, above) { are_runs(result, above, above.size) }
  }

  index = @find_threshold(threshold)
  if @contents.is_never_reached(place, index) { return [] }

  // Where the forecasts all agree at every hour, the alert counts say enough.
  forecasts = @shape().forecasts
  counts = @contents.alert_counts(place, index, 0, @shape().hours - 1)
  if counts.all(count => count == 0 or count == forecasts) {
    return find_runs(counts, count => count > 0)
  }

  find_runs(@history(place, forecast), value => value > threshold)
}

// Returns one forecast's unbroken runs of hours at a place whose mean is above a mean alert,
// earliest first. They're exactly those of the original forecast.
pub fn Archive.mean_episodes(self, place: Size, forecast: Size, alert: MeanAlert) -> List<Episode>
    fails UnknownMeanAlert | Unreadable {
  require place < @shape().places, forecast < @shape().forecasts
  claim never panics except [quads.escape_width]

  claim if succeeds and @history(place, forecast) returns history {
    are_runs(result, alert.marks(history), history.size)
  }

  _ = @find_mean_alert(alert)
  find_runs(means.alerts_by_hour(alert, @history(place, forecast)), is_above => is_above)
}

// Returns a place's spread and rank order for each hour.
pub fn Archive.rankings(self, place: Size) -> List<Ranking> fails Unreadable {
  require place < @shape().places
  claim if succeeds {
    every ranking in result { has_each_once(ranking, @shape().forecasts) }
  }

  claim never panics except [quads.escape_width]

  rankings.at_place(@contents, place)
}

// Returns every value, in the order that `encode` was given them.
pub fn Archive.decode(self) -> List<F32> fails Unreadable { @contents.all_values() }

// Returns the bytes of a copy with a larger error limit, and the same counts, probabilities and
// episodes. The limit is still measured from the original forecasts, so the values can only be
// rounded more coarsely if it's over about twice the archive's. This decodes everything.
pub fn Archive.lighter_copy(self, error_limit: F32) -> List<u8> fails BadCopyLimit | Unreadable {
  spec is_valid = error_limit.is_finite() and error_limit >= @error_limit()

  claim (fails BadCopyLimit) == not is_valid
  claim if is_valid { succeeds == (@decode() succeeds) }

  if not error_limit.is_finite() { fail BadCopyLimit.not_finite }
  if error_limit < @error_limit() { fail BadCopyLimit.too_small(@error_limit()) }
  copying.write(@contents, @decode(), error_limit, @max_values)
}

// The calls above share these two, which return an alert's position in the file.

inline fn Archive.find_threshold(self, threshold: F32) -> Size {
  claim succeeds == any known in @contents.header.thresholds { known.value == threshold }
  claim if succeeds {
    result < @contents.header.thresholds.size
      and @contents.header.thresholds[result].value == threshold
  }

  @threshold_guesses.find_threshold(@contents.header.thresholds, threshold)
    else fail UnknownThreshold { threshold }
}

inline fn Archive.find_mean_alert(self, alert: MeanAlert) -> Size {
  claim succeeds == @mean_alerts().has(alert)
  claim if succeeds {
    result < @contents.means.alerts.size
      and @contents.means.alerts[result] == alert
      and alert.suits(@shape().hours)
  }

  @mean_guesses.find_mean_alert(@contents.means.alerts, alert) else fail UnknownMeanAlert { alert }
}
