// Looks up a file's alert counts, which takes no decoding.

part of reading

pub spec fn Contents.counts(self, place: Int, hour: Int, threshold: Int) -> Counts {
  @table.counts(@file, place, hour, threshold)
}

// Whether the alert counts leave room for a forecast that's above a threshold at just these hours.
pub spec fn Contents.counts_allow(self, place: Int, threshold: Int, is_above: [Bool]) -> Bool {
  every hour, own in is_above {
    above = @counts(place, hour, threshold).above
    if own { above > 0 } else { above < @header.shape.forecasts }
  }
}

pub inline fn Contents.tally(self, place: Size, hour: Size, threshold: Size) -> Tally {
  require place < @header.shape.places, threshold < @header.thresholds.size

  claim if succeeds { result.counts() == @counts(place, hour, threshold) }

  @table.tally(@file, place, hour, threshold, u8(@header.shape.forecasts))
}

// Returns whether every forecast is always below a threshold at a place.
pub fn Contents.is_never_reached(self, place: Size, threshold: Size) -> Bool {
  require place < @header.shape.places, threshold < @header.thresholds.size

  claim every hour in 0..@header.shape.hours {
    if result {
      @counts(place, hour, threshold) == Counts { above: 0, on: 0 }
    }
  }

  @table.steady_count(place, threshold) == 0
}

// Returns how many forecasts were above a threshold at a place, for each hour of a span.
pub fn Contents.alert_counts(
  self,
  place: Size,
  threshold: Size,
  first: Size,
  last: Size,
) -> List<u8> {
  require place < @header.shape.places, threshold < @header.thresholds.size
  require first <= last < @header.shape.hours

  claim if succeeds {
    result.size == last - first + 1 and every hour in first..last + 1 {
      result[hour - first] == @counts(place, hour, threshold).above
    }
  }

  claim if succeeds {
    every count in result { count <= @header.shape.forecasts }
  }

  List.filled_by(last - first + 1, nth => @tally(place, first + nth, threshold).above)
}

pub spec fn Contents.stored_mean_alert_count(self, place: Int, hour: Int, index: Int) -> Int {
  @means.stored_count(@file, index, place, hour)
}

// Returns how many forecasts' means were above a mean alert, at an hour that has a mean.
pub inline fn Contents.mean_alert_count(self, place: Size, hour: Size, index: Size) -> u8 {
  require place < @header.shape.places,
    index < @means.alerts.size,
    hour >= @means.alerts[index].hours - 1

  claim if succeeds {
    result == @stored_mean_alert_count(place, hour, index) <= @header.shape.forecasts
  }

  @means.count(@file, index, place, hour, u8(@header.shape.forecasts))
}

// Returns those counts for each hour of a span at a place, with 0 for an hour that has no mean.
pub fn Contents.mean_alert_counts(
  self,
  place: Size,
  index: Size,
  first: Size,
  last: Size,
) -> List<u8> {
  require place < @header.shape.places, index < @means.alerts.size
  require first <= last < @header.shape.hours

  claim never panics
  claim if succeeds {
    result.size == last - first + 1 and every hour in first..last + 1 {
      result[hour - first]
        == if hour + 1 < @means.alerts[index].hours {
          0
        } else {
          @stored_mean_alert_count(place, hour, index)
        }
    }
  }

  claim if succeeds {
    every count in result { count <= @header.shape.forecasts }
  }

  var counts = List.filled(last - first + 1, u8(0))
  for hour in max(first, @means.alerts[index].first_hour())..last + 1 {
    counts[hour - first] = @mean_alert_count(place, hour, index)
  }

  counts
}
