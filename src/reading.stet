// Finds the parts of a file, which versions.stet describes, and decodes its blocks.

import cursor
import ./alert_table { AlertTable }
import ./alerts { Counts, Tally }
import ./corrections { Correction }
import ./entropy
import ./envelope { Opened }
import ./general_reading { GeneralBlocks }
import ./header { Header, Shape }
import ./jobs
import ./mean_reading { MeanPart }
import ./memory
import ./narrow/chain_reading
import ./narrow/quads
import ./narrow_reading { NarrowBlocks }
import ./rank_order { RankOrder }
import ./symbols { Model }
import ./unreadable { Unreadable }
import ./versions { Features }

pub type Contents {
  file: List<u8>,
  pub readonly header: Header,
  pub readonly error_limit: F32,  // from the originals, so a copy's can be more than its header's
  alerts: AlertTable,
  general: GeneralBlocks,
  narrow: NarrowBlocks?,
  pub readonly means: MeanPart,
} where alerts.places == header.shape.places and alerts.threshold_count == header.thresholds.size
  claim @header.shape.places * @header.shape.hours * @header.shape.forecasts <= 1 << 56
  claim @error_limit.is_finite() and @error_limit >= @header.error_limit
  claim @general.fit(@header, @file.size)
  claim if @narrow is some(narrow) { narrow.fit(@header, @file.size) }
  claim @means.fits(@header.shape, @file.size)

pub fn Contents.read(take file: List<u8>, max_values: Size) -> Contents fails Unreadable {
  claim never panics except [entropy.Decoder.new, entropy.each_state]

  memory.trim(edit file)
  read_parts(file, max_values) catch cursor.Error(_) { fail Unreadable.malformed }
}

fn read_parts(take file: List<u8>, max_values: Size) -> Contents {
  Opened { copy_limit, version, body } = envelope.open(file)
  var input = copy body
  header = Header.read(edit input)
  error_limit = copy_limit else header.error_limit
  if not error_limit.is_finite() or error_limit < header.error_limit { fail Unreadable.malformed }

  value_count = header.shape.value_count() else fail Unreadable.malformed
  if max(value_count, memory.cost_of_hours(header.shape)) > max_values {
    fail Unreadable.too_many_values
  }

  Features { has_narrow_blocks, has_mean_alerts } = Features.read(edit input, version)
  var narrow = if has_narrow_blocks { NarrowBlocks.read(edit input, header) } else { none }
  spread_model = Model.read(edit input)
  rank_model = Model.read(edit input)
  Shape { places, hours, .. } = header.shape
  alerts = AlertTable.read(
    edit input,
    places,
    hours,
    header.thresholds.size,
    can_be_short: has_narrow_blocks,
  )
  streams = general_reading.find_streams(edit input, header.block_count(), block => {
    narrow is some(found) and found.is_narrow[block]
  })

  means = if has_mean_alerts { MeanPart.read(edit input, header.shape) } else { MeanPart.empty() }
  if not input.is_at_end() { fail Unreadable.malformed }

  tables = memory.tables_that_fit(file.size, header, has_narrow_blocks, means.alerts.size)
  if edit narrow is some(found) { found.prepare(has_room: tables.for_narrow) }
  general = GeneralBlocks {
    spread_decoder: entropy.Decoder.new(spread_model, tables.for_general),
    rank_decoder: entropy.Decoder.new(rank_model, tables.for_general),
    streams,
  }

  Contents { file, header, error_limit, alerts, general, narrow, means }
}

pub fn Contents.file_size(self) -> Size { @file.size }

pub fn Contents.bare_size(self) -> Int { envelope.bare_size(@file) }

// Returns the bytes of a file that only differs from this one in having a larger error limit.
pub fn Contents.file_with_limit(self, error_limit: F32) -> List<u8> {
  require error_limit.is_finite(), error_limit >= @error_limit

  if error_limit == @error_limit { @file } else { envelope.with_error_limit(@file, error_limit) }
}

pub spec fn Contents.counts(self, place: Int, hour: Int, threshold: Int) -> Counts {
  @alerts.counts(@file, place, hour, threshold)
}

// Whether the alert counts leave room for a forecast that's above a threshold at just these hours.
pub spec fn Contents.counts_allow(self, place: Int, threshold: Int, is_above: [Bool]) -> Bool {
  every hour, own in is_above {
    above = @counts(place, hour, threshold).above
    if own { above > 0 } else { above < @header.shape.forecasts }
  }
}

pub inline fn Contents.tally(self, place: Size, hour: Size, threshold: Size) -> Tally {
  require place < @header.shape.places, threshold < @header.thresholds.size

  claim if succeeds { result.counts() == @counts(place, hour, threshold) }

  @alerts.tally(@file, place, hour, threshold, u8(@header.shape.forecasts))
}

// Returns whether every forecast is always below a threshold at a place.
pub fn Contents.is_never_reached(self, place: Size, threshold: Size) -> Bool {
  require place < @header.shape.places, threshold < @header.thresholds.size

  claim every hour in 0..@header.shape.hours {
    if result {
      @counts(place, hour, threshold) == Counts { above: 0, on: 0 }
    }
  }

  @alerts.steady_count(place, threshold) == 0
}

// Returns how many forecasts were above a threshold at a place, for each hour of a span.
pub fn Contents.alert_counts(
  self,
  place: Size,
  threshold: Size,
  first: Size,
  last: Size,
) -> List<u8> {
  require place < @header.shape.places, threshold < @header.thresholds.size
  require first <= last < @header.shape.hours

  claim if succeeds {
    result.size == last - first + 1 and every hour in first..last + 1 {
      result[hour - first] == @counts(place, hour, threshold).above
    }
  }

  claim if succeeds {
    every count in result { count <= @header.shape.forecasts }
  }

  List.filled_by(last - first + 1, nth => @tally(place, first + nth, threshold).above)
}

pub spec fn Contents.stored_mean_count(self, place: Int, hour: Int, index: Int) -> Int {
  @means.stored_count(@file, index, place, hour)
}

// Returns how many forecasts' means were above a mean alert, at an hour that has a mean.
pub inline fn Contents.mean_count(self, place: Size, hour: Size, index: Size) -> u8 {
  require place < @header.shape.places,
    index < @means.alerts.size,
    hour >= @means.alerts[index].hours - 1

  claim if succeeds {
    result == @stored_mean_count(place, hour, index) <= @header.shape.forecasts
  }

  @means.count(@file, index, place, hour, u8(@header.shape.forecasts))
}

// Returns those counts for each hour of a span at a place, with 0 for an hour that has no mean.
pub fn Contents.mean_counts(self, place: Size, index: Size, first: Size, last: Size) -> List<u8> {
  require place < @header.shape.places, index < @means.alerts.size
  require first <= last < @header.shape.hours

  claim never panics
  claim if succeeds {
    result.size == last - first + 1 and every hour in first..last + 1 {
      result[hour - first]
        == if hour + 1 < @means.alerts[index].hours {
          0
        } else {
          @stored_mean_count(place, hour, index)
        }
    }
  }

  claim if succeeds {
    every count in result { count <= @header.shape.forecasts }
  }

  var counts = List.filled(last - first + 1, u8(0))
  for hour in max(first, @means.alerts[index].first_hour())..last + 1 {
    counts[hour - first] = @mean_count(place, hour, index)
  }

  counts
}

// Returns every value, by place, then by hour, and then by forecast.
pub fn Contents.all_values(self) -> List<F32> fails Unreadable {
  Shape { places, hours, forecasts } = @header.shape
  place_size = hours * forecasts
  job_places = jobs.places_per_job(@header, @narrow is not none)
  var values = List.filled(places * place_size, F32(0))
  values.parallel_chunks(job_places * place_size, (start, edit part) => {
    proof jobs.has_whole_places(start, part.size, job_places, place_size, places)
    @find_values(start / place_size, edit part)
  })

  values
}

// Returns one forecast's values, by place and then by hour.
pub fn Contents.forecast_values(self, forecast: Size) -> List<F32> fails Unreadable {
  require forecast < @header.shape.forecasts

  Shape { places, hours, .. } = @header.shape
  job_places = jobs.places_per_job(@header, @narrow is not none)
  var values = List.filled(places * hours, F32(0))
  values.parallel_chunks(job_places * hours, (start, edit part) => {
    proof jobs.has_whole_places(start, part.size, job_places, hours, places)
    @find_histories(start / hours, forecast, edit part)
  })

  values
}

// Finds one forecast's history at a place, and at as many after it as there's room for.
pub fn Contents.find_histories(self, first_place: Size, forecast: Size, edit values: [F32])
    fails Unreadable {
  proved require forecast < @header.shape.forecasts
  proved require 1 <= values.size / @header.shape.hours <= @header.shape.places - first_place

  claim never panics except [quads.escape_width]

  hours = @header.shape.hours
  last_place = first_place + values.size / hours - 1
  @each_general_cell(first_place, last_place, (place, hour, spread, order) => {
    values[(place - first_place) * hours + hour] = spread[order.rank_of(forecast)]
  })

  @each_narrow_place(first_place, last_place, (place, decoded) => {
    decoded.find_history(u8(forecast), edit values.chunk(place - first_place, hours))
  })

  for place in first_place..=last_place {
    edit history = values.chunk(place - first_place, hours)
    @each_correction(place, forecast, (_, hour, correction) => {
      history[hour] = correction.apply(history[hour], @header.grid)
    })
  }
}

// Finds all of a place's values, and those of as many after it as there's room for.
fn Contents.find_values(self, first_place: Size, edit values: [F32]) fails Unreadable {
  spec places = values.size / (@header.shape.hours * @header.shape.forecasts)

  proved require 1 <= places <= @header.shape.places - first_place

  claim never panics except [quads.escape_width]

  Shape { hours, forecasts, .. } = @header.shape
  last_place = first_place + values.size / (hours * forecasts) - 1
  @each_general_cell(first_place, last_place, (place, hour, spread, order) => {
    edit cell = values.chunk((place - first_place) * hours + hour, forecasts)
    for rank, forecast in order.forecasts { cell[forecast] = spread[rank] }
  })

  @each_narrow_place(first_place, last_place, (place, decoded) => {
    decoded.find_values(edit values.chunk(place - first_place, hours * forecasts))
  })

  for place in first_place..=last_place {
    @each_correction(place, none, (forecast, hour, correction) => {
      edit cell = values.chunk((place - first_place) * hours + hour, forecasts)
      cell[forecast] = correction.apply(cell[forecast], @header.grid)
    })
  }
}

// Returns one place's values, by hour and then by forecast.
pub fn Contents.place_values(self, place: Size) -> List<F32> fails Unreadable {
  require place < @header.shape.places

  claim if succeeds { result.size == @header.shape.hours * @header.shape.forecasts }

  var values = List.filled(@header.shape.hours * @header.shape.forecasts, F32(0))
  @find_values(place, edit values)
  values
}

// Calls visit with the forecast and hour of each of a place's corrections, or of one forecast's.
pub inline fn Contents.each_correction(
  self,
  place: Size,
  only: Size?,
  visit: fn(Size, Size, Correction) fails Unreadable,
) fails Unreadable {
  @means.each_correction(@file, @header.shape, place, only, visit)
}

// Calls visit with a place's spread and rank order for each hour, before any corrections.
pub inline fn Contents.each_ranking(self, place: Size, visit: fn([F32], [u8])) fails Unreadable {
  @each_general_cell(place, place, (_, _, spread, order) => visit(spread, order.forecasts))
  @each_narrow_place(place, place, (_, decoded) => { decoded.each_ranking(visit) })
}

// Calls visit with each of some places that's in a narrow block, in any order.
inline fn Contents.each_narrow_place(
  self,
  first_place: Size,
  last_place: Size,
  visit: fn(Size, chain_reading.Place) fails Unreadable,
) {
  if @narrow is some(narrow) {
    narrow.each_place(@header, @alerts, @file, first_place, last_place, visit)
  }
}

// Calls visit with the place, hour, spread and rank order of each cell that's at one of some places
// and in a general block.
inline fn Contents.each_general_cell(
  self,
  first_place: Size,
  last_place: Size,
  visit: fn(Size, Size, [F32], RankOrder),
) {
  @general.each_cell(@header, @alerts, @file, first_place, last_place, visit)
}
