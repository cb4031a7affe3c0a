// Decodes a file's values from both kinds of block, and applies its corrections to them.

part of reading

// Returns every value, by place, then by hour, and then by forecast.
pub fn Contents.all_values(self) -> List<F32> fails Unreadable {
  Shape { places, hours, forecasts } = @header.shape
  place_size = hours * forecasts
  job_places = jobs.places_per_job(@header, @narrow is not none)
  var values = List.filled(places * place_size, F32(0))
  values.parallel_chunks(job_places * place_size, (start, edit part) => {
    proof jobs.has_whole_places(start, part.size, job_places, place_size, places)
    @find_values(start / place_size, edit part)
  })

  values
}

// Returns one forecast's values, by place and then by hour.
pub fn Contents.forecast_values(self, forecast: Size) -> List<F32> fails Unreadable {
  require forecast < @header.shape.forecasts

  Shape { places, hours, .. } = @header.shape
  job_places = jobs.places_per_job(@header, @narrow is not none)
  var values = List.filled(places * hours, F32(0))
  values.parallel_chunks(job_places * hours, (start, edit part) => {
    proof jobs.has_whole_places(start, part.size, job_places, hours, places)
    @find_histories(start / hours, forecast, edit part)
  })

  values
}

// Finds one forecast's history at a place, and at as many after it as there's room for.
pub fn Contents.find_histories(self, first_place: Size, forecast: Size, edit values: [F32])
    fails Unreadable {
  proved require forecast < @header.shape.forecasts
  proved require 1 <= values.size / @header.shape.hours <= @header.shape.places - first_place

  claim never panics except [quads.escape_width]

  hours = @header.shape.hours
  last_place = first_place + values.size / hours - 1
  @each_general_cell(first_place, last_place, (place, hour, spread, order) => {
    values[(place - first_place) * hours + hour] = spread[order.rank_of(forecast)]
  })

  @each_narrow_place(first_place, last_place, (place, decoded) => {
    decoded.find_history(u8(forecast), edit values.chunk(place - first_place, hours))
  })

  for place in first_place..=last_place {
    edit history = values.chunk(place - first_place, hours)
    @each_correction(place, forecast, (_, hour, correction) => {
      history[hour] = correction.apply(history[hour], @header.grid)
    })
  }
}

// Finds all of a place's values, and those of as many after it as there's room for.
fn Contents.find_values(self, first_place: Size, edit values: [F32]) fails Unreadable {
  spec places = values.size / (@header.shape.hours * @header.shape.forecasts)

  proved require 1 <= places <= @header.shape.places - first_place

  claim never panics except [quads.escape_width]

  Shape { hours, forecasts, .. } = @header.shape
  last_place = first_place + values.size / (hours * forecasts) - 1
  @each_general_cell(first_place, last_place, (place, hour, spread, order) => {
    edit cell = values.chunk((place - first_place) * hours + hour, forecasts)
    for rank, forecast in order.forecasts { cell[forecast] = spread[rank] }
  })

  @each_narrow_place(first_place, last_place, (place, decoded) => {
    decoded.find_values(edit values.chunk(place - first_place, hours * forecasts))
  })

  for place in first_place..=last_place {
    @each_correction(place, none, (forecast, hour, correction) => {
      edit cell = values.chunk((place - first_place) * hours + hour, forecasts)
      cell[forecast] = correction.apply(cell[forecast], @header.grid)
    })
  }
}

// Returns one place's values, by hour and then by forecast.
pub fn Contents.place_values(self, place: Size) -> List<F32> fails Unreadable {
  require place < @header.shape.places

  claim if succeeds { result.size == @header.shape.hours * @header.shape.forecasts }

  var values = List.filled(@header.shape.hours * @header.shape.forecasts, F32(0))
  @find_values(place, edit values)
  values
}

// Calls visit with the forecast and hour of each of a place's corrections, or of one forecast's.
pub inline fn Contents.each_correction(
  self,
  place: Size,
  only: Size?,
  visit: fn(Size, Size, Correction) fails Unreadable,
) fails Unreadable {
  @means.each_correction(@file, @header.shape, place, only, visit)
}

// Calls visit with a place's spread and rank order for each hour, before any corrections.
pub inline fn Contents.each_ranking(self, place: Size, visit: fn([F32], [u8])) fails Unreadable {
  @each_general_cell(place, place, (_, _, spread, order) => visit(spread, order.forecasts))
  @each_narrow_place(place, place, (_, decoded) => { decoded.each_ranking(visit) })
}

// Calls visit with each of some places that's in a narrow block, in any order.
inline fn Contents.each_narrow_place(
  self,
  first_place: Size,
  last_place: Size,
  visit: fn(Size, chain_reading.Place) fails Unreadable,
) {
  if @narrow is some(narrow) {
    narrow.each_place(@header, @table, @file, first_place, last_place, visit)
  }
}

// Calls visit with the place, hour, spread and rank order of each cell that's at one of some places
// and in a general block.
inline fn Contents.each_general_cell(
  self,
  first_place: Size,
  last_place: Size,
  visit: fn(Size, Size, [F32], RankOrder),
) {
  @general.each_cell(@header, @table, @file, first_place, last_place, visit)
}
