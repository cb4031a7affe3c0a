// Finds what mean_writing.stet describes. It doesn't hold the file's bytes, so each lookup is given
// them.

import cursor { Cursor }
import ./alert_table { AlertTable }
import ./byte_range { ByteRange, end_of }
import ./corrections { Correction }
import ./header { Shape }
import ./means { MeanAlert }
import ./unreadable { Unreadable }

// A file with no mean alerts has an empty one.
pub type MeanPart {
  pub readonly alerts: List<MeanAlert> = [],
  tables: List<AlertTable> = [],
  corrections: List<ByteRange> = [],  // for each place
} where tables.size == alerts.size

pub spec fn MeanPart.fits(self, shape: Shape, file_size: Int) -> Bool {
  means.are_rising(@alerts)
    and (every alert in @alerts { alert.suits(shape.hours) })
    and (every table in @tables { table.places == shape.places and table.threshold_count == 1 })
    and every range in @corrections { range.end <= file_size }
}

pub fn MeanPart.empty() -> MeanPart { MeanPart {} }

// `input` has to be a cursor over the whole file.
pub fn MeanPart.read(edit input: Cursor, shape: Shape) -> MeanPart {
  claim if succeeds { result.fits(shape, end_of(old input)) }

  var listed = List<MeanAlert>()
  for _ in 0..input.varint_size() {
    listed.push(MeanAlert { hours: input.varint_size(), threshold: F32.from_bits(input.le32()) })
  }

  // In any other order, the alerts wouldn't line up with their tables.
  alerts = means.in_order(listed, shape.hours) catch _ { fail Unreadable.malformed }
  if alerts != listed { fail Unreadable.malformed }

  var tables = List<AlertTable>()
  for alert in alerts {
    hours = alert.means_in(shape.hours)
    tables.push(AlertTable.read(edit input, shape.places, hours, 1, can_be_short: true))
  }

  var places = List<ByteRange>()
  for _ in 0..shape.places { places.push(ByteRange.read(edit input)) }

  tables.shrink_to_fit()
  places.shrink_to_fit()
  MeanPart { alerts, tables, corrections: places }
}

// Calls visit with the forecast and hour of each of a place's corrections, or of one forecast's.
pub inline fn MeanPart.each_correction(
  self,
  file: [u8],
  shape: Shape,
  place: Size,
  only: Size?,
  visit: fn(Size, Size, Correction) fails Unreadable,
) fails Unreadable {
  ByteRange { start, end } = @corrections.get(place) else return
  corrections.each_at_place(file[start..end], shape, only, visit)
}

// What a table says of how many forecasts' means were above its alert.
pub spec fn MeanPart.stored_count(self, file: [u8], index: Int, place: Int, hour: Int) -> Int {
  alert = @alerts.get(index) else return 0
  table = @tables.get(index) else return 0
  table.counts(file, place, hour + 1 - alert.hours, 0).above
}

// Returns how many forecasts' means were above an alert, at an hour that has a mean.
pub inline fn MeanPart.count(
  self,
  file: [u8],
  index: Size,
  place: Size,
  hour: Size,
  forecasts: u8,
) -> u8 {
  claim if succeeds {
    result == @stored_count(file, index, place, hour) <= forecasts
  }

  @tables[index].tally(file, place, hour - @alerts[index].first_hour(), 0, forecasts).above
}
