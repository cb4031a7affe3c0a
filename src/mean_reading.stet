// Finds what mean_writing.stet describes. It doesn't hold the file's bytes, so each lookup is given
// them.

import cursor { Cursor }
import ./alert_table { AlertTable }
import ./corrections { Correction }
import ./header { Shape }
import ./means { MeanAlert }
import ./reading { Span }
import ./unreadable { Unreadable }

// A file with no mean alerts has an empty one.
pub type MeanPart {
  pub readonly alerts: List<MeanAlert> = [],
  tables: List<AlertTable> = [],
  corrections: List<Span> = [],  // for each place
} where tables.size == alerts.size

pub fn MeanPart.empty() -> MeanPart { MeanPart {} }

// `input` has to be a cursor over the whole file.
pub fn MeanPart.read(edit input: Cursor, shape: Shape) -> MeanPart {
  var listed = List<MeanAlert>()
  for _ in 0..input.varint_size() {
    listed.push(MeanAlert { hours: input.varint_size(), threshold: F32.from_bits(input.le32()) })
  }

  // In any other order, the alerts wouldn't line up with their tables.
  alerts = means.in_order(listed, shape.hours) catch _ { fail Unreadable.malformed }
  if alerts != listed { fail Unreadable.malformed }

  var tables = List<AlertTable>()
  for alert in alerts {
    mean_count = alert.mean_count(shape.hours)
    tables.push(AlertTable.read(edit input, shape.places, mean_count, 1, can_be_short: true))
  }

  var places = List<Span>()
  for _ in 0..shape.places { places.push(Span.read(edit input)) }

  MeanPart { alerts, tables, corrections: places }
}

// Calls visit with the forecast and hour of each of a place's corrections, or of one forecast's.
pub inline fn MeanPart.each_correction(
  self,
  file: [u8],
  shape: Shape,
  place: Size,
  only: Size?,
  visit: fn(Size, Size, Correction) fails Unreadable,
) fails Unreadable {
  Span { start, end } = @corrections.get(place) else return
  corrections.each_at_place(file[start..end], shape, only, visit)
}

// Returns how many forecasts' means were above an alert. `nth` is 0 for the first hour with a mean.
pub inline fn MeanPart.count(
  self,
  file: [u8],
  index: Size,
  place: Size,
  nth: Size,
  forecasts: u8,
) -> u8 {
  @tables[index].tally(file, place, nth, 0, forecasts).above
}
