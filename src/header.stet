// The start of a file, which says what it holds:
//
//   varint      places
//   varint      hours
//   1 byte      forecasts
//   4 bytes     the error limit that the values are rounded with, as a little-endian F32
//   varint      how many thresholds there are
//   4 bytes     for each threshold, in rising order

import cursor { Cursor }
import leb128
import ./alerts { Threshold }
import ./grid { Grid }
import ./neighbors { ForecastCount }
import ./unreadable { Unreadable }

// Blocks are coded independently, and each has every hour of this many places. More would reuse
// more orders, but reading one place of a general block means decoding the places before it.
pub const block_places = 16

// How large an ensemble is. Its values are listed by place, then by hour, and then by forecast.
pub data Shape { places: Size, hours: Size, forecasts: Size }

// Returns where a value is in the list.
pub fn Shape.index(self, place: Size, hour: Size, forecast: Size) -> Size {
  require place < @places, hour < @hours, forecast < @forecasts

  (place * @hours + hour) * @forecasts + forecast
}

// Returns how many values there are, or none if no list could hold them.
pub fn Shape.value_count(self) -> Size? {
  Size.of(try (try @places.checked_mul(@hours)).checked_mul(@forecasts))
}

pub type Header {
  pub readonly shape: Shape,
  pub readonly error_limit: F32,
  pub readonly grid: Grid,
  pub readonly thresholds: List<Threshold>,
} where shape.places > 0 and shape.hours > 0 and ForecastCount.of(shape.forecasts) is not none
  // A file only has the limit, so that has to give a reader the grid that the writer had.
  claim @error_limit >= 0.0 and identical(@grid, Grid.new(@error_limit))
  claim alerts.are_rising(@thresholds)

// Why an ensemble can't be encoded.
pub type Refused =
  | empty
  | too_many_forecasts
  | wrong_value_count
  | bad_error_limit
  | bad_threshold
  | not_finite(Size)  // This has the value's index.

Refused is Shown {
  fn text(self) -> Text {
    match self {
      :empty => "an ensemble needs at least one place, hour and forecast"
      :too_many_forecasts => "the format holds at most {neighbors.max_forecasts} forecasts"
      :wrong_value_count => "there has to be one value for each place, hour and forecast"
      :bad_error_limit => "the error limit has to be finite, and can't be negative"
      :bad_threshold => "every threshold has to be finite"
      :not_finite(index) => "the value at index {index} isn't finite"
    }
  }
}

// The thresholds can be in any order, and can repeat.
pub fn Header.new(shape: Shape, error_limit: F32, thresholds: [F32]) -> Header fails Refused {
  claim if succeeds {
    result.shape == shape
      and result.error_limit == error_limit
      and result.grid.step <= 2.0 * error_limit
  }

  claim if succeeds {
    every given in thresholds {
      any kept in result.thresholds { kept.value == given }
    }
  }

  if shape.places == 0 or shape.hours == 0 or shape.forecasts == 0 { fail :empty }
  if shape.forecasts > neighbors.max_forecasts { fail :too_many_forecasts }
  if not error_limit.is_finite() or error_limit < 0.0 { fail :bad_error_limit }
  if thresholds.any(threshold => not threshold.is_finite()) { fail :bad_threshold }

  var rising = thresholds.sorted()
  prove every value in rising { value.is_finite() }
  rising.dedup()
  Header {
    shape,
    error_limit,
    grid: Grid.new(error_limit),
    thresholds: List.filled_by(rising.size, index => Threshold.new(rising[index])),
  }
}

// Does the same, and then checks that some values fill the shape.
pub fn Header.for_values(values: [F32], shape: Shape, error_limit: F32, thresholds: [F32]) -> Header
    fails Refused {
  claim if succeeds { result.shape == shape and shape.value_count() == values.size }

  header = Header.new(shape, error_limit, thresholds)
  if shape.value_count() != values.size { fail :wrong_value_count }
  header
}

pub fn Header.with_hours(self, hours: Size) -> Header {
  require hours > 0

  Header { ..self, shape: Shape { ..@shape, hours } }
}

pub fn Header.block_count(self) -> Size { @shape.places.ceil_div(block_places) }

// Returns how many values a whole block has.
pub fn Header.block_size(self) -> Int { block_places * @shape.hours * @shape.forecasts }

pub fn Header.write(self, edit out: List<u8>) {
  leb128.put(edit out, u64(@shape.places))
  leb128.put(edit out, u64(@shape.hours))
  out.push(u8(@shape.forecasts))
  out.put_le32(@error_limit.bits())
  leb128.put(edit out, u64(@thresholds.size))
  for threshold in @thresholds { out.put_le32(threshold.value.bits()) }
}

pub fn Header.read(edit input: Cursor) -> Header {
  shape = Shape { places: input.varint_size(), hours: input.varint_size(), forecasts: input.u8() }
  error_limit = F32.from_bits(input.le32())
  var thresholds = List<F32>()
  for _ in 0..input.varint_size() { thresholds.push(F32.from_bits(input.le32())) }

  header = Header.new(shape, error_limit, thresholds) catch _ { fail Unreadable.malformed }

  // In any other order, the thresholds wouldn't line up with their alert counts.
  if header.thresholds.map(threshold => threshold.value) != thresholds { fail Unreadable.malformed }
  header
}
