// Opens a file by finding its parts, which versions.stet describes.

part reading_counts, reading_values

import cursor
import ./alert_table { AlertTable }
import ./alerts { Counts, Tally }
import ./corrections { Correction }
import ./entropy
import ./envelope { Opened }
import ./general_reading { GeneralBlocks }
import ./header { Header, Shape }
import ./jobs
import ./mean_reading { MeanPart }
import ./memory
import ./narrow/chain_reading
import ./narrow/quads
import ./narrow_reading { NarrowBlocks }
import ./rank_order { RankOrder }
import ./symbols { Model }
import ./unreadable { Unreadable }
import ./versions { Features }

pub type Contents {
  file: List<u8>,
  pub readonly header: Header,
  pub readonly error_limit: F32,  // from the originals, so a copy's can be more than its header's
  table: AlertTable,              // the counts for the hourly thresholds
  general: GeneralBlocks,
  narrow: NarrowBlocks?,
  pub readonly means: MeanPart,
} where table.places == header.shape.places and table.threshold_count == header.thresholds.size
  claim @header.shape.places * @header.shape.hours * @header.shape.forecasts <= 1 << 56
  claim @error_limit.is_finite() and @error_limit >= @header.error_limit
  claim @general.fit(@header, @file.size)
  claim if @narrow is some(narrow) { narrow.fit(@header, @file.size) }
  claim @means.fits(@header.shape, @file.size)

pub fn Contents.read(take file: List<u8>, max_values: Size) -> Contents fails Unreadable {
  claim never panics except [entropy.Decoder.new, entropy.each_state]

  memory.trim(edit file)
  read_parts(file, max_values) catch cursor.Error(_) { fail Unreadable.malformed }
}

fn read_parts(take file: List<u8>, max_values: Size) -> Contents {
  Opened { copy_limit, version, body } = envelope.open(file)
  var input = copy body
  header = Header.read(edit input)
  error_limit = copy_limit else header.error_limit
  if not error_limit.is_finite() or error_limit < header.error_limit { fail Unreadable.malformed }

  value_count = header.shape.value_count() else fail Unreadable.malformed
  if max(value_count, memory.cost_of_hours(header.shape)) > max_values {
    fail Unreadable.too_many_values
  }

  Features { has_narrow_blocks, has_mean_alerts } = Features.read(edit input, version)
  var narrow = if has_narrow_blocks { NarrowBlocks.read(edit input, header) } else { none }
  spread_model = Model.read(edit input)
  rank_model = Model.read(edit input)
  Shape { places, hours, .. } = header.shape
  table = AlertTable.read(
    edit input,
    places,
    hours,
    header.thresholds.size,
    can_be_short: has_narrow_blocks,
  )
  streams = general_reading.find_streams(edit input, header.block_count(), block => {
    narrow is some(found) and found.is_narrow[block]
  })

  means = if has_mean_alerts { MeanPart.read(edit input, header.shape) } else { MeanPart.empty() }
  if not input.is_at_end() { fail Unreadable.malformed }

  tables = memory.tables_that_fit(file.size, header, has_narrow_blocks, means.alerts.size)
  if edit narrow is some(found) { found.prepare(has_room: tables.for_narrow) }
  general = GeneralBlocks {
    spread_decoder: entropy.Decoder.new(spread_model, tables.for_general),
    rank_decoder: entropy.Decoder.new(rank_model, tables.for_general),
    streams,
  }

  Contents { file, header, error_limit, table, general, narrow, means }
}

pub fn Contents.file_size(self) -> Size { @file.size }

pub fn Contents.bare_size(self) -> Int { envelope.bare_size(@file) }

// Returns the bytes of a file that only differs from this one in having a larger error limit.
pub fn Contents.file_with_limit(self, error_limit: F32) -> List<u8> {
  require error_limit.is_finite(), error_limit >= @error_limit

  if error_limit == @error_limit { @file } else { envelope.with_error_limit(@file, error_limit) }
}
