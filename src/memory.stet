// Keeps a file within the memory that NOTES.md allows it, both while it's open and as it's read.

import system
import ./entropy
import ./header { Header, Shape }
import ./narrow/lane_coding

// Reading a place takes several hundred bytes for each of its hours, however few forecasts it has.
// That only adds up in a very long run, so the first hours are free.
const free_hours = 10_000
const values_per_hour = 32

// Returns how many values a shape's hours count as. No shape is over `system.no_limit`.
pub fn cost_of_hours(shape: Shape) -> Int {
  require shape.places * shape.hours <= system.no_limit

  min(shape.places * max(shape.hours - free_hours, 0) * values_per_hour, system.no_limit)
}

// A small file's list can have many times the room that it needs. Shrinking a large one is slow.
const least_large_file = 1 << 20

pub fn trim(edit file: List<u8>) {
  if file.size < least_large_file { file.shrink_to_fit() }
}

// Which kinds of block an open file keeps tables for. Those make decoding faster.
pub data Tables { for_narrow: Bool, for_general: Bool }

// Narrow blocks come first, since without their table they have to make it again for each read.
pub fn tables_that_fit(
  file_size: Size,
  header: Header,
  has_narrow_blocks: Bool,
  mean_alert_count: Size,
) -> Tables {
  var room = room_for_tables(file_size, header, mean_alert_count)
  if has_narrow_blocks { room -= lane_coding.table_bytes }
  Tables { for_narrow: room >= 0, for_general: room >= 2 * entropy.table_bytes }
}

// An open file may hold 10 KB, plus 40 bytes for each of its own. This much of that is left after
// the file itself, its models, and the parts whose size is fixed.
const spare_bytes = 5_000
const spare_per_byte = 37

// An index's entry takes at most this much, and a block or an alert takes as much as several.
const entry_bytes = 32
const entries_per_block = 6
const entries_per_alert = 5

// Returns how many bytes are also left after its indexes.
fn room_for_tables(file_size: Size, header: Header, mean_alert_count: Size) -> i128 {
  places = header.shape.places
  entries = i128(places + entries_per_alert) * (header.thresholds.size + mean_alert_count)
    + entries_per_block * header.block_count()
    + if mean_alert_count > 0 { places } else { 0 }
  spare_bytes + spare_per_byte * file_size - entry_bytes * entries
}
