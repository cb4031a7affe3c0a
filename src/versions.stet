// The format's versions, and what a file has in each. Inside its envelope, that's:
//
//   the header
//   with mean alerts     a byte, with the version that the file would be in without them
//   with narrow blocks   their model, and then a byte for each block. That's 0 for a general block,
//                        or 1 for a narrow one, whose chains follow it
//   two models           for the general blocks
//   the alert table      whose pairs of rows can only be short in a file with narrow blocks
//   each general block
//   with mean alerts     their part, which mean_writing.stet describes
//
// General blocks can hold any ensemble. Narrow blocks are many times faster, but need a cell to fit
// in a row of 64 bytes.

import cursor { Cursor }
import ./unreadable { Unreadable }

pub table Version | number: u8 {
  general_blocks  | 1  // Every block is general.
  narrow_blocks   | 2  // Any block can be narrow.
  mean_alerts     | 3  // It has the blocks of version 1 or 2, and then mean alerts.
  copy_limit      | 4  // Its envelope has a copy's error limit, and then an earlier version.
}

pub fn Version.numbered(number: u8) -> Version? {
  Version.all.find_where(version => version.number == number).map(at => Version.all[at])
}

// Which of the optional parts a file has.
pub data Features { has_narrow_blocks: Bool = false, has_mean_alerts: Bool = false }

pub fn Features.version(self) -> Version {
  if @has_mean_alerts { :mean_alerts } else { @block_version() }
}

fn Features.block_version(self) -> Version {
  if @has_narrow_blocks { :narrow_blocks } else { :general_blocks }
}

// Appends what the version leaves unsaid. It goes after the header.
pub fn Features.write(self, edit out: List<u8>) {
  if @has_mean_alerts { out.push(@block_version().number) }
}

pub fn Features.read(edit input: Cursor, version: Version) -> Features {
  has_mean_alerts = version is :mean_alerts
  block_version = if has_mean_alerts { Version.read(edit input) } else { version }
  match block_version {
    :general_blocks => Features { has_narrow_blocks: false, has_mean_alerts }
    :narrow_blocks => Features { has_narrow_blocks: true, has_mean_alerts }
    :mean_alerts | :copy_limit => fail Unreadable.malformed
  }
}

// Reads a version that's inside another.
pub fn Version.read(edit input: Cursor) -> Version {
  Version.numbered(input.u8()) else fail Unreadable.malformed
}
