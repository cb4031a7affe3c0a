// Marks a file as an ensemble, and protects it from damage:
//
//   4 bytes     "SMOG"
//   1 byte      the format's version
//   the body
//   4 bytes     the CRC-32 of all that's before it, little-endian

import crc
import cursor { Cursor }
import ./unreadable { Unreadable }

const magic = "SMOG"

pub type Version = u8 where 1 <= it <= 3

// Returns the start of a file. Append the body to it, and then call `seal`.
pub fn start(version: Version = 1) -> List<u8> { concat([magic, [version]]) }

pub fn seal(edit file: List<u8>) { file.put_le32(crc.crc32(0, file)) }

// Returns the version, and a cursor over the body whose positions are counted from the file's
// start.
pub fn open(file: [u8]) -> (Version, Cursor) fails Unreadable {
  if not file.starts_with(magic) { fail :not_an_ensemble }
  if file.get(magic.size) is some(found) and Version.of(found) is none {
    fail :unknown_version(found)
  }

  end = file.size - 4
  if end <= magic.size or file.le32(end) != crc.crc32(0, file[..end]) { fail :wrong_checksum }
  var body = cursor.new(file[..end])
  _ = body.bytes(magic.size + 1) catch _ { never }
  (file[magic.size], body)
}
