// Marks a file as an ensemble, and protects it from damage:
//
//   4 bytes     "SMOG"
//   1 byte      the format's version, from those in versions.stet
//   the body
//   4 bytes     the CRC-32 of all that's before it, little-endian
//
// Version 4 is for a copy, whose values have more error than their last rounding gave them. Its
// body is:
//
//   4 bytes     the copy's error limit, as a little-endian F32
//   1 byte      an earlier version
//   a body in that version, whose header has the limit of the last rounding

import crc
import cursor { Cursor }
import ./header { Header }
import ./unreadable { Unreadable }
import ./versions { Features, Version }

const magic = "SMOG"

// Returns a file as far as its blocks. Append the rest of the body to it, and then call `seal`.
pub fn start(header: Header, features: Features) -> List<u8> {
  var file = mark(features.version())
  header.write(edit file)
  features.write(edit file)
  file
}

fn mark(version: Version) -> List<u8> { concat([magic, [version.number]]) }

pub fn seal(edit file: List<u8>) { file.put_le32(crc.crc32(0, file)) }

// How many bytes version 4 puts in front of an earlier version.
pub const limit_size = 5

// Returns the size that a file would have without those.
pub fn bare_size(file: [u8]) -> Int {
  if file.get(magic.size) == Version.copy_limit.number { file.size - limit_size } else { file.size }
}

// Puts a file that has been read in version 4, with this error limit.
pub fn with_error_limit(file: [u8], error_limit: F32) -> List<u8> {
  require file.size >= 14  // Any file's envelope and header are longer than this.

  claim result.size == bare_size(file) + limit_size

  earlier_version_at = magic.size + file.size - bare_size(file)
  var wrapped = mark(:copy_limit)
  wrapped.reserve(file.size)
  wrapped.put_le32(error_limit.bits())
  wrapped.extend(file[earlier_version_at..file.size - 4])
  seal(edit wrapped)
  wrapped
}

// What's inside an envelope. The body's positions are counted from the file's start.
pub data Opened { copy_limit: F32?, version: Version, body: Cursor }

pub fn open(file: [u8]) -> Opened fails Unreadable | cursor.Error {
  if not file.starts_with(magic) { fail Unreadable.not_an_ensemble }
  number = file.get(magic.size) else fail Unreadable.wrong_checksum
  version = Version.numbered(number) else fail Unreadable.unknown_version(number)

  end = file.size - 4
  if end <= magic.size or file.le32(end) != crc.crc32(0, file[..end]) {
    fail Unreadable.wrong_checksum
  }

  var body = cursor.new(file[..end])
  _ = body.bytes(magic.size + 1)
  if version is not :copy_limit { return Opened { copy_limit: none, version, body } }

  copy_limit = F32.from_bits(body.le32())
  earlier = Version.read(edit body)
  Opened { copy_limit, version: earlier, body }
}
