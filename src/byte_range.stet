// Says where a part of a file is, so that it can be decoded later.

import cursor { Cursor }

pub data ByteRange { start: Size, end: Size } where start <= end

// The position at which a cursor's bytes end.
pub spec fn end_of(input: Cursor) -> Int { input.position() + input.remaining() }

// Skips a varint size and that many bytes. `input` has to be a cursor over the whole file.
pub fn ByteRange.read(edit input: Cursor) -> ByteRange {
  claim end_of(input) == end_of(old input) and if succeeds { result.end <= end_of(input) }

  size = input.length_prefixed().size
  ByteRange { start: input.position() - size, end: input.position() }
}
