// Streams of bits that are written from their end, and read from their start, lowest bit first. A
// stream starts with up to seven zeros and then a one, which pad it to whole bytes.

import cursor/low_bits
import ../unreadable { Unreadable }

// This many bits can be put between two flushes, or taken from one peek.
pub const word_bits = 56

// The lowest `count` bits of `pending` go in front of `buffer[start..]`.
pub type Writer { buffer: List<u8>, start: Int, pending: u64 = 0, count: Int = 0 }

pub inline fn Writer.new(most_bits: Size) -> Writer {
  size = most_bits / 8 + 10
  Writer { buffer: List.filled(size, u8(0)), start: size }
}

// Puts the lowest `width` bits of a number in front of all that's been written.
pub inline fn Writer.put(edit self, number: u64, width: Int) {
  require 0 <= width < 64

  @pending = (@pending <<% width) | (number & ((u64(1) << width) - 1))
  @count += width
}

// This always stores a whole word, whose lower bytes are overwritten later.
pub inline fn Writer.flush(edit self) {
  @buffer.store_le64(@start - 8, @pending.rotate_right(@count))
  @start -= @count >> 3
  @count &= 7
}

pub inline fn Writer.finish(take self) -> List<u8> {
  @flush()
  @put(1, 1)
  @put(0, -@count & 7)
  @flush()
  copy @buffer[@start..]
}

// The stream is the first `size` of `bytes`. Reading goes on into the others and then into zeros,
// so it can't fail. Call `check_in_bounds` before trusting what was read.
pub data Reader { bytes: [u8], size: Size, position: Size } where size <= bytes.size

pub fn Reader.new(bytes: [u8], size: Size) -> Reader {
  require size <= bytes.size

  Reader { bytes, size, position: u8.wrap(low_bits.peek_at(bytes, 0)).trailing_zeros() + 1 }
}

// Returns whether this many bytes can be loaded from anywhere in the stream.
pub inline fn Reader.has_slack(self, slack: Size) -> Bool { @bytes.size - @size >= slack }

pub inline fn Reader.peek(self) -> u64 { low_bits.peek_at(@bytes, @position) }

pub inline fn Reader.next(edit self, width: Int) -> u64 {
  require 0 <= width <= word_bits

  number = @peek() & ((u64(1) << width) - 1)
  @position += width
  number
}

pub fn Reader.check_in_bounds(self) {
  if @position > 8 * @size { fail Unreadable.malformed }
}
