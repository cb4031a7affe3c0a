// Stores every cell's tallies so that any one can be read in constant time.
//
// For each place and threshold there are two rows, with a count for each hour: first the forecasts
// above the threshold, and then those on it. A row is:
//
//   varint     its least count times 16, plus a width in bits from 0 to 8
//   the rest   each count less the least, in that width, lowest bit first, padded to a whole byte
//
// So a row of zeros, where a threshold is never reached, takes one byte.
//
// From version 2 of the format, a pair of rows can be short. If no forecast is on the threshold and
// the first row's width is at most 6, that row has 9 added to its width, and the second is left
// out.

part proofs/alert_table

import cursor { Cursor }
import leb128
import cursor/low_bits
import ./alerts { Counts, Tally }
import ./unreadable { Unreadable }

type Width = u8 where it <= 8

const short_mark = 9

// Writes the rows for one place and threshold.
pub fn write(tallies: [Tally], edit out: List<u8>) {
  write_row(tallies, tally => tally.above, 0, edit out)
  write_row(tallies, tally => tally.on, 0, edit out)
}

// Writes them as a short pair if they can be one. If every hour has the same tally, it's enough to
// pass one.
pub inline fn write_short(tallies: [Tally], edit out: List<u8>) {
  if tallies.all(tally => tally.on == 0 and tally.above < 1 << (15 - short_mark)) {
    write_row(tallies, tally => tally.above, short_mark, edit out)
  } else {
    write(tallies, edit out)
  }
}

inline fn write_row(tallies: [Tally], count_of: fn(Tally) -> u8, mark: Int, edit out: List<u8>) {
  require not tallies.is_empty()

  var least = u8.max_value(), most: u8 = 0
  for tally in tallies {
    (least, most) = (min(least, count_of(tally)), max(most, count_of(tally)))
  }

  width = (most - least).bit_width()
  leb128.put(edit out, u64(Int(least) * 16 + width + mark))
  if width == 0 { return }

  var word: u64 = 0, pending = 0
  for tally in tallies {
    low_bits.append(edit out, edit word, edit pending, count_of(tally) - least, width)
  }

  low_bits.pad(edit out, edit word, edit pending)
}

// `start` is where the row's counts are in the file.
data Row { start: Size, least: u8, width: Width }
data RowPair { above: Row, on: Row }

const zeros = Row { start: 0, least: 0, width: 0 }

// An index of the rows. It doesn't hold the file's bytes, so each lookup is given them.
pub type AlertTable {
  pub readonly places: Size,
  pub readonly threshold_count: Size,
  pairs: List<RowPair>,
} where pairs.size == places * threshold_count

// What the table says for a cell and a threshold. Each reader below claims to give this.
pub spec fn AlertTable.counts(self, file: [u8], place: Int, hour: Int, threshold: Int) -> Counts {
  pair = @pairs.get(place * @threshold_count + threshold) else return Counts { above: 0, on: 0 }
  pair.counts(file, hour)
}

spec fn RowPair.counts(self, file: [u8], hour: Int) -> Counts {
  Counts { above: @above.count_at(file, hour), on: @on.count_at(file, hour) }
}

spec fn Row.count_at(self, file: [u8], hour: Int) -> Int {
  @least + low_bits.number_at(file, 8 * @start + hour * @width, @width)
}

// `input` has to be a cursor over the whole file.
pub fn AlertTable.read(
  edit input: Cursor,
  places: Size,
  hours: Size,
  threshold_count: Size,
  can_be_short: Bool = false,
) -> AlertTable {
  claim if succeeds {
    result.places == places and result.threshold_count == threshold_count
  }

  // Each pair of rows takes at least a byte.
  if i128(places) * threshold_count > input.remaining() { fail Unreadable.malformed }

  pairs = List.filled_by(places * threshold_count, _ => {
    header = input.varint()
    if can_be_short and header % 16 >= short_mark {
      RowPair { above: Row.read(edit input, header - short_mark, hours), on: zeros }
    } else {
      RowPair {
        above: Row.read(edit input, header, hours),
        on: Row.read(edit input, input.varint(), hours),
      }
    }
  })

  AlertTable { places, threshold_count, pairs }
}

inline fn Row.read(edit input: Cursor, header: u64, hours: Size) -> Row {
  least = u8.of(header / 16) else fail Unreadable.malformed
  width = Width.of(header % 16) else fail Unreadable.malformed
  start = input.position()
  if width > 0 { _ = input.bytes((hours * width).ceil_div(8)) }
  Row { start, least, width }
}

// Returns a cell's tally for the threshold with the given position. It fails if the tally has more
// forecasts than there are.
pub inline fn AlertTable.tally(
  self,
  file: [u8],
  place: Size,
  hour: Size,
  threshold: Size,
  forecasts: u8,
) -> Tally {
  require place < @places, threshold < @threshold_count

  spec counts = @counts(file, place, hour, threshold)

  claim succeeds == (counts.above + counts.on <= forecasts)
  claim if succeeds { Int(result.above) + result.on <= forecasts }
  claim if succeeds { result.counts() == counts }

  pair = @pairs[place * @threshold_count + threshold]
  above = pair.above.count(file, hour)
  on = pair.on.count(file, hour)
  if above + on > forecasts { fail Unreadable.malformed }
  Tally { above: u8(above), on: u8(on) }
}

inline fn Row.count(self, file: [u8], hour: Size) -> Int {
  claim result == @count_at(file, hour)

  if @width == 0 { return @least }

  position = 8 * @start + hour * @width
  bits = low_bits.peek_at(file, position)
  proof low_bits.buffer_has_number(bits, file, position, 64 - (position & 7), @width)
  @least + Int(bits & ((u64(1) << @width) - 1))
}

// Returns a place's count above a threshold, if it's the same at every hour and none is on it.
pub inline fn AlertTable.steady_count(self, place: Size, threshold: Size) -> u8? {
  require place < @places, threshold < @threshold_count

  RowPair { above, on } = @pairs[place * @threshold_count + threshold]
  if above.width == 0 and on.width == 0 and on.least == 0 { above.least } else { none }
}

pub proof fn AlertTable.steady_count_is_right(
  self,
  file: [u8],
  place: Size,
  hour: Int,
  threshold: Size,
) {
  require place < @places, threshold < @threshold_count

  claim if @steady_count(place, threshold) is some(above) {
    @counts(file, place, hour, threshold) == Counts { above, on: 0 }
  }
}

// Finds, for each hour at a place, the lowest rank that's on or above a threshold, and the lowest
// that's above it. Each list needs 8 spare bytes. It fails as `tally` would.
pub inline fn AlertTable.find_bounds(
  self,
  file: [u8],
  place: Size,
  threshold: Size,
  forecasts: u8,
  edit first_on: [u8],
  edit first_above: [u8],
) {
  require place < @places, threshold < @threshold_count, first_on.size == first_above.size >= 8

  claim if succeeds {
    every hour in 0..first_on.size - 8 {
      counts = @counts(file, place, hour, threshold)
      first_above[hour] == forecasts - counts.above
        and first_on[hour] == first_above[hour] - counts.on
    }
  }

  claim if fails {
    any hour in 0..first_on.size - 8 {
      counts = @counts(file, place, hour, threshold)
      counts.above + counts.on > forecasts
    }
  }

  RowPair { above, on } = @pairs[place * @threshold_count + threshold]
  above.unpack(file, edit first_above)
  on.unpack(file, edit first_on)
  var most: u16 = 0
  for hour in 0..first_on.size - 8 {
    invariant every later in hour..first_on.size - 8 {
      above.least + first_above[later] == above.count_at(file, later)
        and on.least + first_on[later] == on.count_at(file, later)
    }

    invariant if most <= forecasts {
      every done in 0..hour {
        first_above[done] == forecasts - above.count_at(file, done)
          and first_on[done] == first_above[done] - on.count_at(file, done)
      }
    } else {
      any done in 0..hour {
        above.count_at(file, done) + on.count_at(file, done) > forecasts
      }
    }

    above_count = u16(above.least) + first_above[hour]
    both_count = above_count + on.least + first_on[hour]
    most = max(most, both_count)
    first_above[hour] = forecasts -% u8.wrap(above_count)
    first_on[hour] = forecasts -% u8.wrap(both_count)
  }

  if most > forecasts { fail Unreadable.malformed }
}

// Spreads a row's packed numbers out to a byte each, without adding its least count.
inline fn Row.unpack(self, file: [u8], edit numbers: [u8]) {
  claim every hour in 0..numbers.size - 7 { @least + numbers[hour] == @count_at(file, hour) }

  width = Int(@width)
  for group in 0..numbers.size / 8 {
    invariant every hour in 0..8 * group { @least + numbers[hour] == @count_at(file, hour) }

    word = spread_out(low_bits.peek_at(file, 8 * (@start + group * width)), width)
    numbers.store_le64(8 * group, word)
    prove every hour in 8 * group..8 * group + 8 {
      @least + numbers[hour] == @count_at(file, hour)
    } by {
      group_has_number(self, file, group, hour - 8 * group)
      prove numbers[hour] == (word >> (8 * (hour - 8 * group))) & 0xff by { cases hour - 8 * group }
    }
  }
}

// Gives a byte to each of the first eight numbers in a word.
inline fn spread_out(packed: u64, width: Int) -> u64 {
  require 0 <= width <= 8

  fours = (u64(1) << (4 * width)) - 1
  twos = ((u64(1) << (2 * width)) - 1) * 0x1_0000_0001
  ones = ((u64(1) << width) - 1) * 0x1_0001_0001_0001
  var word = (packed & fours) | (((packed >> (4 * width)) & fours) <<% 32)
  word = (word & twos) | (((word >> (2 * width)) & twos) <<% 16)
  (word & ones) | (((word >> width) & ones) <<% 8)
}
