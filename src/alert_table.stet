// Stores every cell's tallies so that any one can be read in constant time.
//
// For each place and threshold there are two rows, with a count for each hour: first the forecasts
// above the threshold, and then those on it. A row is:
//
//   varint     its least count times 16, plus a width in bits from 0 to 8
//   the rest   each count less the least, in that width, lowest bit first, padded to a whole byte
//
// So a row of zeros, where a threshold is never reached, takes one byte.
//
// From version 2 of the format, a pair of rows can be short. If no forecast is on the threshold and
// the first row's width is at most 6, that row has 9 added to its width, and the second is left
// out.

part proofs/alert_table

import cursor { Cursor }
import leb128
import cursor/low_bits
import ./alerts { Counts, Tally, Threshold }
import ./header { Header, Shape }
import ./neighbors { cell_of }
import ./unreadable { Unreadable }

type Width = u8 where it <= 8

const short_mark = 9

// The format, for claims. These read the row, the pair or the pairs that some bytes start with.

spec fn is_short(bytes: [u8]) -> Bool { leb128.first(bytes) % 16 >= short_mark }

spec fn row_width(bytes: [u8]) -> Int {
  claim 0 <= result <= 8

  Int(leb128.first(bytes) % 16) - if is_short(bytes) { short_mark } else { 0 }
}

spec fn row_size(bytes: [u8], hours: Int) -> Int {
  claim result >= 0

  leb128.end(bytes, 0) + (max(hours, 0) * row_width(bytes) + 7) / 8
}

spec fn after_row(bytes: [u8], hours: Int) -> [u8] {
  bytes[min(row_size(bytes, hours), bytes.size)..]
}

spec fn row_count(bytes: [u8], hour: Int) -> Int {
  position = 8 * leb128.end(bytes, 0) + hour * row_width(bytes)
  Int(leb128.first(bytes) / 16) + low_bits.number_at(bytes, position, row_width(bytes))
}

spec fn after_pair(bytes: [u8], hours: Int) -> [u8] {
  second = after_row(bytes, hours)
  if is_short(bytes) { second } else { after_row(second, hours) }
}

spec fn pair_counts(bytes: [u8], hours: Int, hour: Int) -> Counts {
  on = if is_short(bytes) { 0 } else { row_count(after_row(bytes, hours), hour) }
  Counts { above: row_count(bytes, hour), on }
}

spec fn after_pairs(bytes: [u8], hours: Int, pairs: Int) -> [u8] {
  if pairs <= 0 { bytes } else { after_pair(after_pairs(bytes, hours, pairs - 1), hours) }
}

// What the pair with this number says for an hour.
pub spec fn counts_in(bytes: [u8], hours: Int, pair: Int, hour: Int) -> Counts {
  opaque
  pair_counts(after_pairs(bytes, hours, pair), hours, hour)
}

spec fn has_row(bytes: [u8], hours: Int) -> Bool {
  leb128.encoding(Int(leb128.first(bytes))).is_prefix_of(bytes)
    and row_size(bytes, hours) <= bytes.size
}

spec fn has_pair(bytes: [u8], hours: Int) -> Bool {
  has_row(bytes, hours) and (is_short(bytes) or has_row(after_row(bytes, hours), hours))
}

// Whether the bytes are this many whole pairs, and no more.
pub spec fn are_pairs(bytes: [u8], hours: Int, pairs: Int) -> Bool {
  opaque
  pairs >= 0
    and after_pairs(bytes, hours, pairs).is_empty()
    and every pair in 0..pairs { has_pair(after_pairs(bytes, hours, pair), hours) }
}

pub spec fn is_pair_for(bytes: [u8], tallies: [Tally]) -> Bool {
  are_pairs(bytes, tallies.size, 1)
    and every hour, tally in tallies { counts_in(bytes, tallies.size, 0, hour) == tally.counts() }
}

// Whether the bytes are one place's rows, with the true counts of its values for each threshold.
pub spec fn are_rows_for(
  bytes: [u8],
  thresholds: [Threshold],
  values: [F32],
  hours: Int,
  forecasts: Int,
) -> Bool {
  are_pairs(bytes, hours, thresholds.size) and every index, threshold in thresholds {
    every hour in 0..hours {
      counts_in(bytes, hours, index, hour) == threshold.counts(cell_of(values, forecasts, hour))
    }
  }
}

// The same, for the first places of some values.
pub spec fn are_rows_of_places(bytes: [u8], header: Header, values: [F32], places: Int) -> Bool {
  opaque
  Shape { hours, forecasts, .. } = header.shape
  are_pairs(bytes, hours, places * header.thresholds.size) and every place in 0..places {
    every index, threshold in header.thresholds {
      every hour in 0..hours {
        counts_in(bytes, hours, place * header.thresholds.size + index, hour)
          == threshold.counts(cell_of(cell_of(values, hours * forecasts, place), forecasts, hour))
      }
    }
  }
}

// Whether a pair reads the same however many hours there are.
pub spec fn is_steady(bytes: [u8]) -> Bool {
  row_width(bytes) == 0 and (is_short(bytes) or row_width(after_row(bytes, 1)) == 0)
}

// Writes the rows for one place and threshold.
pub fn write(tallies: [Tally], edit out: List<u8>) {
  require not tallies.is_empty()

  claim (old out).is_prefix_of(out) and is_pair_for(out[old out.size..], tallies)
  claim if tallies.size == 1 { is_steady(out[old out.size..]) }

  write_row(tallies, tally => tally.above, 0, edit out)
  spec first = out[old out.size..]
  spec middle = out.size
  write_row(tallies, tally => tally.on, 0, edit out)
  proof row_ignores_rest(first, out[middle..], tallies.size)
  proof one_pair(out[old out.size..], tallies.size)
}

// Writes one place's rows, from a series of tallies for each threshold.
pub fn write_place(
  tallies: [List<Tally>],
  edit out: List<u8>,
  header: ProofOnly<Header>,
  values: ProofOnly<[F32]>,
) {
  spec hours = header.shape.hours
  spec forecasts = header.shape.forecasts

  proved require tallies.size == header.thresholds.size and every index, series in tallies {
    series.size == hours and every hour, tally in series {
      tally.counts() == header.thresholds[index].counts(cell_of(values, forecasts, hour))
    }
  }

  claim (old out).is_prefix_of(out)
    and are_rows_for(out[old out.size..], header.thresholds, values, hours, forecasts)

  spec start = out.size
  for index, series in tallies {
    spec before = out
    write(series, edit out)
    proof next_pair(
      out[start..],
      before[start..],
      out[before.size..],
      header.thresholds,
      index,
      values,
      hours,
      forecasts,
    )
  }
}

// Writes a pair of rows as a short one if it can be. If every hour has the same tally, it's enough
// to pass one.
pub inline fn write_short(tallies: [Tally], edit out: List<u8>) {
  require not tallies.is_empty()

  claim (old out).is_prefix_of(out) and is_pair_for(out[old out.size..], tallies)
  claim if tallies.size == 1 { is_steady(out[old out.size..]) }

  if tallies.all(tally => tally.on == 0 and tally.above < 1 << (15 - short_mark)) {
    write_row(tallies, tally => tally.above, short_mark, edit out)
    proof one_pair(out[old out.size..], tallies.size)
  } else {
    write(tallies, edit out)
  }
}

inline fn write_row(tallies: [Tally], count_of: fn(Tally) -> u8, mark: Int, edit out: List<u8>) {
  require not tallies.is_empty()
  proved require mark == 0 or mark == short_mark and tallies.all(tally => count_of(tally) < 64)

  claim (old out).is_prefix_of(out)
  claim {
    row = out[old out.size..]
    has_row(row, tallies.size)
      and row_size(row, tallies.size) == row.size
      and is_short(row) == (mark > 0)
      and (tallies.size > 1 or row_width(row) == 0)
      and every hour, tally in tallies { row_count(row, hour) == count_of(tally) }
  }

  var least = u8.max_value(), most: u8 = 0
  for hour, tally in tallies {
    invariant every done in 0..hour { least <= count_of(tallies[done]) <= most }
    invariant if hour == 0 {
      least == 255 and most == 0
    } else {
      least <= most and (hour > 1 or least == most)
    }

    invariant mark == 0 or most < 64

    (least, most) = (min(least, count_of(tally)), max(most, count_of(tally)))
  }

  width = (most - least).bit_width()
  prove 0 <= width <= 8 and most - least < 1 << width and width + mark < 16 by bits
  header = u64(Int(least) * 16 + width + mark)
  leb128.put(edit out, header)
  spec start = out.size
  if width > 0 {
    pack(tallies, tally => count_of(tally) -% least, width, edit out)
  }

  proof row_is_header_and_numbers(out[old out.size..], header, out[start..], tallies.size)
}

// Appends a number for each tally.
inline fn pack(tallies: [Tally], number_of: fn(Tally) -> u8, width: Int, edit out: List<u8>) {
  require 0 <= width <= 8
  proved require every tally in tallies { number_of(tally) < 1 << width }

  spec start = old out.size

  claim (old out).is_prefix_of(out) and out.size == start + (tallies.size * width + 7) / 8
  claim every hour, tally in tallies {
    low_bits.number_at(out[start..], hour * width, width) == number_of(tally)
  }

  var word: u64 = 0, pending = 0
  for hour, tally in tallies {
    invariant (old out).is_prefix_of(out) and low_bits.is_clean_word(word, pending) and pending < 32
    invariant 8 * out.size + pending == 8 * start + hour * width
    invariant every done in 0..hour {
      low_bits.written_number(out, out.size, word, 8 * start + done * width, width)
        == number_of(tallies[done])
    }

    spec before = out
    spec word_before = word
    low_bits.append(edit out, edit word, edit pending, number_of(tally), width)
    prove every done in 0..hour {
      low_bits.written_number(out, out.size, word, 8 * start + done * width, width)
        == number_of(tallies[done])
    } by {
      low_bits.matching_bits_give_same_number(
        out,
        out.size,
        word,
        before,
        before.size,
        word_before,
        8 * start + hour * width,
        8 * start + done * width,
        width,
      )
    }
  }

  spec unpadded = out
  spec last_word = word
  low_bits.pad(edit out, edit word, edit pending)
  prove every hour, tally in tallies {
    low_bits.number_at(out[start..], hour * width, width) == number_of(tally)
  } by {
    padding_keeps_number(out, unpadded, last_word, 8 * start + hour * width, width)
    low_bits.slice_has_same_number(out, start, out.size, hour * width, width)
  }
}

// `start` is where the row's counts are in the file.
data Row { start: Size, least: u8, width: Width }
data RowPair { above: Row, on: Row }

const zeros = Row { start: 0, least: 0, width: 0 }

// An index of the rows. It doesn't hold the file's bytes, so each lookup is given them.
pub type AlertTable {
  pub readonly places: Size,
  pub readonly threshold_count: Size,
  pairs: List<RowPair>,
} where pairs.size == places * threshold_count

// What the table says for a cell and a threshold. Each reader below claims to give this.
pub spec fn AlertTable.counts(self, file: [u8], place: Int, hour: Int, threshold: Int) -> Counts {
  pair = @pairs.get(place * @threshold_count + threshold) else return Counts { above: 0, on: 0 }
  pair.counts(file, hour)
}

// Whether a value is on the side of each threshold that the table gives its rank.
pub spec fn AlertTable.has_sides(
  self,
  file: [u8],
  thresholds: [Threshold],
  forecasts: Int,
  place: Int,
  hour: Int,
  rank: Int,
  value: F32,
) -> Bool {
  not value.is_nan() and every index, threshold in thresholds {
    threshold.side_of(value) == @counts(file, place, hour, index).side_of(forecasts, rank)
  }
}

// Whether one of the first thresholds has a rank on another side than the rank below it.
pub spec fn AlertTable.parts(
  self,
  file: [u8],
  thresholds: Int,
  forecasts: Int,
  place: Int,
  hour: Int,
  rank: Int,
) -> Bool {
  any index in 0..thresholds {
    counts = @counts(file, place, hour, index)
    counts.side_of(forecasts, rank - 1) != counts.side_of(forecasts, rank)
  }
}

// What every decoder promises of a rank's value. Whichever original on the rank's sides it was
// rounded from, it's on those sides too, and no error has been added.
pub spec fn AlertTable.is_restored(
  self,
  file: [u8],
  thresholds: [Threshold],
  forecasts: Int,
  place: Int,
  hour: Int,
  rank: Int,
  rounded: F32,
  value: F32,
) -> Bool {
  rounded.is_nan() or every original: F32 {
    if @has_sides(file, thresholds, forecasts, place, hour, rank, original) {
      @has_sides(file, thresholds, forecasts, place, hour, rank, value)
        and alerts.is_no_further(value, rounded, original)
    }
  }
}

spec fn RowPair.counts(self, file: [u8], hour: Int) -> Counts {
  Counts { above: @above.count_at(file, hour), on: @on.count_at(file, hour) }
}

spec fn Row.count_at(self, file: [u8], hour: Int) -> Int {
  @least + low_bits.number_at(file, 8 * @start + hour * @width, @width)
}

// `input` has to be a cursor over the whole file.
pub fn AlertTable.read(
  edit input: Cursor,
  places: Size,
  hours: Size,
  threshold_count: Size,
  can_be_short: Bool = false,
) -> AlertTable {
  claim if succeeds {
    result.places == places and result.threshold_count == threshold_count
  }

  claim if succeeds {
    result.is_index_of(old input.rest, old input.position(), hours)
  }

  // Each pair of rows takes at least a byte.
  if i128(places) * threshold_count > input.remaining() { fail Unreadable.malformed }

  spec rows = input.rest
  var pairs = List<RowPair>()
  pairs.reserve(places * threshold_count)
  for index in 0..places * threshold_count {
    invariant input.rest == after_pairs(rows, hours, index) and pairs.size == index

    pairs.push(RowPair.read(edit input, hours, can_be_short))
  }

  AlertTable { places, threshold_count, pairs }
}

// Whether the table was read from `rows`, which are at `start` in the file.
pub spec fn AlertTable.is_index_of(self, rows: [u8], start: Int, hours: Int) -> Bool {
  every index, pair in @pairs {
    pair.is_at(after_pairs(rows, hours, index), start + rows.size, hours)
  }
}

// Whether this is the pair, or the row, that some bytes start with. They end at `end` in the file.
spec fn RowPair.is_at(self, bytes: [u8], end: Int, hours: Int) -> Bool {
  opaque
  @above.is_at(bytes, end, hours)
    and if is_short(bytes) { @on == zeros } else { @on.is_at(after_row(bytes, hours), end, hours) }
}

spec fn Row.is_at(self, bytes: [u8], end: Int, hours: Int) -> Bool {
  @least == leb128.first(bytes) / 16
    and @width == row_width(bytes)
    and @start == end - bytes.size + leb128.end(bytes, 0)
    and row_size(bytes, hours) <= bytes.size
}

inline fn RowPair.read(edit input: Cursor, hours: Size, can_be_short: Bool) -> RowPair {
  spec end = old input.position() + old input.rest.size

  claim if succeeds { result.is_at(old input.rest, end, hours) }
  claim if succeeds {
    input.rest == after_pair(old input.rest, hours) and input.position() + input.rest.size == end
  }

  header = input.varint()
  if can_be_short and header % 16 >= short_mark {
    RowPair { above: Row.read(edit input, header - short_mark, hours), on: zeros }
  } else {
    above = Row.read(edit input, header, hours)
    prove input.rest == after_row(old input.rest, hours)
    RowPair { above, on: Row.read(edit input, input.varint(), hours) }
  }
}

inline fn Row.read(edit input: Cursor, header: u64, hours: Size) -> Row {
  least = u8.of(header / 16) else fail Unreadable.malformed
  width = Width.of(header % 16) else fail Unreadable.malformed
  start = input.position()
  if width > 0 { _ = input.bytes((hours * width).ceil_div(8)) }
  Row { start, least, width }
}

// Returns a cell's tally for the threshold with the given position. It fails if the tally has more
// forecasts than there are.
pub inline fn AlertTable.tally(
  self,
  file: [u8],
  place: Size,
  hour: Size,
  threshold: Size,
  forecasts: u8,
) -> Tally {
  require place < @places, threshold < @threshold_count

  spec counts = @counts(file, place, hour, threshold)

  claim succeeds == (counts.above + counts.on <= forecasts)
  claim if succeeds { Int(result.above) + result.on <= forecasts }
  claim if succeeds { result.counts() == counts }

  pair = @pairs[place * @threshold_count + threshold]
  above = pair.above.count(file, hour)
  on = pair.on.count(file, hour)
  if above + on > forecasts { fail Unreadable.malformed }
  Tally { above: u8(above), on: u8(on) }
}

inline fn Row.count(self, file: [u8], hour: Size) -> Int {
  claim result == @count_at(file, hour)

  if @width == 0 { return @least }

  position = 8 * @start + hour * @width
  bits = low_bits.peek_at(file, position)
  proof low_bits.buffer_has_number(bits, file, position, 64 - (position & 7), @width)
  @least + Int(bits & ((u64(1) << @width) - 1))
}

// Returns whether a place's tally for a threshold is stored once, for every hour.
pub inline fn AlertTable.is_steady(self, place: Size, threshold: Size) -> Bool {
  require place < @places, threshold < @threshold_count

  RowPair { above, on } = @pairs[place * @threshold_count + threshold]
  above.width == 0 and on.width == 0
}

// Returns a place's count above a threshold, if it's the same at every hour and none is on it.
pub inline fn AlertTable.steady_count(self, place: Size, threshold: Size) -> u8? {
  require place < @places, threshold < @threshold_count

  RowPair { above, on } = @pairs[place * @threshold_count + threshold]
  if above.width == 0 and on.width == 0 and on.least == 0 { above.least } else { none }
}

// Finds, for each hour at a place, the lowest rank that's on or above a threshold, and the lowest
// that's above it. Each list needs 8 spare bytes. It fails as `tally` would.
pub inline fn AlertTable.find_bounds(
  self,
  file: [u8],
  place: Size,
  threshold: Size,
  forecasts: u8,
  edit first_on: [u8],
  edit first_above: [u8],
) {
  require place < @places, threshold < @threshold_count, first_on.size == first_above.size >= 8

  claim if succeeds {
    every hour in 0..first_on.size - 8 {
      counts = @counts(file, place, hour, threshold)
      first_above[hour] == forecasts - counts.above
        and first_on[hour] == first_above[hour] - counts.on
    }
  }

  claim if fails {
    any hour in 0..first_on.size - 8 {
      counts = @counts(file, place, hour, threshold)
      counts.above + counts.on > forecasts
    }
  }

  RowPair { above, on } = @pairs[place * @threshold_count + threshold]
  above.unpack(file, edit first_above)
  on.unpack(file, edit first_on)
  var most: u16 = 0
  for hour in 0..first_on.size - 8 {
    invariant if most <= forecasts {
      every done in 0..hour {
        first_above[done] == forecasts - above.count_at(file, done)
          and first_on[done] == first_above[done] - on.count_at(file, done)
      }
    } else {
      any done in 0..hour {
        above.count_at(file, done) + on.count_at(file, done) > forecasts
      }
    }

    above_count = u16(above.least) + first_above[hour]
    both_count = above_count + on.least + first_on[hour]
    most = max(most, both_count)
    first_above[hour] = forecasts -% u8.wrap(above_count)
    first_on[hour] = forecasts -% u8.wrap(both_count)
  }

  if most > forecasts { fail Unreadable.malformed }
}

// Spreads a row's packed numbers out to a byte each, without adding its least count.
inline fn Row.unpack(self, file: [u8], edit numbers: [u8]) {
  claim every hour in 0..numbers.size - 7 { @least + numbers[hour] == @count_at(file, hour) }

  if @width == 0 {
    numbers.fill(0)
    return
  }

  width = Int(@width)
  for group in 0..numbers.size / 8 {
    word = spread_out(low_bits.peek_at(file, 8 * (@start + group * width)), width)
    numbers.store_le64(8 * group, word)
    prove every hour in 8 * group..8 * group + 8 {
      @least + numbers[hour] == @count_at(file, hour)
    } by {
      group_has_number(self, file, group, hour - 8 * group)
      prove numbers[hour] == (word >> (8 * (hour - 8 * group))) & 0xff
    }
  }
}

// Gives a byte to each of the first eight numbers in a word.
inline fn spread_out(packed: u64, width: Int) -> u64 {
  require 0 <= width <= 8

  fours = (u64(1) << (4 * width)) - 1
  twos = ((u64(1) << (2 * width)) - 1) * 0x1_0000_0001
  ones = ((u64(1) << width) - 1) * 0x1_0001_0001_0001
  var word = (packed & fours) | (((packed >> (4 * width)) & fours) <<% 32)
  word = (word & twos) | (((word >> (2 * width)) & twos) <<% 16)
  (word & ones) | (((word >> width) & ones) <<% 8)
}
