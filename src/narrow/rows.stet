// A row has a byte for each of a cell's forecasts or ranks, and is meant to stay in vector
// registers. These functions are only fast when they're inlined in a `simd fn`.

part proofs/rows

import masks { Lane16, Lane64 }

pub const lanes = 64

pub type Row = [u8; lanes]

pub const zeros: Row = [0; lanes]

// Each lane has its own number.
pub const counting: Row = of(lane => u8(lane))

// Whether a row starts with a rank order, and each lane after that has its own number.
pub spec fn is_order(row: Row, forecasts: Int) -> Bool {
  opaque
  0 <= forecasts <= lanes
    and (every lane in 0..lanes {
      if lane < forecasts { row[lane] < forecasts } else { row[lane] == lane }
    })
    and every b in 0..lanes {
      every a in 0..b { row[a] != row[b] }
    }
}

pub inline fn of(byte_at: fn(Lane64) -> u8) -> Row {
  claim every lane in 0..lanes { result[lane] == byte_at(lane) }

  var row = [u8(0); lanes]
  for lane in 0..lanes { row[lane] = byte_at(lane) }
  row
}

pub inline fn load(bytes: [u8], at: Size) -> Row {
  claim every lane in 0..lanes { result[lane] == bytes[at + lane] }

  own = bytes[at..at + lanes]
  var row = zeros
  for lane in 0..lanes { row[lane] = own[lane] }
  row
}

pub inline fn store(edit bytes: [u8], at: Size, row: Row) {
  claim bytes[at..at + lanes] == row[..] and bytes[..at] == (old bytes)[..at]

  edit own = bytes[at..at + lanes]
  for lane in 0..lanes { own[lane] = row[lane] }
}

// Returns the row whose lane k is `row[indexes[k]]`. The indexes have to be lanes.
pub inline fn pick(row: Row, indexes: Row) -> Row {
  claim every lane in 0..lanes { result[lane] == row[indexes[lane] % lanes] }

  of(lane => row[indexes[lane] % lanes])
}

// Moves each byte to a higher lane, and leaves zeros in the lowest.
pub inline fn shift_up(row: Row, distance: Lane64) -> Row {
  claim every lane in 0..lanes {
    result[lane] == if lane >= distance { row[lane - distance] } else { 0 }
  }

  of(lane => if lane >= distance { row[(lane - distance) & (lanes - 1)] } else { 0 })
}

pub inline fn sum(row: Row) -> u32 {
  claim result == row.sum()

  var total: u32 = 0
  for lane in 0..lanes { total += row[lane] }
  total
}

// Adds up the lanes from the lowest to `last`.
pub inline fn sum_through(row: Row, last: u8) -> u32 {
  proved require last < lanes

  claim result == row[..last + 1].sum()

  kept = of(lane => if counting[lane] <= last { row[lane] } else { 0 })
  prove every count in 0..lanes + 1 { kept[..count].sum() == row[..min(count, last + 1)].sum() }
  sum(kept)
}

// Returns a forecast's rank in an order.
pub inline fn rank_of(order: Row, forecast: u8, forecasts: ProofOnly<Int>) -> u8 {
  proved require is_order(order, forecasts), forecast < forecasts

  claim result < forecasts and order[result] == forecast

  proof order_has_each_once(order, forecasts)
  u8(masks.first_set_bit(masks.bitmask_x64(lane => order[lane] == forecast)))
}

// Returns how many lanes have a byte.
pub inline fn count_of(row: Row, byte: u8) -> Int {
  claim result == row.count(own => own == byte)

  mask = masks.bitmask_x64(lane => row[lane] == byte)
  proof ones_are_lanes(mask, row, byte, lanes)
  mask.count_ones()
}

// Folds each lane with all the lower ones. `join(own, lower)` has to allow any grouping, and leave
// `own` as it is if `lower` is 0.
pub inline fn scan(row: Row, join: fn(u8, u8) -> u8) -> Row {
  claim every lane in 0..lanes { result[lane] == folded(row, lane, lanes, join) }

  by_twos = join_lower(row, 1, join)
  by_fours = join_lower(by_twos, 2, join)
  prove every lane in 0..lanes { by_fours[lane] == folded(row, lane, 4, join) }
  by_eights = join_lower(by_fours, 4, join)
  by_sixteens = join_lower(by_eights, 8, join)
  prove every lane in 0..lanes { by_sixteens[lane] == folded(row, lane, 16, join) }
  by_halves = join_lower(by_sixteens, 16, join)
  join_lower(by_halves, 32, join)
}

// The fold of the `width` lanes that end with `lane`.
pub spec fn folded(row: Row, lane: Int, width: Int, join: fn(u8, u8) -> u8) -> u8 {
  decreases width

  if not (0 <= lane < lanes) { return 0 }
  if width <= 1 { return row[lane] }
  join(folded(row, lane, width / 2, join), folded(row, lane - width / 2, width / 2, join))
}

// Returns each lane plus all the lower ones, or 255 if that's more.
pub inline fn running_sums(row: Row) -> Row {
  claim every lane in 0..lanes { result[lane] == min(row[..lane + 1].sum(), 255) }

  prove every lane in 0..lanes {
    folded(row, lane, lanes, add_saturating) == min(row[..lane + 1].sum(), 255)
  } by {
    folds_are_sums(row, lane, 6)
  }

  scan(row, add_saturating)
}

inline fn add_saturating(own: u8, lower: u8) -> u8 { own.saturating_add(lower) }

inline fn join_lower(row: Row, distance: Lane64, join: fn(u8, u8) -> u8) -> Row {
  claim every lane in 0..lanes {
    result[lane] == join(row[lane], if lane >= distance { row[lane - distance] } else { 0 })
  }

  lower = shift_up(row, distance)
  of(lane => join(row[lane], lower[lane]))
}

// A row's bytes, four at a time and little-endian.
pub type Words = [u32; word_lanes]

pub const word_lanes = lanes / 4

pub inline fn words_of(word_at: fn(Lane16) -> u32) -> Words {
  var words = [u32(0); word_lanes]
  for lane in 0..word_lanes { words[lane] = word_at(lane) }
  words
}

pub inline fn load_words(bytes: [u8], at: Size) -> Words {
  own = bytes[at..at + lanes]
  var words = [u32(0); word_lanes]
  for lane in 0..word_lanes { words[lane] = own.load_le32(4 * lane) }
  words
}

pub inline fn running_word_sums(words: Words) -> Words {
  add_lower_words(add_lower_words(add_lower_words(add_lower_words(words, 1), 2), 4), 8)
}

inline fn add_lower_words(words: Words, distance: Lane16) -> Words {
  lower =
    words_of(lane => if lane >= distance { words[(lane - distance) & (word_lanes - 1)] } else { 0 })
  words_of(lane => words[lane] +% lower[lane])
}

pub inline fn store_words(edit bytes: [u8], at: Size, words: Words) {
  edit own = bytes[at..at + lanes]
  for lane in 0..word_lanes { own.store_le32(4 * lane, words[lane]) }
}

pub inline fn put_words(edit list: [u32], at: Size, words: Words) {
  edit own = list[at..at + word_lanes]
  for lane in 0..word_lanes { own[lane] = words[lane] }
}
