part of rows

spec fn low_bits(mask: u64, count: Int) -> u64 {
  if 0 <= count < 64 { mask & ((u64(1) <<% count) -% 1) } else { mask }
}

proof fn one_more_bit(mask: u64, bit: Int) {
  require 0 <= bit < 64

  claim low_bits(mask, bit + 1).count_ones()
      == low_bits(mask, bit).count_ones() + Int((mask >> bit) & 1) by {
    cases bit
  }
}

proof fn ones_are_lanes(mask: u64, row: Row, byte: u8, count: Int) {
  require 0 <= count <= lanes,
    every lane in 0..lanes { ((mask >> lane) & 1 == 1) == (row[lane] == byte) }
  decreases count

  claim low_bits(mask, count).count_ones() == row[..count].count(own => own == byte)

  if count > 0 {
    ones_are_lanes(mask, row, byte, count - 1)
    one_more_bit(mask, count - 1)
  }
}
