part of alert_table

proof fn spreading_keeps_numbers(packed: u64, width: Int, nth: Int) {
  require 0 <= width <= 8, 0 <= nth < 8

  claim (spread_out(packed, width) >> (8 * nth)) & 0xff
      == (packed >> (nth * width)) & low_bits.low_mask(width) by {
    cases width
  }
}

proof fn group_has_number(row: Row, file: [u8], group: Size, nth: Int) {
  require 0 <= nth < 8

  spec position = 8 * (row.start + group * row.width)

  claim row.count_at(file, 8 * group + nth)
    == row.least + ((spread_out(low_bits.word_at(file, position), row.width) >> (8 * nth)) & 0xff)

  spreading_keeps_numbers(low_bits.word_at(file, position), row.width, nth)
  low_bits.number_is_in_word(file, position, nth * row.width, row.width)
}
