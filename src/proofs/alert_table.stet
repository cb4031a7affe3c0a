part of alert_table

proof fn spreading_keeps_numbers(packed: u64, width: Int, nth: Int) {
  require 0 <= width <= 8, 0 <= nth < 8

  claim (spread_out(packed, width) >> (8 * nth)) & 0xff
      == (packed >> (nth * width)) & low_bits.low_mask(width) by {
    cases width
  }
}

proof fn group_has_number(row: Row, file: [u8], group: Size, nth: Int) {
  require 0 <= nth < 8

  spec position = 8 * (row.start + group * row.width)

  claim row.count_at(file, 8 * group + nth)
    == row.least + ((spread_out(low_bits.word_at(file, position), row.width) >> (8 * nth)) & 0xff)

  spreading_keeps_numbers(low_bits.word_at(file, position), row.width, nth)
  low_bits.number_is_in_word(file, position, nth * row.width, row.width)
}

proof fn padding_keeps_number(out: [u8], unpadded: [u8], word: u64, position: Int, width: Int) {
  require low_bits.written_bits_match(
    out,
    out.size,
    0,
    unpadded,
    unpadded.size,
    word,
    8 * unpadded.size + 64,
  )
  require 0 <= position, 0 <= width, position + width <= min(8 * out.size, 8 * unpadded.size + 64)

  claim low_bits.number_at(out, position, width)
    == low_bits.written_number(unpadded, unpadded.size, word, position, width)
}

proof fn row_is_header_and_numbers(row: [u8], header: u64, numbers: [u8], hours: Int) {
  require row == leb128.encoding(Int(header)) + numbers

  claim leb128.first(row) == header and leb128.end(row, 0) == row.size - numbers.size
  claim every hour in 0..hours {
    row_count(row, hour)
      == header / 16 + low_bits.number_at(numbers, hour * row_width(row), row_width(row))
  }

  prove every hour in 0..hours {
    row_count(row, hour)
      == header / 16 + low_bits.number_at(numbers, hour * row_width(row), row_width(row))
  } by {
    low_bits.slice_has_same_number(
      row,
      row.size - numbers.size,
      row.size,
      hour * row_width(row),
      row_width(row),
    )
  }
}

proof fn row_ignores_rest(bytes: [u8], rest: [u8], hours: Int) {
  require has_row(bytes, hours)

  spec longer = bytes + rest

  claim has_row(longer, hours) and leb128.first(longer) == leb128.first(bytes)
  claim after_row(longer, hours) == after_row(bytes, hours) + rest
  claim every hour in 0..hours { row_count(longer, hour) == row_count(bytes, hour) }
}

proof fn pair_ignores_rest(bytes: [u8], rest: [u8], hours: Int) {
  require has_pair(bytes, hours)

  spec longer = bytes + rest

  claim has_pair(longer, hours) and after_pair(longer, hours) == after_pair(bytes, hours) + rest
  claim every hour in 0..hours {
    pair_counts(longer, hours, hour) == pair_counts(bytes, hours, hour)
  }

  row_ignores_rest(bytes, rest, hours)
  if not is_short(bytes) { row_ignores_rest(after_row(bytes, hours), rest, hours) }
}

proof fn one_pair(bytes: [u8], hours: Int) {
  claim are_pairs(bytes, hours, 1)
    == (has_pair(bytes, hours) and after_pair(bytes, hours).is_empty())
  claim every hour in 0..hours {
    counts_in(bytes, hours, 0, hour) == pair_counts(bytes, hours, hour)
  }
}

pub proof fn steady_pair_has_any_hours(bytes: [u8], hours: Int) {
  require is_steady(bytes), are_pairs(bytes, 1, 1)

  claim are_pairs(bytes, hours, 1)
  claim every hour in 0..hours {
    counts_in(bytes, hours, 0, hour) == counts_in(bytes, 1, 0, 0)
  }
}

proof fn pairs_ignore_rest(bytes: [u8], rest: [u8], hours: Int, pairs: Int, pair: Int) {
  require are_pairs(bytes, hours, pairs), 0 <= pair <= pairs
  decreases pair

  claim after_pairs(bytes + rest, hours, pair) == after_pairs(bytes, hours, pair) + rest

  if pair > 0 {
    pairs_ignore_rest(bytes, rest, hours, pairs, pair - 1)
    pair_ignores_rest(after_pairs(bytes, hours, pair - 1), rest, hours)
  }
}

// Pairs read the same whatever follows them.
pub proof fn pair_is_kept(bytes: [u8], rest: [u8], hours: Int, pairs: Int, pair: Int) {
  require are_pairs(bytes, hours, pairs), 0 <= pair < pairs

  claim has_pair(after_pairs(bytes + rest, hours, pair), hours)
  claim every hour in 0..hours {
    counts_in(bytes + rest, hours, pair, hour) == counts_in(bytes, hours, pair, hour)
  }

  pairs_ignore_rest(bytes, rest, hours, pairs, pair)
  pair_ignores_rest(after_pairs(bytes, hours, pair), rest, hours)
}

// Pairs that are written separately can be joined, as those of a file's blocks are.
pub proof fn pairs_join(
  first: [u8],
  first_pairs: Int,
  second: [u8],
  second_pairs: Int,
  hours: Int,
) {
  require are_pairs(first, hours, first_pairs), are_pairs(second, hours, second_pairs)

  spec both = first + second
  spec all = first_pairs + second_pairs

  claim are_pairs(both, hours, all)
  claim every pair in 0..all {
    every hour in 0..hours {
      counts_in(both, hours, pair, hour)
        == if pair < first_pairs {
          counts_in(first, hours, pair, hour)
        } else {
          counts_in(second, hours, pair - first_pairs, hour)
        }
    }
  }

  pairs_ignore_rest(first, second, hours, first_pairs, first_pairs)
  prove every pair in first_pairs..all + 1 {
    after_pairs(both, hours, pair) == after_pairs(second, hours, pair - first_pairs)
  }

  prove every pair in 0..first_pairs {
    has_pair(after_pairs(both, hours, pair), hours) and every hour in 0..hours {
      counts_in(both, hours, pair, hour) == counts_in(first, hours, pair, hour)
    }
  } by {
    pair_is_kept(first, second, hours, first_pairs, pair)
  }
}

pub proof fn next_pair(
  rows: [u8],
  before: [u8],
  pair: [u8],
  thresholds: [Threshold],
  index: Int,
  values: [F32],
  hours: Int,
  forecasts: Int,
) {
  require 0 <= index < thresholds.size, rows == before + pair, are_pairs(pair, hours, 1)
  require are_rows_for(before, thresholds[..index], values, hours, forecasts)
  require every hour in 0..hours {
    counts_in(pair, hours, 0, hour) == thresholds[index].counts(cell_of(values, forecasts, hour))
  }

  claim are_rows_for(rows, thresholds[..index + 1], values, hours, forecasts)

  pairs_join(before, index, pair, 1, hours)
}

pub proof fn next_place(rows: [u8], before: [u8], header: Header, values: [F32], place: Size) {
  require before.is_prefix_of(rows), are_rows_of_places(before, header, values, place)
  require are_rows_for(
    rows[before.size..],
    header.thresholds,
    cell_of(values, header.shape.hours * header.shape.forecasts, place),
    header.shape.hours,
    header.shape.forecasts,
  )

  claim are_rows_of_places(rows, header, values, place + 1)

  Shape { hours, forecasts, .. } = header.shape
  count = header.thresholds.size
  pairs_join(before, place * count, rows[before.size..], count, hours)
}

spec fn is_suffix(bytes: [u8], whole: [u8]) -> Bool {
  bytes.size <= whole.size and bytes == whole[whole.size - bytes.size..]
}

proof fn skipping_leaves_suffix(bytes: [u8], hours: Int, pairs: Int) {
  decreases pairs

  claim is_suffix(after_pairs(bytes, hours, pairs), bytes)

  if pairs > 0 { skipping_leaves_suffix(bytes, hours, pairs - 1) }
}

proof fn row_gives_its_counts(row: Row, file: [u8], bytes: [u8], end: Int, hours: Int, hour: Int) {
  require row.is_at(bytes, end, hours), 0 <= hour < hours
  require bytes.size <= end <= file.size, bytes == file[end - bytes.size..end]

  claim row.count_at(file, hour) == row_count(bytes, hour)

  low_bits.slice_has_same_number(
    file,
    end - bytes.size,
    end,
    8 * leb128.end(bytes, 0) + hour * row.width,
    row.width,
  )
}

// Result: a table that was read from some rows gives the counts that they have. README.md rests on
// this, though nothing calls it.
pub proof fn AlertTable.gives_its_rows(
  self,
  file: [u8],
  start: Int,
  end: Int,
  hours: Int,
  place: Int,
  hour: Int,
  threshold: Int,
) {
  require 0 <= start <= end <= file.size, @is_index_of(file[start..end], start, hours)
  require 0 <= place < @places, 0 <= hour < hours, 0 <= threshold < @threshold_count

  spec index = place * @threshold_count + threshold

  claim @counts(file, place, hour, threshold) == counts_in(file[start..end], hours, index, hour)

  (pair, bytes) = (@pairs[index], after_pairs(file[start..end], hours, index))
  skipping_leaves_suffix(file[start..end], hours, index)
  row_gives_its_counts(pair.above, file, bytes, end, hours, hour)
  if not is_short(bytes) {
    row_gives_its_counts(pair.on, file, after_row(bytes, hours), end, hours, hour)
  }
}
