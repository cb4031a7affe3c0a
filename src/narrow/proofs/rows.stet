part of rows

spec fn low_bits(mask: u64, count: Int) -> u64 {
  if 0 <= count < 64 { mask & ((u64(1) <<% count) -% 1) } else { mask }
}

proof fn one_more_bit(mask: u64, bit: Int) {
  require 0 <= bit < 64

  claim low_bits(mask, bit + 1).count_ones()
    == low_bits(mask, bit).count_ones() + Int((mask >> bit) & 1)
}

proof fn ones_are_lanes(mask: u64, row: Row, byte: u8, count: Int) {
  require 0 <= count <= lanes,
    every lane in 0..lanes { ((mask >> lane) & 1 == 1) == (row[lane] == byte) }
  decreases count

  claim low_bits(mask, count).count_ones() == row[..count].count(own => own == byte)

  if count > 0 {
    ones_are_lanes(mask, row, byte, count - 1)
    one_more_bit(mask, count - 1)
  }
}

pub proof fn order_has_each_once(row: Row, forecasts: Int) {
  require is_order(row, forecasts)

  claim every forecast in row[..forecasts] { forecast < forecasts }
  claim every forecast in 0..forecasts { row[..forecasts].count_of(u8(forecast)) == 1 }
  claim every forecast in 0..forecasts {
    any rank in 0..forecasts { row[rank] == forecast }
  }

  pigeonhole_in_range(row[..forecasts], forecast => Int(forecast), 0, forecasts)
}

proof fn counted_once(row: Row, forecasts: Int, forecast: u8, count: Int) {
  require is_order(row, forecasts), 0 <= count <= lanes
  decreases count

  claim row[..count].count_of(forecast) == Int(any rank in 0..count { row[rank] == forecast })

  if count > 0 { counted_once(row, forecasts, forecast, count - 1) }
}

pub proof fn order_is_a_permutation(row: Row, forecasts: Int) {
  require is_order(row, forecasts)

  claim is_permutation(row[..forecasts], counting[..forecasts])

  order_has_each_once(row, forecasts)
  order_has_each_once(counting, forecasts)
  prove every byte: u8 {
    row[..forecasts].count_of(byte) == counting[..forecasts].count_of(byte)
  } by {
    counted_once(counting, forecasts, byte, forecasts)
  }
}

pub proof fn order_sum(row: Row) {
  require is_order(row, lanes)

  claim row.sum() == lanes * (lanes - 1) / 2

  order_is_a_permutation(row, lanes)
}

pub proof fn picking_keeps_order(picked: Row, row: Row, indexes: Row, forecasts: Int) {
  require is_order(row, forecasts), is_order(indexes, forecasts)
  require every lane in 0..lanes { picked[lane] == row[indexes[lane] % lanes] }

  claim is_order(picked, forecasts)
}

spec fn sum_below(row: Row, lane: Int) -> Int { row[..lane.clamp(0, lanes)].sum() }

proof fn folds_are_sums(row: Row, lane: Int, doublings: Int) {
  require lane < lanes, 0 <= doublings <= 6
  decreases doublings

  spec sum = sum_below(row, lane + 1) - sum_below(row, lane + 1 - (1 << doublings))

  claim sum >= 0 and folded(row, lane, 1 << doublings, add_saturating) == min(sum, 255)

  if doublings > 0 {
    half = 1 << (doublings - 1)
    folds_are_sums(row, lane, doublings - 1)
    folds_are_sums(row, lane - half, doublings - 1)
  }
}
