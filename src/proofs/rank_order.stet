part of rank_order

pub proof fn order_has_every_forecast(order: [u8]) {
  require is_order(order)

  claim every forecast in 0..order.size {
    any own in order { own == forecast }
  }

  pigeonhole_in_range(order, forecast => Int(forecast), 0, order.size)
}

proof fn counted_once(order: [u8], forecast: Int, count: Int) {
  require is_order(order), 0 <= count <= order.size
  decreases count

  claim order[..count].map(own => Int(own)).count_of(forecast)
    == Int(any rank in 0..count { order[rank] == forecast })

  if count > 0 { counted_once(order, forecast, count - 1) }
}

// Listing some items in a rank order doesn't change how many of them pass a test.
pub proof fn order_keeps_count<T: Exact>(
  order: [u8],
  items: [T],
  ordered: [T],
  passes: fn(T) -> Bool,
) {
  require is_order(order), items.size == order.size == ordered.size
  require every rank, forecast in order {
    forecast < items.size and identical(ordered[rank], items[forecast])
  }

  claim ordered.count(passes) == items.count(passes)

  (numbers, all) = (order.map(own => Int(own)), range_list(0, order.size))
  order_has_every_forecast(order)
  prove every forecast in 0..order.size {
    numbers.count_of(forecast) == all.count_of(forecast)
  } by {
    counted_once(order, forecast, order.size)
  }

  prove is_permutation(numbers, all)
  permutation_sum(numbers, all, at => Int(0 <= at < items.size and passes(items[at])))
}
