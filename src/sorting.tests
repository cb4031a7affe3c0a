import random

fn expect_sorts(edit sorter: Sorter, values: [F32]) {
  var sorted = List.filled(values.size, F32(0))
  sorter.sort(values, edit sorted)
  expect sorted == values.sorted()
  expect sorter.ranks[..values.size] == values.map(own => u8(values.count(value => value < own)))
}

test "it agrees with the library's sort" (values: List<F32>) {
  var sorter = Sorter.new()
  expect_sorts(edit sorter, values.filter(value => value.is_finite()).first_items(max_forecasts))
}

test "one sorter handles every size, with ties" {
  var sorter = Sorter.new(), rng = random.new(1)
  for size in [255, 1, 31, 32, 33, 50, 224, 225] {
    expect_sorts(edit sorter, List.filled_by(size, _ => F32(rng.below(size) - 9)))
  }
}
