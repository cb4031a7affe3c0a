test "a value that equals the threshold isn't above it" {
  expect Threshold.new(50.0).tally([50.1, 49.9, 50.0, 80.0]) == Tally { above: 2, on: 1 }
  expect Threshold.new(0.0).tally([-0.0, 0.0]) == Tally { above: 0, on: 2 }
}

test "values that were rounded onto a threshold go back to their own sides" {
  threshold = Threshold.new(50.0)
  var spread: List<F32> = [48.0, 50.0, 50.0, 50.0, 52.0]
  threshold.keep_sides(threshold.tally([48.2, 49.7, 50.0, 50.4, 51.9]), edit spread)
  expect spread == [48.0, 49.999996, 50.0, 50.000004, 52.0]
}

type Few = List<i8> where it.size <= 20

// A spread can be wrong by any amount here, and thresholds can come in any order.
test "a value only moves toward its original, and ends on its side of every threshold" (
  pairs: List<(i8, i8)>,
  threshold_values: Few,
) {
  originals = pairs.first_items(255).map(pair => F32(pair.0)).sorted()
  rounded = pairs.first_items(255).map(pair => F32(pair.1))
  thresholds = threshold_values.map(value => Threshold.new(F32(value)))
  var spread = copy rounded
  for threshold in thresholds {
    threshold.keep_sides(threshold.tally(originals), edit spread)
  }

  for rank, original in originals {
    expect min(original, rounded[rank]) <= spread[rank] <= max(original, rounded[rank])
    for threshold in thresholds {
      expect (spread[rank] > threshold.value) == (original > threshold.value)
      expect (spread[rank] < threshold.value) == (original < threshold.value)
    }
  }
}
