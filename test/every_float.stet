// Rounds every finite F32, with the built vector code, for a few error limits. Each has to come
// back within the limit, and at a level no lower than the F32 before it.

import parallel
import ../src/grid { Grid }

const batch_size = 1 << 16

data Wrong { value: F32, error_limit: F32 }

Wrong is Shown {
  fn text(self) -> Text { "{@value} is rounded wrongly for a limit of {@error_limit}" }
}

// Checks the floats at these positions in rising order.
simd fn check(error_limit: F32, first: u32, last: u32) {
  values = List.filled_by(Int(last - first) + 1, i => F32.from_ordered_bits(first + u32(i)))
  var levels = List.filled(values.size, i32(0)), restored = List.filled(values.size, F32(0))
  grid = Grid.new(error_limit)
  grid.round(values, edit levels)
  grid.restore(levels, edit restored)
  for i, value in values {
    is_close = (F64(restored[i]) - F64(value)).abs() <= F64(error_limit)
    if not is_close or levels[i] < levels[max(i - 1, 0)] { fail Wrong { value, error_limit } }

    // Narrow blocks round another way, which has to give the same.
    if value.abs() < grid.edge {
      agrees = grid.even_level(value) == levels[i] and grid.even_value(levels[i]) == restored[i]
      if not agrees { fail Wrong { value, error_limit } }
    }
  }
}

fn main() {
  lowest = Int((-F32.max_value()).ordered_bits())
  highest = Int(F32.max_value().ordered_bits())
  for error_limit in [F32(0), 0.1, 1.0, 2.5] {
    // Batches overlap by one float, so that the order is checked across them too.
    parallel.each_index((highest - lowest).ceil_div(batch_size), batch => {
      first = lowest + batch * batch_size
      check(error_limit, u32(first), u32(min(first + batch_size, highest)))
    })
  }
}
