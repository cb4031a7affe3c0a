// Shows that every value meets every error limit, with the built vector code.
//
// It's proved that a step is at most twice the limit, that values past the even levels are exact,
// and that a higher value never has a lower level. So it's enough to try every step that a grid can
// have, with the F32s on each side of every halfway point between two even levels.

import parallel
import ../src/grid { Grid }

// Only a step's upper 16 bits are used, and these are those of the largest, 2^100.
const last_step = (127 + 100) << 7
const even_levels = 1 << 16

data Wrong { step: F32 }

Wrong is Shown {
  fn text(self) -> Text { "a value is rounded wrongly for a step of {@step}" }
}

// The F64s here are all exact.
simd fn count_wrong(grid: Grid) -> u32 {
  step = F64(grid.step)
  var wrong: u32 = 0
  for index in 0..even_levels {
    below = i32(index)
    halfway = (F64(below) + 0.5) * step
    nearest = F32(halfway)
    (before, after) = (F32.from_bits(nearest.bits() -% 1), F32.from_bits(nearest.bits() +% 1))
    level = grid.level(nearest)
    is_right = has_level(grid, before, below)
      & has_level(grid, after, below + 1)
      & has_level(grid, nearest, level)
      & (((level == below) & (F64(nearest) <= halfway))
        | ((level == below + 1) & (F64(nearest) >= halfway)))
      & has_value(grid, below + 1, F64(below + 1) * step)
      & has_value(grid, -below - 1, F64(-below - 1) * step)
    wrong +%= u32(not is_right)
  }

  wrong +% u32(not has_value(grid, 0, 0.0))
}

// `level` is proved to treat both signs alike, but `even_level` isn't.
inline fn has_level(grid: Grid, value: F32, level: i32) -> Bool {
  (grid.level(value) == level)
    & (grid.even_level(value) == level)
    & (grid.even_level(-value) == i32(0) -% level)
}

inline fn has_value(grid: Grid, level: i32, value: F64) -> Bool {
  (F64(grid.value(level)) == value) & (F64(grid.even_value(level)) == value)
}

fn main() {
  parallel.each_index(last_step, index => {
    step = F32.from_bits(u32(index + 1) << 16)
    grid = Grid.new(step / 2.0)
    if grid.step != step or count_wrong(grid) > 0 { fail Wrong { step } }
  })
}
