// Helps to draw random cases.

import random

// A size from 1 to `most`, whose number of digits is about evenly spread.
pub fn any_size(edit rng: random.Rng, most: Size) -> Size {
  F64(most + 1).pow(rng.float()).to_int_clamped(1, most)
}
