// What an F32's bits stand for, and how the code's numbers follow from that.

part of exact

// How many units a finite F32 is, as IEEE 754 defines it.
pub spec fn units(value: F32) -> Int {
  opaque
  bits = Int(value.bits())
  (exponent, fraction) = (bits / (1 << 23) % 256, bits % (1 << 23))
  size = if exponent == 0 { fraction } else { ((1 << 23) + fraction) * (1 << (exponent - 1)) }
  if bits >= 1 << 31 { -size } else { size }
}

pub spec fn total(values: [F32]) -> Int { values.sum(value => units(value)) }

proof fn units_are_shifted(value: F32) {
  claim units(value) == significand_of(value) * (1 << shift_of(value))

  prove units(value) == significand_of(value) * (1 << shift_of(value)) by { unfold units(value) }
}

// Units are in the same order as the values themselves.
pub proof fn units_rise(lower: F32, higher: F32) {
  require lower.is_finite(), higher.is_finite(), lower < higher

  claim units(lower) < units(higher)

  (low, high) = (Int(shift_of(lower)), Int(shift_of(higher)))

  // Whichever has the larger shift is further from zero.
  if low < high {
    shifts_outweigh(significand_of(lower), low, significand_of(higher), high)
  }

  if high < low {
    shifts_outweigh(significand_of(higher), high, significand_of(lower), low)
  }
}

proof fn shifts_outweigh(small: Int, low: Int, large: Int, high: Int) {
  require 0 <= low < high, small.abs() < 1 << 24, large.abs() >= 1 << 23

  claim (small * (1 << low)).abs() < (large * (1 << high)).abs()

  prove 1 << high >= 2 * (1 << low)
  prove (small * (1 << low)).abs() < (1 << 24) * (1 << low)
}

// Whether a rough number is the units in `count` values, rounded down by less than 1 for each.
pub spec fn is_rough(number: Int, units: Int, count: Int, top: Int) -> Bool {
  top >= 0
    and number * (1 << top) <= units * (1 << spare_bits) <= (number + count) * (1 << top) - count
}

pub proof fn rough_is_close(value: F32, top: Shift) {
  require shift_of(value) <= top

  claim is_rough(rough(value, top), units(value), 1, top)

  (shift, distance) = (Int(shift_of(value)), Int(top) - shift_of(value))
  (wide, number) = (Int(significand_of(value)) * (1 << spare_bits), Int(rough(value, top)))
  units_are_shifted(value)
  shift_of_sum(shift, distance)

  prove number * (1 << distance) <= wide < (number + 1) * (1 << distance)
}

pub proof fn scaling_keeps_order(lower: Int, higher: Int, scale: Int) {
  require lower <= higher, scale >= 0

  claim lower * scale <= higher * scale
}

pub spec fn Sum.units(self) -> Int {
  @limbs[0]
    + @limbs[1] * (1 << 32)
    + @limbs[2] * (1 << 64)
    + @limbs[3] * (1 << 96)
    + @limbs[4] * (1 << 128)
    + @limbs[5] * (1 << 160)
    + @limbs[6] * (1 << 192)
    + @limbs[7] * (1 << 224)
}

// Whether the limbs are no larger than this many values could make them.
pub spec fn Sum.is_within(self, count: Int) -> Bool {
  every limb in @limbs { -count * (1 << 55) <= limb <= count * (1 << 55) }
}

proof fn limb_has_units(value: F32, times: Int) {
  spec shift = Int(shift_of(value))
  spec part = Int(significand_of(value)) * (1 << (shift % limb_bits))

  claim part * times * (1 << (limb_bits * (shift / limb_bits))) == units(value) * times
  claim part.abs() <= 1 << 55 and (part * times).abs() <= times.abs() * (1 << 55)

  units_are_shifted(value)
  shift_of_sum(shift % limb_bits, limb_bits * (shift / limb_bits))
}
