// Adds up F32s with no rounding or overflow.
//
// Every F32 is a whole number of units, where a unit is the smallest positive F32. That number is a
// significand of 24 bits, shifted left by up to 254.

part proofs/exact

pub type Shift = u32 where it <= 254

pub inline fn shift_of(value: F32) -> Shift { max((value.bits() >> 23) & 0xff, 1) - 1 }

// This has the value's sign.
pub inline fn significand_of(value: F32) -> i32 {
  claim -(1 << 24) < result < 1 << 24

  size = i32((value.bits() & 0x7fff_ffff) - (shift_of(value) << 23))
  if value.bits() >= 1 << 31 { -size } else { size }
}

// A significand has room for this many more bits in an i32.
const spare_bits = 7

// Returns a value in larger units, rounded down. They're the smallest in which any value with a
// shift of `top` fits.
pub inline fn rough(value: F32, top: Shift) -> i32 {
  proved require shift_of(value) <= top

  (significand_of(value) * (1 << spare_bits)) >> min(top - shift_of(value), 31)
}

const limb_bits = 32
const limb_count = 8

// Each limb counts 2^32 times as much as the one before. They're wide enough not to need carries.
pub type Sum { limbs: [i128; limb_count] }

pub fn Sum.new() -> Sum {
  claim result.units() == 0 and result.is_within(0)

  Sum { limbs: [0; limb_count] }
}

// Adds a value some number of times, or takes it away if that's negative. `count` is at least how
// many values have been added or taken away so far.
pub inline fn Sum.add(edit self, value: F32, times: Int, count: ProofOnly<Int>) {
  proved require @is_within(count), count + times.abs() <= 1 << 60

  claim never panics
  claim @is_within(count + times.abs())
  claim @units() == old @units() + units(value) * times by { cases shift_of(value) / limb_bits }

  proof limb_has_units(value, times)
  shift = Int(shift_of(value))
  @limbs[shift / limb_bits] += i128(Int(significand_of(value)) * (1 << (shift % limb_bits))) * times
}

// Returns -1, 0 or 1.
pub inline fn Sum.sign(self) -> Int {
  proved require @is_within(1 << 60)

  claim never panics
  claim result == @units().sign()

  var carry: i128 = 0, has_rest = false
  for limb in @limbs {
    total = limb + carry
    carry = total >> limb_bits
    has_rest = has_rest | (total != carry * (1 << limb_bits))
  }

  if carry < 0 { -1 } else { Int(carry > 0 or has_rest) }
}
