// Adds up F32s with no rounding or overflow.
//
// Every F32 is a whole number of units, where a unit is the smallest positive F32. That number is a
// significand of 24 bits, shifted left by up to 254.

pub type Shift = u32 where it <= 254

pub inline fn shift_of(value: F32) -> Shift { max((value.bits() >> 23) & 0xff, 1) - 1 }

// This has the value's sign.
pub inline fn significand_of(value: F32) -> i32 {
  size = i32((value.bits() & 0x7fff_ffff) - (shift_of(value) << 23))
  if value.bits() >= 1 << 31 { -size } else { size }
}

// A significand has room for this many more bits in an i32.
const spare_bits = 7

// Returns a value in larger units, rounded down. They're the smallest in which any value with a
// shift of `top` fits.
pub inline fn rough(value: F32, top: Shift) -> i32 {
  (significand_of(value) * (1 << spare_bits)) >> min(top - shift_of(value), 31)
}

const limb_bits = 32
const limb_count = 8

// Each limb counts 2^32 times as much as the one before. They're wide enough not to need carries.
pub type Sum { limbs: [i128; limb_count] }

pub fn Sum.new() -> Sum { Sum { limbs: [0; limb_count] } }

// Adds a value some number of times, or takes it away if that's negative.
pub inline fn Sum.add(edit self, value: F32, times: Int) {
  shift = Int(shift_of(value))
  @limbs[shift / limb_bits] += i128(Int(significand_of(value)) * (1 << (shift % limb_bits))) * times
}

// Returns -1, 0 or 1.
pub inline fn Sum.sign(self) -> Int {
  var carry: i128 = 0, has_rest = false
  for limb in @limbs {
    total = limb + carry
    carry = total >> limb_bits
    has_rest = has_rest | (total != carry * (1 << limb_bits))
  }

  if carry < 0 { -1 } else { Int(carry > 0 or has_rest) }
}
