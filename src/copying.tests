import ../helpers/numbers { finite }
import ../helpers/plain

test "the spare limit is rounded down" {
  expect spare_limit(2.5, 0.5) == 2.0 and spare_limit(0.1, 0.0) == 0.1
  expect spare_limit(0.1, 0.1) == 0.0
  expect spare_limit(1.0, 1e-45) == F32(1).nextafter(0.0)
  expect spare_limit(F32.max_value(), 1.0) == F32.max_value().nextafter(0.0)
}

test "it's the largest F32 that fits, going by big integers" (a: F32, b: F32) {
  (first, second) = (finite(a).abs(), finite(b).abs())
  (limit, spent) = (max(first, second), min(first, second))
  room = plain.whole(limit).sub(plain.whole(spent))
  spare = spare_limit(limit, spent)
  expect spare >= 0.0 and room.sub(plain.whole(spare)).sign() >= 0
  expect spare == limit or room.sub(plain.whole(spare.nextafter(limit))).sign() < 0
}
