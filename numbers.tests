expect lerp(2.0, 10.0, 0.25) == 4.0
expect lerp(2.0, 10.0, -1.0) == -6.0

test "lerp doesn't round past its end, as the plain formula does" {
  expect -1e16 + (1.5 - -1e16) * 1.0 > 1.5
  expect lerp(-1e16, 1.5, 1.0) == 1.5
}

test "lerp arrives exactly, as the plain formula doesn't" {
  expect lerp(3.0, 0.1, 1.0) == 0.1
  expect lerp(-1e16, 0.5, 1.0) == 0.5
  expect lerp(3.0, -F64.infinity(), 1.0) == -F64.infinity()
}

test "lerp arrives exactly for any two numbers, and carries on in the same direction" (
  from: F64,
  to: F64,
) {
  if not (from.is_finite() and to.is_finite()) { return }
  expect lerp(from, to, 1.0) == to
  beyond = lerp(from, to, (1.0).nextafter(2.0))
  expect from <= to <= beyond or from >= to >= beyond
}

test "lerp overflows only if its answer does" {
  largest = F64.max_value()
  expect lerp(-largest, largest, 0.0) == -largest
  expect lerp(-largest, largest, 0.5) == 0.0
  expect lerp(-largest, largest, 1.0) == largest
  expect lerp(-largest, -largest / 2.0, 3.0).is_near(largest / 2.0, 1e293)
  expect lerp(0.0, largest, 2.0) == F64.infinity()
}

fn expect_as_round_does(number: F64) {
  expect nearest_whole(number) == number.round().to_int(-(1 << 53), 1 << 53)
}

test "nearest_whole agrees with round" (number: F64, whole: SafeInt, eighths: u8) {
  expect_as_round_does(number)
  expect_as_round_does(F64(whole) + F64(eighths) / 8.0)
}

test "nearest_whole agrees with round on each side of a half, and of a SafeInt's limits" {
  edge = each(0.0, 0.5, 1.5, 2.5, F64(1 << 52) - 0.5, F64(1 << 53), F64.infinity(), F64.nan())
  number = each(edge.nextafter(0.0), edge, edge.nextafter(F64.infinity()))
  expect_as_round_does(each(number, -number))
}
