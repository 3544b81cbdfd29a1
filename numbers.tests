expect lerp(2.0, 10.0, 0.25) == 4.0
expect lerp(2.0, 10.0, -1.0) == -6.0

test "lerp doesn't round past its end, as the plain formula does" {
  expect -1e16 + (1.5 - -1e16) * 1.0 > 1.5
  expect lerp(-1e16, 1.5, 1.0) == 1.5
}

test "lerp overflows only if its answer does" {
  largest = F64.max_value()
  expect lerp(-largest, largest, 0.0) == -largest
  expect lerp(-largest, largest, 0.5) == 0.0
  expect lerp(-largest, largest, 1.0) == largest
  expect lerp(-largest, -largest / 2.0, 3.0).is_near(largest / 2.0, 1e293)
  expect lerp(0.0, largest, 2.0) == F64.infinity()
}

fn expect_as_round_does(number: F64) {
  expect nearest_whole(number) == number.round().to_int(-(1 << 53), 1 << 53)
}

test "nearest_whole agrees with round" (number: F64, whole: SafeInt, eighths: u8) {
  expect_as_round_does(number)
  expect_as_round_does(F64(whole) + F64(eighths) / 8.0)
}

test "it does on each side of a half, and of the limits" {
  edge = each(0.0, 0.5, 1.5, 2.5, F64(1 << 52) - 0.5, F64(1 << 53), F64.infinity(), F64.nan())
  number = each(edge.nextafter(0.0), edge, edge.nextafter(F64.infinity()))
  expect_as_round_does(each(number, -number))
}
