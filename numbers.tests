expect lerp(2.0, 10.0, 0.25) == 4.0
expect lerp(2.0, 10.0, -1.0) == -6.0

test "lerp doesn't round past its end, as the plain formula does" {
  expect -1e16 + (1.5 - -1e16) * 1.0 > 1.5
  expect lerp(-1e16, 1.5, 1.0) == 1.5
}

test "lerp overflows only if its answer does" {
  largest = F64.max_value()
  expect lerp(-largest, largest, 0.0) == -largest
  expect lerp(-largest, largest, 0.5) == 0.0
  expect lerp(-largest, largest, 1.0) == largest
  expect lerp(-largest, -largest / 2.0, 3.0).is_near(largest / 2.0, 1e293)
  expect lerp(0.0, largest, 2.0) == F64.infinity()
}
