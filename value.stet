// What a table needs of its values, and the types that can be values as they are.

import ./numbers

// A result is too large for its type.
pub data Overflow {}

// What a key holds. A value can show some or all of itself as numeric components, and between two
// keys a table keeps each of those in their range, whatever `blend` returns.
pub trait Value: Copy + Owned {
  // The value that's a fraction of the way from this one to another. Between keys, the fraction
  // is from 0 to 1. To extend a curve, an end key is blended away from its neighbour, by a negative
  // fraction.
  blend(self, to: Self, fraction: F64) -> Self fails Overflow uses nothing

  const component_count: Int = 0

  // Returns a component exactly. The index is from 0 up to, but not including, `component_count`.
  component(self, index: Int) -> F64 uses nothing {
    panic("a Value with a component_count has to define component, to read number {index}")
  }

  // Changes one component and no other. It may round to the nearest number that the type can hold.
  set_component(edit self, index: Int, number: F64) fails Overflow uses nothing {
    panic("a Value with a component_count has to define set_component, to set {index} to {number}")
  }
}

F64 is Value {
  component_count = 1

  fn blend(self, to: F64, fraction: F64) -> F64 { numbers.lerp(self, to, fraction) }
  fn component(self, _index: Int) -> F64 { self }
  fn set_component(edit self, _index: Int, number: F64) { self = number }
}

pub fn is_finite<V: Value>(value: V) -> Bool {
  for index in 0..V.component_count {
    if not value.component(index).is_finite() { return false }
  }

  true
}

// Sets each component of a value to a fraction of the way along the line between two others.
pub fn set_straight<V: Value>(edit value: V, from: V, to: V, fraction: F64) fails Overflow {
  for index in 0..V.component_count {
    number = numbers.lerp(from.component(index), to.component(index), fraction)
    if not number.is_finite() { fail Overflow {} }
    value.set_component(index, number)
  }
}

// Pulls each component of a value into the range that it has in two others. An infinity or a NaN
// isn't a rounding error, and so is refused instead.
pub fn confine<V: Value>(edit value: V, a: V, b: V) fails Overflow {
  for index in 0..V.component_count {
    number = value.component(index)
    if not number.is_finite() { fail Overflow {} }

    low = min(a.component(index), b.component(index))
    high = max(a.component(index), b.component(index))
    if number < low {
      value.set_component(index, low)
    } else if number > high {
      value.set_component(index, high)
    }
  }
}
