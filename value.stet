// What a table needs of its values, and the types that can be values as they are.

part of keyframes

// A result is too large for its type.
pub data Overflow {}

// What a key holds. A value can show some or all of itself as numeric components, and between two
// keys a table keeps each of those in their range, whatever `blend` returns.
pub trait Value: Copy + Owned {
  // The value that's a fraction of the way from this one to another. Between keys, the fraction
  // is from 0 to 1. To extend a curve, it's below 0 before the start, and above 1 after the end.
  // At 1, whatever the blend can move has to arrive at `to`. After the end, the table also blends a
  // little way back from the last key, and from there to the extended value.
  blend(self, to: Self, fraction: F64) -> Self fails Overflow uses nothing

  // Whether a table may hold or return this value. It's only asked if the components are finite.
  // The name is long because a type with an `is_valid` method of its own would clash with that one.
  is_valid_in_table(self) -> Bool uses nothing { true }

  const component_count: Int = 0

  // Returns a component, without rounding it.
  component(self, index: Int) -> F64 uses nothing {
    require 0 <= index < Self.component_count

    panic("a Value with a component_count has to define component, to read number {index}")
  }

  // Changes one component and no other. It may round to the nearest number that the type can hold.
  set_component(edit self, index: Int, number: F64) fails Overflow uses nothing {
    require 0 <= index < Self.component_count

    panic("a Value with a component_count has to define set_component, to set {index} to {number}")
  }

  // Whether what one component can be depends on another, as when a low can't be above a high. The
  // table then calls `with_tied_components`, and never `set_component`.
  const has_tied_components: Bool = false

  // Returns this value with all of its components replaced at once, or none if its type can't hold
  // those numbers together. It may round them as `set_component` does.
  with_tied_components(self, numbers: [F64]) -> Self? fails Overflow uses nothing {
    require numbers.size == Self.component_count

    var value = copy self
    for index in 0..Self.component_count { value.set_component(index, numbers[index]) }
    value
  }

  // Whether all of the type's methods are this package's. A read then saves the time that it would
  // spend guarding against them.
  internal const is_standard_value: Bool = false
}

F64 is Value {
  component_count = 1
  is_standard_value = true

  fn blend(self, to: F64, fraction: F64) -> F64 { numbers.lerp(self, to, fraction) }
  fn component(self, _index: Int) -> F64 { self }
  fn set_component(edit self, _index: Int, number: F64) { self = number }
}

F32 is Value {
  component_count = 1
  is_standard_value = true

  fn blend(self, to: F32, fraction: F64) -> F32 { blend_components(self, to, fraction) }
  fn component(self, _index: Int) -> F64 { F64(self) }

  fn set_component(edit self, _index: Int, number: F64) {
    // A number that came from an F32 goes back unchanged.
    claim every held: F32 {
      if identical(number, F64(held)) and number.is_finite() { succeeds and F64(self) == number }
    }

    prove every held: F32 { F64(held).is_finite() == held.is_finite() }
    rounded = F32(number)
    if not rounded.is_finite() { fail Overflow {} }
    self = rounded
  }
}

// Int itself isn't a Value, because a larger one can't be an F64 without being rounded, which could
// take it out of its neighbours' range.
SafeInt is Value {
  component_count = 1
  is_standard_value = true

  fn blend(self, to: SafeInt, fraction: F64) -> SafeInt { blend_components(self, to, fraction) }
  fn component(self, _index: Int) -> F64 { F64(self) }

  fn set_component(edit self, _index: Int, number: F64) {
    self = numbers.nearest_whole(number) else fail Overflow {}
  }
}

u8 is Value {
  component_count = 1
  is_standard_value = true

  fn blend(self, to: u8, fraction: F64) -> u8 { blend_components(self, to, fraction) }
  fn component(self, _index: Int) -> F64 { F64(self) }

  fn set_component(edit self, _index: Int, number: F64) {
    self = u8(number.round().to_int(0, 255) else fail Overflow {})
  }
}

// These have nothing between one value and another, so they keep a key's until the next.
Bool is Value {
  is_standard_value = true

  fn blend(self, _to: Bool, _fraction: F64) -> Bool { self }
}

Text is Value {
  is_standard_value = true

  fn blend(self, _to: Text, _fraction: F64) -> Text { self }
}

// The blends of arrays and vectors are inline, since a call would slow a read by a tenth or more.
Array<T: Value, n> is Value {
  component_count = n * T.component_count
  has_tied_components = T.has_tied_components
  is_standard_value = T.is_standard_value

  inline fn blend(self, to: [T; n], fraction: F64) -> [T; n] {
    var items = copy self
    for i in 0..n { items[i] = self[i].blend(to[i], fraction) }
    items
  }

  fn is_valid_in_table(self) -> Bool { @all(item => item.is_valid_in_table()) }

  fn component(self, index: Int) -> F64 {
    self[index / T.component_count].component(index % T.component_count)
  }

  fn set_component(edit self, index: Int, number: F64) {
    self[index / T.component_count].set_component(index % T.component_count, number)
  }

  fn with_tied_components(self, numbers: [F64]) -> [T; n]? {
    var items = copy self
    for i in 0..n {
      start = i * T.component_count
      items[i] = try self[i].with_tied_components(numbers[start..start + T.component_count])
    }

    items
  }
}

// A vector is treated as an array of its parts is, since a Float of the user's own can have its own
// blend, its own check and any number of components.
Vec2<T: Float + Value> is Value {
  component_count = 2 * T.component_count
  has_tied_components = T.has_tied_components
  is_standard_value = T.is_standard_value

  inline fn blend(self, to: Vec2<T>, fraction: F64) -> Vec2<T> {
    [x, y] = [@x, @y].blend([to.x, to.y], fraction)
    Vec2 { x, y }
  }

  fn is_valid_in_table(self) -> Bool { [@x, @y].is_valid_in_table() }
  fn component(self, index: Int) -> F64 { [@x, @y].component(index) }

  fn set_component(edit self, index: Int, number: F64) {
    axis = index / T.component_count
    edit part = if axis == 0 { @x } else { @y }
    part.set_component(index % T.component_count, number)
  }

  fn with_tied_components(self, numbers: [F64]) -> Vec2<T>? {
    [x, y] = try [@x, @y].with_tied_components(numbers)
    Vec2 { x, y }
  }
}

Vec3<T: Float + Value> is Value {
  component_count = 3 * T.component_count
  has_tied_components = T.has_tied_components
  is_standard_value = T.is_standard_value

  inline fn blend(self, to: Vec3<T>, fraction: F64) -> Vec3<T> {
    [x, y, z] = [@x, @y, @z].blend([to.x, to.y, to.z], fraction)
    Vec3 { x, y, z }
  }

  fn is_valid_in_table(self) -> Bool { [@x, @y, @z].is_valid_in_table() }
  fn component(self, index: Int) -> F64 { [@x, @y, @z].component(index) }

  fn set_component(edit self, index: Int, number: F64) {
    axis = index / T.component_count
    edit part = if axis == 0 { @x } else if axis == 1 { @y } else { @z }
    part.set_component(index % T.component_count, number)
  }

  fn with_tied_components(self, numbers: [F64]) -> Vec3<T>? {
    [x, y, z] = try [@x, @y, @z].with_tied_components(numbers)
    Vec3 { x, y, z }
  }
}

Vec4<T: Float + Value> is Value {
  component_count = 4 * T.component_count
  has_tied_components = T.has_tied_components
  is_standard_value = T.is_standard_value

  inline fn blend(self, to: Vec4<T>, fraction: F64) -> Vec4<T> {
    [x, y, z, w] = [@x, @y, @z, @w].blend([to.x, to.y, to.z, to.w], fraction)
    Vec4 { x, y, z, w }
  }

  fn is_valid_in_table(self) -> Bool { [@x, @y, @z, @w].is_valid_in_table() }
  fn component(self, index: Int) -> F64 { [@x, @y, @z, @w].component(index) }

  fn set_component(edit self, index: Int, number: F64) {
    axis = index / T.component_count
    edit part = if axis == 0 { @x } else if axis == 1 { @y } else if axis == 2 { @z } else { @w }
    part.set_component(index % T.component_count, number)
  }

  fn with_tied_components(self, numbers: [F64]) -> Vec4<T>? {
    [x, y, z, w] = try [@x, @y, @z, @w].with_tied_components(numbers)
    Vec4 { x, y, z, w }
  }
}

// The number that's a fraction of the way from one finite number to another, for writing a `blend`.
// It stays in their range for a fraction from 0 to 1, and continues the line for any other.
pub fn lerp(from: F64, to: F64, fraction: F64) -> F64 { numbers.lerp(from, to, fraction) }

// A ready-made `blend`, which moves each component in a straight line, and takes the rest of the
// value from `from`. Numbers that the type can't hold together are an Overflow too.
pub fn blend_components<V: Value>(from: V, to: V, fraction: F64) -> V fails Overflow {
  var value = copy from
  set_straight(edit value, from, to, fraction) catch ReadError(_) { fail Overflow {} }
  value
}

spec fn is_valid_value<V: Value>(value: V) -> Bool {
  all_finite(value) and value.is_valid_in_table()
}

spec fn all_finite<V: Value>(value: V) -> Bool {
  every index in 0..V.component_count { value.component(index).is_finite() }
}

spec fn is_between<V: Value>(value: V, a: V, b: V) -> Bool {
  every index in 0..V.component_count { is_component_between(value, a, b, index) }
}

spec fn is_component_between<V: Value>(value: V, a: V, b: V, index: Int) -> Bool {
  a.component(index) <= value.component(index) <= b.component(index)
    or b.component(index) <= value.component(index) <= a.component(index)
}

spec fn can_hold<V: Value>(index: Int, number: F64) -> Bool {
  require 0 <= index < V.component_count

  any value: V { identical(value.component(index), number) }
}

fn has_finite_components<V: Value>(value: V) -> Bool {
  claim result == all_finite(value)

  for index in 0..V.component_count {
    if not value.component(index).is_finite() { return false }
  }

  true
}

// Changes a value's components. Tied ones wait here for `finish`, so that the value never has to
// hold some new numbers and some old ones.
type Setter { waiting: List<F64> = [] }

inline fn Setter.set<V: Value>(edit self, edit value: V, index: Int, number: F64) {
  require 0 <= index < V.component_count

  if V.has_tied_components {
    while @waiting.size < V.component_count { @waiting.push(value.component(@waiting.size)) }
    @waiting[index] = number
  } else {
    value.set_component(index, number)
  }
}

// Sets a number that came from another value, so that even an F32 or a u8 doesn't round it.
inline fn Setter.set_exactly<V: Value>(edit self, edit value: V, index: Int, number: F64) {
  require 0 <= index < V.component_count

  claim if V.is_standard_value and number.is_finite() and can_hold<V>(index, number) {
    succeeds and value.component(index) == number
  }

  @set(edit value, index, number)
}

inline fn Setter.finish<V: Value>(self, edit value: V) {
  if V.has_tied_components and @waiting.size == V.component_count {
    value = value.with_tied_components(@waiting) else fail ReadError.invalid_value
  }
}

// Sets each component of a value to a fraction of the way along the line between two others.
inline fn set_straight<V: Value>(edit value: V, from: V, to: V, fraction: F64) {
  var setter = Setter {}
  for index in 0..V.component_count {
    number = numbers.lerp(from.component(index), to.component(index), fraction)
    if not number.is_finite() { fail Overflow {} }
    setter.set(edit value, index, number)
  }

  setter.finish(edit value)
}

// Pulls each component of a value into the range that it has in two others. An infinity or a NaN
// isn't a rounding error, and so is refused instead.
inline fn confine<V: Value>(edit value: V, a: V, b: V) {
  if not is_in_range(value, a, b) { pull_into_range(edit value, a, b) }
}

fn pull_into_range<V: Value>(edit value: V, a: V, b: V) {
  claim if succeeds and all_finite(a) and all_finite(b) { is_between(value, a, b) }
  claim succeeds or fails Overflow or fails ReadError.invalid_value
  claim if V.is_standard_value and all_finite(a) and all_finite(b) { succeeds or fails Overflow }

  var setter = Setter {}
  for index in 0..V.component_count {
    number = value.component(index)
    if not number.is_finite() { fail Overflow {} }
    if numbers.passed_bound(number, a.component(index), b.component(index)) is some(bound) {
      setter.set_exactly(edit value, index, bound)
    }
  }

  setter.finish(edit value)

  // A user's `set_component` may stop short, or move a component that was already in range.
  if not is_in_range(value, a, b) { fail ReadError.invalid_value }
}

inline fn is_in_range<V: Value>(value: V, a: V, b: V) -> Bool {
  claim if all_finite(a) and all_finite(b) { result == is_between(value, a, b) }

  for index in 0..V.component_count {
    if not numbers.is_in_range(value.component(index), a.component(index), b.component(index)) {
      return false
    }
  }

  true
}
