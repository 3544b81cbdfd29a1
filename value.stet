// What a table needs of its values, and help with writing a blend.

part of keyframes

// A result is too large for its type.
pub data Overflow {}

// What a key holds. A value can show some or all of itself as numeric components, and between two
// keys a table keeps each of those in their range, whatever `blend` returns.
pub trait Value: Copy + Owned {
  // The value that's a fraction of the way from this one to another. Between keys, the fraction
  // is from 0 to 1. To extend a curve, it's below 0 before the start, and above 1 after the end.
  //
  // At 1, whatever the blend can move has to arrive at `to`, and the rest has to stay as it is in
  // `self`. That's how a read after the end gets the last key's label. The table blends a little
  // way back from that key, with the keys in reverse, and then from there to the extended value. So
  // a blend has to fail, and not panic, for two values that it can't join.
  blend(self, to: Self, fraction: F64) -> Self fails Overflow uses nothing

  // Whether a table may hold or return this value. It's only asked if the components are finite.
  // The name is long because a type with an `is_valid` method of its own would clash with that one.
  is_valid_in_table(self) -> Bool uses nothing { true }

  const component_count: Int = 0

  // Returns a component, without rounding it.
  component(self, index: Int) -> F64 uses nothing {
    require 0 <= index < Self.component_count

    panic("a Value with a component_count has to define component, to read number {index}")
  }

  // Changes one component and no other. It may round to the nearest number that the type can hold.
  set_component(edit self, index: Int, number: F64) fails Overflow uses nothing {
    require 0 <= index < Self.component_count

    panic("a Value with a component_count has to define set_component, to set {index} to {number}")
  }

  // Whether what one component can be depends on another, as when a low can't be above a high. The
  // table then calls `with_tied_components`, and never `set_component`.
  const has_tied_components: Bool = false

  // Returns this value with all of its components replaced at once, or none if its type can't hold
  // those numbers together. It may round them as `set_component` does.
  with_tied_components(self, numbers: [F64]) -> Self? fails Overflow uses nothing {
    require numbers.size == Self.component_count

    var value = copy self
    for index in 0..Self.component_count { value.set_component(index, numbers[index]) }
    value
  }

  // Whether all of the type's methods are this package's. A read then saves the time that it would
  // spend guarding against them.
  internal const is_standard_value: Bool = false
}

// The number that's a fraction of the way from one number to another, for writing a `blend`. At 1
// it's exactly `to`, even if that's infinite, as the logarithm of a fade to 0 is. Otherwise both
// have to be finite. It stays in their range from 0 to 1, and continues the line beyond that.
pub fn lerp(from: F64, to: F64, fraction: F64) -> F64 { numbers.lerp(from, to, fraction) }

// A ready-made `blend`, which moves each component in a straight line, and takes the rest of the
// value from `from`. Numbers that the type can't hold together are an Overflow too.
pub fn blend_components<V: Value>(from: V, to: V, fraction: F64) -> V fails Overflow {
  var value = copy from
  set_straight(edit value, from, to, fraction) catch ReadError(_) { fail Overflow {} }
  value
}
