// How a table checks and changes the components of any value.

part of keyframes

fn can_be_stored<V: Value>(value: V) -> Bool {
  has_finite_components(value) and value.is_valid_in_table()
}

fn has_finite_components<V: Value>(value: V) -> Bool {
  claim result == all_finite(value)

  for component in 0..V.component_count {
    if not value.component(component).is_finite() { return false }
  }

  true
}

// Changes a value's components. Tied ones wait here for `finish`, so that the value never has to
// hold some new numbers and some old ones.
type Setter { waiting: List<F64> = [] }

inline fn Setter.set<V: Value>(edit self, edit value: V, component: Int, number: F64) {
  require 0 <= component < V.component_count

  if V.has_tied_components {
    while @waiting.size < V.component_count { @waiting.push(value.component(@waiting.size)) }
    @waiting[component] = number
  } else {
    value.set_component(component, number)
  }
}

// Sets a number that came from another value, so that even an F32 or a u8 doesn't round it.
inline fn Setter.set_exactly<V: Value>(edit self, edit value: V, component: Int, number: F64) {
  require 0 <= component < V.component_count

  claim if V.is_standard_value and number.is_finite() and can_hold<V>(component, number) {
    succeeds and value.component(component) == number
  }

  @set(edit value, component, number)
}

inline fn Setter.finish<V: Value>(self, edit value: V) {
  if V.has_tied_components and @waiting.size == V.component_count {
    value = value.with_tied_components(@waiting) else fail ReadError.invalid_value
  }
}

// Sets each component of a value to a fraction of the way along the line between two others.
inline fn set_straight<V: Value>(edit value: V, from: V, to: V, fraction: F64) {
  var setter = Setter {}
  for component in 0..V.component_count {
    number = numbers.lerp(from.component(component), to.component(component), fraction)
    if not number.is_finite() { fail Overflow {} }
    setter.set(edit value, component, number)
  }

  setter.finish(edit value)
}

// Pulls each component of a value into the range that it has in two others. An infinity or a NaN
// isn't a rounding error, and so is refused instead.
inline fn confine<V: Value>(edit value: V, a: V, b: V) {
  if not is_in_range(value, a, b) { pull_into_range(edit value, a, b) }
}

fn pull_into_range<V: Value>(edit value: V, a: V, b: V) {
  claim if succeeds and all_finite(a) and all_finite(b) { is_between(value, a, b) }
  claim succeeds or fails Overflow or fails ReadError.invalid_value
  claim if V.is_standard_value and all_finite(a) and all_finite(b) { succeeds or fails Overflow }

  var setter = Setter {}
  for component in 0..V.component_count {
    number = value.component(component)
    if not number.is_finite() { fail Overflow {} }
    if numbers.passed_bound(number, a.component(component), b.component(component)) is some(bound) {
      setter.set_exactly(edit value, component, bound)
    }
  }

  setter.finish(edit value)

  // A user's `set_component` may stop short, or move a component that was already in range.
  if not is_in_range(value, a, b) { fail ReadError.invalid_value }
}

inline fn is_in_range<V: Value>(value: V, a: V, b: V) -> Bool {
  claim if all_finite(a) and all_finite(b) { result == is_between(value, a, b) }

  for component in 0..V.component_count {
    if not numbers.is_in_range(
      value.component(component),
      a.component(component),
      b.component(component),
    ) {
      return false
    }
  }

  true
}
