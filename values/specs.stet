// The terms that claims about values are written in. They're never compiled, and are kept apart
// from the code that they check, even where they look alike.

part of keyframes

spec fn is_valid_value<V: Value>(value: V) -> Bool {
  all_finite(value) and value.is_valid_in_table()
}

spec fn all_finite<V: Value>(value: V) -> Bool {
  every index in 0..V.component_count { value.component(index).is_finite() }
}

spec fn is_between<V: Value>(value: V, a: V, b: V) -> Bool {
  every index in 0..V.component_count { is_component_between(value, a, b, index) }
}

spec fn is_component_between<V: Value>(value: V, a: V, b: V, index: Int) -> Bool {
  a.component(index) <= value.component(index) <= b.component(index)
    or b.component(index) <= value.component(index) <= a.component(index)
}

spec fn can_hold<V: Value>(index: Int, number: F64) -> Bool {
  require 0 <= index < V.component_count

  any value: V { identical(value.component(index), number) }
}
