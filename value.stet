// What a table needs of its values, and the types that can be values as they are.

// What a key holds. A value can show some or all of itself as numeric components.
pub trait Value: Copy + Owned {
  const component_count: Int = 0

  // Returns a component exactly. The index is from 0 up to, but not including, `component_count`.
  component(self, index: Int) -> F64 uses nothing {
    panic("a Value with a component_count has to define component, to read number {index}")
  }
}

F64 is Value {
  component_count = 1

  fn component(self, _index: Int) -> F64 { self }
}

pub fn is_finite<V: Value>(value: V) -> Bool {
  for index in 0..V.component_count {
    if not value.component(index).is_finite() { return false }
  }

  true
}
