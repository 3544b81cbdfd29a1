// The types that can be values as they are.

part of keyframes

F64 is Value {
  component_count = 1
  is_standard_value = true

  fn blend(self, to: F64, fraction: F64) -> F64 { numbers.lerp(self, to, fraction) }
  fn component(self, _index: Int) -> F64 { self }
  fn set_component(edit self, _index: Int, number: F64) { self = number }
}

F32 is Value {
  component_count = 1
  is_standard_value = true

  fn blend(self, to: F32, fraction: F64) -> F32 { blend_components(self, to, fraction) }
  fn component(self, _index: Int) -> F64 { F64(self) }

  fn set_component(edit self, _index: Int, number: F64) {
    // A number that came from an F32 goes back unchanged.
    claim every held: F32 {
      if identical(number, F64(held)) and number.is_finite() { succeeds and F64(self) == number }
    }

    prove every held: F32 { F64(held).is_finite() == held.is_finite() }
    rounded = F32(number)
    if not rounded.is_finite() { fail Overflow {} }
    self = rounded
  }
}

// Int itself isn't a Value, because a larger one can't be an F64 without being rounded, which could
// take it out of its neighbours' range.
SafeInt is Value {
  component_count = 1
  is_standard_value = true

  fn blend(self, to: SafeInt, fraction: F64) -> SafeInt { blend_components(self, to, fraction) }
  fn component(self, _index: Int) -> F64 { F64(self) }

  fn set_component(edit self, _index: Int, number: F64) {
    self = numbers.nearest_whole(number) else fail Overflow {}
  }
}

u8 is Value {
  component_count = 1
  is_standard_value = true

  fn blend(self, to: u8, fraction: F64) -> u8 { blend_components(self, to, fraction) }
  fn component(self, _index: Int) -> F64 { F64(self) }

  fn set_component(edit self, _index: Int, number: F64) {
    self = u8(number.round().to_int(0, 255) else fail Overflow {})
  }
}

// These have nothing between one value and another, so they keep a key's until the next.
Bool is Value {
  is_standard_value = true

  fn blend(self, _to: Bool, _fraction: F64) -> Bool { self }
}

Text is Value {
  is_standard_value = true

  fn blend(self, _to: Text, _fraction: F64) -> Text { self }
}

// The blends of arrays and vectors are inline, since a call would slow a read by a tenth or more.
Array<T: Value, n> is Value {
  component_count = n * T.component_count
  has_tied_components = T.has_tied_components
  is_standard_value = T.is_standard_value

  inline fn blend(self, to: [T; n], fraction: F64) -> [T; n] {
    var items = copy self
    for i in 0..n { items[i] = self[i].blend(to[i], fraction) }
    items
  }

  fn is_valid_in_table(self) -> Bool { @all(item => item.is_valid_in_table()) }

  fn component(self, index: Int) -> F64 {
    self[index / T.component_count].component(index % T.component_count)
  }

  fn set_component(edit self, index: Int, number: F64) {
    self[index / T.component_count].set_component(index % T.component_count, number)
  }

  fn with_tied_components(self, numbers: [F64]) -> [T; n]? {
    var items = copy self
    for i in 0..n {
      start = i * T.component_count
      items[i] = try self[i].with_tied_components(numbers[start..start + T.component_count])
    }

    items
  }
}

// A vector is treated as an array of its parts is, since a Float of the user's own can have its own
// blend, its own check and any number of components.
Vec2<T: Float + Value> is Value {
  component_count = 2 * T.component_count
  has_tied_components = T.has_tied_components
  is_standard_value = T.is_standard_value

  inline fn blend(self, to: Vec2<T>, fraction: F64) -> Vec2<T> {
    [x, y] = [@x, @y].blend([to.x, to.y], fraction)
    Vec2 { x, y }
  }

  fn is_valid_in_table(self) -> Bool { [@x, @y].is_valid_in_table() }
  fn component(self, index: Int) -> F64 { [@x, @y].component(index) }

  fn set_component(edit self, index: Int, number: F64) {
    axis = index / T.component_count
    edit part = if axis == 0 { @x } else { @y }
    part.set_component(index % T.component_count, number)
  }

  fn with_tied_components(self, numbers: [F64]) -> Vec2<T>? {
    [x, y] = try [@x, @y].with_tied_components(numbers)
    Vec2 { x, y }
  }
}

Vec3<T: Float + Value> is Value {
  component_count = 3 * T.component_count
  has_tied_components = T.has_tied_components
  is_standard_value = T.is_standard_value

  inline fn blend(self, to: Vec3<T>, fraction: F64) -> Vec3<T> {
    [x, y, z] = [@x, @y, @z].blend([to.x, to.y, to.z], fraction)
    Vec3 { x, y, z }
  }

  fn is_valid_in_table(self) -> Bool { [@x, @y, @z].is_valid_in_table() }
  fn component(self, index: Int) -> F64 { [@x, @y, @z].component(index) }

  fn set_component(edit self, index: Int, number: F64) {
    axis = index / T.component_count
    edit part = if axis == 0 { @x } else if axis == 1 { @y } else { @z }
    part.set_component(index % T.component_count, number)
  }

  fn with_tied_components(self, numbers: [F64]) -> Vec3<T>? {
    [x, y, z] = try [@x, @y, @z].with_tied_components(numbers)
    Vec3 { x, y, z }
  }
}

Vec4<T: Float + Value> is Value {
  component_count = 4 * T.component_count
  has_tied_components = T.has_tied_components
  is_standard_value = T.is_standard_value

  inline fn blend(self, to: Vec4<T>, fraction: F64) -> Vec4<T> {
    [x, y, z, w] = [@x, @y, @z, @w].blend([to.x, to.y, to.z, to.w], fraction)
    Vec4 { x, y, z, w }
  }

  fn is_valid_in_table(self) -> Bool { [@x, @y, @z, @w].is_valid_in_table() }
  fn component(self, index: Int) -> F64 { [@x, @y, @z, @w].component(index) }

  fn set_component(edit self, index: Int, number: F64) {
    axis = index / T.component_count
    edit part = if axis == 0 { @x } else if axis == 1 { @y } else if axis == 2 { @z } else { @w }
    part.set_component(index % T.component_count, number)
  }

  fn with_tied_components(self, numbers: [F64]) -> Vec4<T>? {
    [x, y, z, w] = try [@x, @y, @z, @w].with_tied_components(numbers)
    Vec4 { x, y, z, w }
  }
}
