// Values whose type says which of them are valid. These tests see only what a user would.
import arrays
import keyframes { Keyframe, Table, Value }
import vectors { vec2, vec3, vec4 }

fn table_of<V: Value>(pairs: [(F64, V)]) -> Table<F64, V> {
  keys = pairs.map(((position, value)) => Keyframe { position, value })
  Table.of(keys, before: :extend, after: :extend)
}

// The README's angle, which has no components.
data Phase { degrees: F64 }

Phase is Value {
  fn blend(self, to: Phase, fraction: F64) -> Phase {
    turn = (to.degrees - @degrees + 180.0).floor_mod(360.0) - 180.0
    Phase { degrees: (@degrees + turn * fraction).floor_mod(360.0) }
  }

  fn is_valid_in_table(self) -> Bool { @degrees.is_finite() }
}

fn phase(degrees: F64) -> Phase { Phase { degrees } }

test "an invalid value isn't added, and is refused after a bad position but before a duplicate" {
  var curve = table_of([(0.0, phase(350.0)), (20.0, phase(50.0))])
  bad = phase(each(F64.nan(), F64.infinity()))
  expect curve.add(10.0, bad) fails :invalid_value
  expect curve.add(20.0, bad) fails :invalid_value
  expect curve.add(F64.nan(), bad) fails :invalid_position
  expect curve.keys.size == 2
  expect curve.at(10.0, :linear) == phase(20.0)
}

test "an invalid value doesn't replace a key, or get into a new table" {
  var curve = table_of([(0.0, phase(350.0)), (10.0, phase(30.0)), (20.0, phase(50.0))])
  bad = phase(F64.nan())
  expect curve.set(10.0, bad) fails :invalid_value
  expect [5.0, 10.0, 15.0].map(place => curve.at(place, :linear).degrees) == [10.0, 30.0, 40.0]
  expect table_of([(0.0, phase(350.0)), (10.0, bad), (20.0, phase(50.0))]) fails :invalid_value
  expect table_of([(0.0, phase(350.0)), (0.0, bad)]) fails :invalid_value
}

// A number that can stand in for a float in a vector. It can be finite and still be invalid.
data Length { meters: F64 }
Length is vector (meters as real)

fn Length.times(self, other: Length) -> Length { length(@meters * other.meters) }
fn Length.over(self, other: Length) -> Length { length(@meters / other.meters) }
fn Length.conj(self) -> Length { self }
fn Length.sqrt(self) -> Length { length(@meters.sqrt()) }

Length is Value {
  component_count = 1

  fn blend(self, to: Length, fraction: F64) -> Length {
    keyframes.blend_components(self, to, fraction)
  }

  fn is_valid_in_table(self) -> Bool { @meters >= 0.0 }
  fn component(self, _index: Int) -> F64 { @meters }
  fn set_component(edit self, _index: Int, number: F64) { @meters = number }
}

fn length(meters: F64) -> Length { Length { meters } }

test "an array or a vector is valid only if each of its parts is, at any depth" {
  (a, b, c, d) = (each(true, false), each(true, false), each(true, false), each(true, false))
  [x, y, z, w] = arrays.map([a, b, c, d], is_valid => length(if is_valid { 1.0 } else { -1.0 }))
  expect vec2(x, y).is_valid_in_table() == (a and b)
  expect vec3(x, y, z).is_valid_in_table() == (a and b and c)
  expect vec4(x, y, z, w).is_valid_in_table() == (a and b and c and d)
  expect [[x, y], [z, w]].is_valid_in_table() == (a and b and c and d)
  expect [[vec2(x, y)], [vec2(z, w)]].is_valid_in_table() == (a and b and c and d)
}

test "a key is refused for one invalid part" {
  var grids = Table<F64, [[Phase; 2]; 2]>.new()
  row = [phase(0.0), phase(10.0)]
  grids.add(0.0, [row, [phase(20.0), phase(30.0)]])
  expect grids.add(1.0, [row, [phase(20.0), phase(F64.nan())]]) fails :invalid_value

  var boxes = table_of([(0.0, vec3(length(1.0), length(2.0), length(3.0)))])
  expect boxes.add(1.0, vec3(length(1.0), length(2.0), length(-3.0))) fails :invalid_value
}

// The same angle with no check. Its own `is_valid` has nothing to do with tables.
data Unchecked { degrees: F64 }

fn Unchecked.is_valid(self) -> Bool { @degrees.is_finite() }

Unchecked is Value {
  fn blend(self, to: Unchecked, fraction: F64) -> Unchecked {
    Unchecked { degrees: phase(@degrees).blend(phase(to.degrees), fraction).degrees }
  }
}

test "a type with no check still accepts a NaN that isn't a component" {
  var curve = Table<F64, Unchecked>.new()
  curve.add(0.0, Unchecked { degrees: 350.0 })
  curve.add(10.0, Unchecked { degrees: F64.nan() })
  expect not curve.at(each(5.0, 10.0), :linear).is_valid()
}
