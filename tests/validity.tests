// Values whose type says which of them are valid. These tests see only what a user would.
import keyframes { Interpolation, ReadError, Table, Value }
import vectors { vec2, vec3, vec4 }
import ./helpers { extending, key }
import ./types { Bearing }
import /demo/readme_types { Phase }

fn phase(degrees: F64) -> Phase { Phase { degrees } }

test "an invalid value isn't added, and is refused after a bad position but before a duplicate" {
  var curve = extending([key(0.0, phase(350.0)), key(20.0, phase(50.0))])
  bad = phase(each(F64.nan(), F64.infinity()))
  expect curve.add(10.0, bad) fails :invalid_value
  expect curve.add(20.0, bad) fails :invalid_value
  expect curve.add(F64.nan(), bad) fails :invalid_position
  expect curve.keys.size == 2
  expect curve.at(10.0, :linear) == phase(20.0)
}

test "an invalid value doesn't replace a key, or get into a new table" {
  var curve = extending([key(0.0, phase(350.0)), key(10.0, phase(30.0)), key(20.0, phase(50.0))])
  bad = phase(F64.nan())
  expect curve.set(10.0, bad) fails :invalid_value
  expect [5.0, 10.0, 15.0].map(place => curve.at(place, :linear).degrees) == [10.0, 30.0, 40.0]
  expect extending([
    key(0.0, phase(350.0)),
    key(10.0, bad),
    key(20.0, phase(50.0)),
  ]) fails :invalid_value
  expect extending([key(0.0, phase(350.0)), key(0.0, bad)]) fails :invalid_value
}

// A number that can stand in for a float in a vector. It can be finite and still be invalid.
data Length { meters: F64 }
Length is vector (meters as real)

fn Length.times(self, other: Length) -> Length { length(@meters * other.meters) }
fn Length.over(self, other: Length) -> Length { length(@meters / other.meters) }
fn Length.conj(self) -> Length { self }
fn Length.sqrt(self) -> Length { length(@meters.sqrt()) }

Length is Value {
  component_count = 1

  fn blend(self, to: Length, fraction: F64) -> Length {
    keyframes.blend_components(self, to, fraction)
  }

  fn is_valid_in_table(self) -> Bool { @meters >= 0.0 }
  fn component(self, _index: Int) -> F64 { @meters }
  fn set_component(edit self, _index: Int, number: F64) { @meters = number }
}

fn length(meters: F64) -> Length { Length { meters } }

fn valid_if(is_valid: Bool) -> Length {
  length(if is_valid { 1.0 } else { -1.0 })
}

test "an array or a vector is valid only if each of its parts is, at any depth" {
  (a, b, c, d) = (each(true, false), each(true, false), each(true, false), each(true, false))
  (x, y, z, w) = (valid_if(a), valid_if(b), valid_if(c), valid_if(d))
  expect vec2(x, y).is_valid_in_table() == (a and b)
  expect vec3(x, y, z).is_valid_in_table() == (a and b and c)
  expect vec4(x, y, z, w).is_valid_in_table() == (a and b and c and d)
  expect [[x, y], [z, w]].is_valid_in_table() == (a and b and c and d)
  expect [[vec2(x, y)], [vec2(z, w)]].is_valid_in_table() == (a and b and c and d)
}

test "a key is refused for one invalid part" {
  var grids = Table<F64, [[Phase; 2]; 2]>.new()
  row = [phase(0.0), phase(10.0)]
  grids.add(0.0, [row, [phase(20.0), phase(30.0)]])
  expect grids.add(1.0, [row, [phase(20.0), phase(F64.nan())]]) fails :invalid_value

  var boxes = extending([key(0.0, vec3(length(1.0), length(2.0), length(3.0)))])
  expect boxes.add(1.0, vec3(length(1.0), length(2.0), length(-3.0))) fails :invalid_value
}

test "a type with no check still accepts a NaN that isn't a component" {
  var curve = Table<F64, Bearing>.new()
  curve.add(0.0, Bearing { degrees: 350.0 })
  curve.add(10.0, Bearing { degrees: F64.nan() })
  expect not curve.at(each(5.0, 10.0), :linear).is_valid()
}

// A camera's heading is a unit vector, which has no direction halfway through a half turn.
data Aim { x: F64, y: F64, zoom: F64 }

Aim is Value {
  component_count = 1

  fn blend(self, to: Aim, fraction: F64) -> Aim {
    x = keyframes.lerp(@x, to.x, fraction)
    y = keyframes.lerp(@y, to.y, fraction)
    size = (x * x + y * y).sqrt()
    Aim { x: x / size, y: y / size, zoom: keyframes.lerp(@zoom, to.zoom, fraction) }
  }

  fn is_valid_in_table(self) -> Bool { @x.is_finite() and @y.is_finite() }
  fn component(self, _index: Int) -> F64 { @zoom }
  fn set_component(edit self, _index: Int, number: F64) { @zoom = number }
}

fn aim(x: F64, zoom: F64) -> Aim { Aim { x, y: 0.0, zoom } }

test "a read between keys fails where its blend is invalid, and nowhere else" {
  shot = extending([key(0.0, aim(1.0, 1.0)), key(24.0, aim(-1.0, 2.0))])
  interpolation = each(Interpolation.linear, Interpolation.cubic)
  expect shot.at(6.0, interpolation) == aim(1.0, 1.25)
  expect shot.at(18.0, interpolation) == aim(-1.0, 1.75)
  expect shot.at(12.0, interpolation) fails :invalid_value
  expect shot.at(12.0, :step) == aim(1.0, 1.0)
}

expect "{ReadError.invalid_value}" == "the blended value isn't valid"

test "a check can't excuse a component that isn't finite" {
  expect aim(1.0, F64.nan()).is_valid_in_table()
  expect extending([key(0.0, aim(1.0, F64.nan()))]) fails :invalid_value

  shot = extending([key(0.0, aim(1.0, 0.0)), key(1.0, aim(1.0, 1e308))])
  expect shot.at(each(-2.0, 3.0), each(Interpolation.linear, Interpolation.cubic)) fails :overflow
}

// Its number isn't a component, and its blend relies on being given valid values.
data PositiveGain { factor: F64 }

PositiveGain is Value {
  fn blend(self, to: PositiveGain, fraction: F64) -> PositiveGain {
    if not (@factor > 0.0 and to.factor > 0.0) { panic("a blend was given a gain of 0 or less") }
    gain(keyframes.lerp(@factor, to.factor, fraction))
  }

  fn is_valid_in_table(self) -> Bool { @factor.is_finite() and @factor > 0.0 }
}

fn gain(factor: F64) -> PositiveGain { PositiveGain { factor } }

test "an end extends only as far as its values are valid, and never blends one that isn't" {
  falling = extending([key(0.0, gain(4.0)), key(10.0, gain(2.0))])
  expect falling.at(-10.0, :linear) == gain(6.0)
  expect falling.at(15.0, :linear) == gain(1.0)
  expect falling.at(each(20.0, 30.0), :linear) fails :invalid_value
  expect falling.at(30.0, :step) == gain(2.0)
  expect extending([key(0.0, gain(2.0)), key(10.0, gain(4.0))])
    .at(-10.0, :linear) fails :invalid_value
}

// Its blend always returns the answer that the earlier key holds.
data Level { number: F64, answer: F64 }

Level is Value {
  component_count = 1

  fn blend(self, _to: Level, _fraction: F64) -> Level { Level { ..self, number: @answer } }
  fn is_valid_in_table(self) -> Bool { 0.0 <= @number <= 1.0 }
  fn component(self, _index: Int) -> F64 { @number }
  fn set_component(edit self, _index: Int, number: F64) { @number = number }
}

fn levels(first: F64, last: F64, answer: F64) -> Table<F64, Level> {
  extending([key(0.0, Level { number: first, answer }), key(10.0, Level { number: last, answer })])
}

test "a value is judged once its components are set and pulled into range" {
  expect levels(0.0, 1.0, 2.0).at(5.0, :linear).number == 1.0
  expect levels(0.0, 1.0, 2.0).at(5.0, :cubic).number == 0.5
  expect levels(0.25, 0.5, 2.0).at(-10.0, :cubic).number == 0.0
  expect levels(0.25, 0.5, 2.0).at(20.0, :cubic).number == 0.75

  // Here the blend's answer is valid, and the cubic's isn't.
  expect levels(0.0, 1.0, 0.5).at(each(-10.0, 20.0), :cubic) fails :invalid_value
}

test "a component that isn't finite is an overflow, even if the check would refuse it too" {
  curve = levels(0.0, 1.0, each(F64.nan(), F64.infinity()))
  expect curve.at(each(-5.0, 5.0, 15.0), :linear) fails :overflow
}
