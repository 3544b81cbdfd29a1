// Tables that have a floor or a ceiling. These tests see only what a user would.
import keyframes { Interpolation, Keyframe, LimitError, Marks, Table, Value }
import vectors { vec2 }

fn extending<V: Value>(pairs: [(F64, V)]) -> Table<F64, V> {
  keys = pairs.map(((position, value)) => Keyframe { position, value })
  Table.of(keys, before: :extend, after: :extend)
}

test "a new table has no limits" {
  curve = each(Table<F64, F64>.new(), extending([(0.0, 1.0)]))
  expect curve.floor() is none and curve.ceiling() is none
}

test "limits have to be finite and in order, and a refusal says why and changes nothing" {
  var curve = Table<F64, F64>.new(before: :extend, after: :extend)
  curve.set_limits(0.0, 100.0)
  expect curve.set_limits(50.0, 40.0) fails :floor_above_ceiling
  expect curve.floor() == 0.0 and curve.ceiling() == 100.0

  bad = each(F64.nan(), F64.infinity(), -F64.infinity())
  expect curve.set_limits(bad, each<F64?>(none, 40.0)) fails :invalid_limit
  expect curve.floor() == 0.0 and curve.ceiling() == 100.0
  expect curve.set_limits(each<F64?>(none, 50.0), bad) fails :invalid_limit
  expect curve.floor() == 0.0 and curve.ceiling() == 100.0

  curve.set_limits(5.0, 5.0)
  expect curve.floor() == 5.0 and curve.ceiling() == 5.0
  expect curve.at(0.0, each(Interpolation.all)) fails :empty
}

expect "{LimitError.invalid_limit}" == "a limit must be finite and valid, as a key's value must"
expect "{LimitError.floor_above_ceiling}" == "a component of the floor is above the ceiling's"

test "every component of the floor is compared with the ceiling's" {
  var curve = extending([(0.0, vec2(0.0, 0.0))])
  floor = each(vec2(2.0, 0.0), vec2(0.0, 2.0))
  expect curve.set_limits(floor, vec2(1.0, 1.0)) fails :floor_above_ceiling
  expect curve.set_limits(floor, vec2(2.0, 2.0)) succeeds
}

// Its ends are its components, and have to be in order.
data Span { start: F64, end: F64 }

Span is Value {
  component_count = 2

  fn blend(self, to: Span, fraction: F64) -> Span { keyframes.blend_components(self, to, fraction) }
  fn is_valid_in_table(self) -> Bool { @start <= @end }
  fn component(self, index: Int) -> F64 { [@start, @end][index] }

  fn set_component(edit self, index: Int, number: F64) {
    if index == 0 { @start = number } else { @end = number }
  }
}

fn span(start: F64, end: F64) -> Span { Span { start, end } }

test "a limit has to pass its type's check" {
  var curve = Table<F64, Span>.new()
  expect curve.set_limits(floor: span(2.0, 1.0)) fails :invalid_limit
  expect curve.set_limits(ceiling: span(2.0, 1.0)) fails :invalid_limit
  expect curve.floor() is none and curve.ceiling() is none
}

// These compiled before there were limits, so they still have to.
const blank = Table<F64, F64>.new()

data Clip { gain: F64, inner: Table<F64, Clip> }

Clip is Value {
  fn blend(self, _to: Clip, _fraction: F64) -> Clip { self }
}

test "a value can hold a table of its own type" {
  clip = Clip { gain: 2.0, inner: Table.new() }
  expect extending([(0.0, clip)]).at(1.0, :linear) == clip
}

test "clearing both limits leaves a table equal to one that never had any" {
  var curve = copy blank
  curve.set_limits(0.0, 1.0)
  expect curve != blank
  curve.set_limits()
  expect curve == blank
}
