// Tables that have a floor or a ceiling. These tests see only what a user would.
import keyframes { Extrapolation, Interpolation, LimitError, Marks, Table, Value }
import vectors { vec2 }
import ./helpers { eased, extending, key, spaced }
import ./types { Bearing, Lens }

test "a new table has no limits" {
  curve = each(Table<F64, F64>.new(), extending([key(0.0, 1.0)]))
  expect curve.floor() is none and curve.ceiling() is none
}

test "limits have to be finite and in order, and a refusal says why and changes nothing" {
  var curve = Table<F64, F64>.new(before: :extend, after: :extend)
  curve.set_limits(0.0, 100.0)
  expect curve.set_limits(50.0, 40.0) fails :floor_above_ceiling
  expect curve.floor() == 0.0 and curve.ceiling() == 100.0

  bad = each(F64.nan(), F64.infinity(), -F64.infinity())
  expect curve.set_limits(bad, each<F64?>(none, 40.0)) fails :invalid_limit
  expect curve.floor() == 0.0 and curve.ceiling() == 100.0
  expect curve.set_limits(each<F64?>(none, 50.0), bad) fails :invalid_limit
  expect curve.floor() == 0.0 and curve.ceiling() == 100.0

  curve.set_limits(5.0, 5.0)
  expect curve.floor() == 5.0 and curve.ceiling() == 5.0
  expect curve.at(0.0, each(Interpolation.all)) fails :empty
}

expect "{LimitError.invalid_limit}" == "a limit must be finite and valid, as a key's value must"
expect "{LimitError.floor_above_ceiling}" == "a component of the floor is above the ceiling's"

test "every component of the floor is compared with the ceiling's" {
  var curve = extending([key(0.0, vec2(0.0, 0.0))])
  floor = each(vec2(2.0, 0.0), vec2(0.0, 2.0))
  expect curve.set_limits(floor, vec2(1.0, 1.0)) fails :floor_above_ceiling
  expect curve.set_limits(floor, vec2(2.0, 2.0)) succeeds
}

// Two components, which can't be equal.
data Pair { a: F64, b: F64 }

Pair is Value {
  component_count = 2

  fn blend(self, to: Pair, fraction: F64) -> Pair { keyframes.blend_components(self, to, fraction) }
  fn is_valid_in_table(self) -> Bool { @a != @b }
  fn component(self, index: Int) -> F64 { [@a, @b][index] }

  fn set_component(edit self, index: Int, number: F64) {
    if index == 0 { @a = number } else { @b = number }
  }
}

fn pair(a: F64, b: F64) -> Pair { Pair { a, b } }

test "a limit has to pass its type's check" {
  var curve = Table<F64, Pair>.new()
  expect curve.set_limits(floor: pair(1.0, 1.0)) fails :invalid_limit
  expect curve.set_limits(ceiling: pair(1.0, 1.0)) fails :invalid_limit
  expect curve.floor() is none and curve.ceiling() is none
}

// These compiled before there were limits, so they still have to.
const blank = Table<F64, F64>.new()

data Track { gain: F64, inner: Table<F64, Track> }

Track is Value {
  fn blend(self, _to: Track, _fraction: F64) -> Track { self }
}

test "a value can hold a table of its own type" {
  track = Track { gain: 2.0, inner: Table.new() }
  expect extending([key(0.0, track)]).at(1.0, :linear) == track
}

test "clearing both limits leaves a table equal to one that never had any" {
  var curve = copy blank
  curve.set_limits(0.0, 1.0)
  expect curve != blank
  curve.set_limits()
  expect curve == blank
}

fn humidity() -> Table<F64, F64> {
  var curve = extending([key(200.0, 10.0), key(800.0, 90.0)])
  curve.set_limits(0.0, 100.0)
  curve
}

test "an end that extends stops at the floor or the ceiling" {
  curve = humidity()
  interpolation = each(Interpolation.linear, Interpolation.cubic)
  expect curve.at(50.0, interpolation) == 0.0 and curve.at(950.0, interpolation) == 100.0
  for (position, value) in [(155.0, 4.0), (500.0, 50.0), (845.0, 96.0)] {
    expect curve.at(position, interpolation).is_near(value, 1e-12)
  }

  expect curve.at(50.0, :step) == 10.0 and curve.at(950.0, :step) == 90.0
}

test "either limit can be cleared" {
  var curve = humidity()
  curve.set_limits(ceiling: 100.0)
  expect curve.floor() is none and curve.ceiling() == 100.0
  expect curve.at(50.0, :linear).is_near(-10.0, 1e-12) and curve.at(950.0, :linear) == 100.0

  curve.set_limits(floor: 0.0)
  expect curve.floor() == 0.0 and curve.ceiling() is none
  expect curve.at(50.0, :linear) == 0.0 and curve.at(950.0, :linear).is_near(110.0, 1e-12)

  curve.set_limits(none, none)
  expect curve.floor() is none and curve.ceiling() is none
  expect curve.at(50.0, :linear).is_near(-10.0, 1e-12)
  expect curve.at(950.0, :linear).is_near(110.0, 1e-12)
}

test "each component stops at its own limit" {
  var curve = extending([key(0.0, vec2(0.0, 4.0)), key(10.0, vec2(10.0, 2.0))])
  curve.set_limits(vec2(-100.0, 0.0), vec2(25.0, 100.0))
  interpolation = each(Interpolation.linear, Interpolation.cubic)
  inside = curve.at(15.0, interpolation)
  expect inside.x.is_near(15.0, 1e-12) and inside.y.is_near(1.0, 1e-12)
  on_floor = curve.at(22.0, interpolation)
  expect on_floor.x.is_near(22.0, 1e-12) and on_floor.y == 0.0
  expect curve.at(30.0, interpolation) == vec2(25.0, 0.0)
}

test "limits outlast other edits, and don't rescue a read that's too far or refused" {
  var curve = humidity()
  curve.add(500.0, 50.0)
  curve.set(500.0, 60.0)
  curve.set_marks(200.0, eased)
  expect curve.remove(800.0) == 90.0
  expect curve.at(50.0, :linear) == 10.0
  expect curve.at(680.0, :linear).is_near(90.0, 1e-12)
  expect curve.at(950.0, :linear) == 100.0
  expect curve.at(F64.infinity(), :linear) fails :invalid_distance

  curve.after = :refuse
  expect curve.at(each(680.0, 950.0), :linear) fails :after_end
}

test "a limit doesn't rescue a value that's too large for its type" {
  var bytes = extending<F64, u8>([key(0.0, 100), key(10.0, 200)])
  bytes.set_limits(ceiling: 240)
  expect bytes.at(13.0, :linear) == 230 and bytes.at(15.0, :linear) == 240
  expect bytes.at(20.0, :linear) fails :overflow
  expect humidity().at(F64.max_value(), :linear) == 100.0

  var steep = extending([key(0.0, 0.0), key(1.0, 1e300)])
  steep.set_limits(0.0, 1e300)
  expect steep.at(
    each(-1e10, 1e10),
    each(Interpolation.linear, Interpolation.cubic),
  ) fails :overflow
}

test "beyond an end, a value has to be valid both before and after it stops at a limit" {
  var curve = extending([key(0.0, pair(0.0, 4.0)), key(1.0, pair(2.0, 5.0))])
  expect curve.at(3.0, :linear) == pair(6.0, 7.0)
  curve.set_limits(ceiling: pair(99.0, 6.0))
  expect curve.at(2.5, :linear) == pair(5.0, 6.0)
  expect curve.at(3.0, :linear) fails :invalid_value

  // Without limits, both components would be 8.
  expect curve.at(4.0, :linear) fails :invalid_value
}

test "a zero that's at a limit keeps its sign, and a number beyond it gets the limit's" {
  zero = each(0.0, -0.0)
  var curve = extending([key(0.0, zero), key(1.0, 1.0)])
  curve.set_limits(floor: -zero)
  expect curve.at(-1.0, :step).bits() == zero.bits()
  expect curve.at(-1.0, :linear).bits() == (-zero).bits()
}

test "an end that holds a key outside the limits stops at them" {
  rule = each(Extrapolation.hold, Extrapolation.extend)
  var curve = Table<F64, F64>.new(before: rule, after: rule)
  curve.set_limits(0.0, 100.0)
  curve.add(0.0, -20.0, eased)
  curve.add(10.0, 120.0, eased)
  interpolation = each(Interpolation.all)
  expect curve.at(-1.0, interpolation) == 0.0 and curve.at(11.0, interpolation) == 100.0
}

// It rises through the ceiling, and then falls through the floor.
fn out_of_bounds() -> Table<F64, F64> {
  var curve = extending([
    key(0.0, 80.0),
    key(10.0, 120.0),
    key(20.0, 140.0),
    key(30.0, -20.0),
    key(40.0, -60.0),
  ])
  curve.set_limits(0.0, 100.0)
  curve
}

test "a key that's outside the limits still reads back exactly" {
  curve = out_of_bounds()
  stored = curve.keys[each(0..5)]
  expect curve.at(stored.position, each(Interpolation.all)) == stored.value
}

test "between keys, a component stops at a limit that's in their range" {
  curve = out_of_bounds()
  expect curve.at(2.5, :linear) == 90.0
  interpolation = each(Interpolation.linear, Interpolation.cubic)
  expect [9.0, 21.0, 29.9].map(place => curve.at(place, interpolation)) == [100.0, 100.0, 0.0]
}

test "between two keys that are beyond a limit, a read comes as near to it as their range allows" {
  interpolation = each(Interpolation.linear, Interpolation.cubic)
  expect [15.0, 35.0].map(place => out_of_bounds().at(place, interpolation)) == [120.0, -20.0]
}

test "a step between keys keeps the earlier one's value, whatever the later one is" {
  var curve = out_of_bounds()
  curve.set(30.0, each(-20.0, 50.0, 120.0, 140.0, 200.0))
  expect curve.at(25.0, :step) == 140.0
  curve.set_marks(20.0, Marks { interpolation: :step })
  expect curve.at(25.0, each(Interpolation.all)) == 140.0
}

test "between keys, a value has to be valid both before and after it stops at a limit" {
  var curve = extending([key(0.0, pair(0.0, 4.0)), key(8.0, pair(16.0, 12.0))])
  curve.set_limits(ceiling: pair(99.0, 6.0))
  interpolation = each(Interpolation.linear, Interpolation.cubic)
  expect curve.at(6.0, interpolation) == pair(12.0, 6.0)
  expect curve.at(each(3.0, 4.0), interpolation) fails :invalid_value
}

test "limits stop a component, and leave the rest of the value to the blend" {
  var curve = Table<F64, Lens>.new(before: :extend, after: :extend)
  curve.add(0.0, Lens { zoom: 4.0, pan: 0.0 })
  curve.add(10.0, Lens { zoom: 2.0, pan: 10.0 })

  // The pan isn't a component, so the floor's can be above the ceiling's.
  curve.set_limits(Lens { zoom: 1.0, pan: 500.0 }, each<Lens?>(none, Lens { zoom: 9.0, pan: 0.0 }))
  interpolation = each(Interpolation.linear, Interpolation.cubic)
  expect curve.at(20.0, interpolation) == Lens { zoom: 1.0, pan: 20.0 }
}

test "limits do nothing for a type with no components" {
  var curve = spaced([Bearing { degrees: 350.0 }, Bearing { degrees: 70.0 }], 20.0)
  curve.set_limits(Bearing { degrees: 200.0 }, Bearing { degrees: 100.0 })
  expect [-5.0, 10.0, 25.0].map(place => curve.at(place, :linear).degrees) == [330.0, 30.0, 90.0]
  expect curve.at(25.0, :cubic) fails :no_components
}
