// Keys that have their own interpolation, or are eased. These tests see only what a user would.
import keyframes { Interpolation, KeyError, Keyframe, MarkError, Marks, Table, Value }
import ./helpers { eased, extending, key }
import ./types { Bearing, Lens, Mismeasured, sloppy_curve }

const step = Marks { interpolation: :step }
const linear = Marks { interpolation: :linear }
const cubic = Marks { interpolation: :cubic }

test "marks can be read back from the keys, and make the same table again" {
  var curve = Table.of([key(10.0, 1.0, step), key(0.0, 0.0)])
  curve.add(5.0, 2.0, eased)
  curve.add(20.0, 3.0)
  expect curve.keys.map(k => k.marks) == [Marks {}, eased, step, Marks {}]
  expect Table.of(curve.keys).keys == curve.keys
}

test "set_marks replaces both marks, and keeps the key's position and value bit for bit" {
  var curve = Table.of([key(-0.0, -0.0, step)])
  curve.set_marks(0.0, eased)
  expect curve.keys.map(k => (k.position.bits(), k.value.bits(), k.marks))
    == [((-0.0).bits(), (-0.0).bits(), eased)]
}

test "only a key can be marked, and a refusal says so" {
  var curve = Table.of([key(0.0, 1.0, step), key(2.0, 1.0)][..each(0, 2)])
  before = curve.keys
  nowhere = each(-1.0, 1.0, 3.0, F64.nan(), F64.infinity(), -F64.infinity())
  expect curve.set_marks(nowhere, eased) fails :no_key
  expect curve.keys == before
  expect "{MarkError.no_key}" == "there's no key at that position"
}

// This is how a program from before there were marks could handle a refusal.
fn refusal_of(position: F64) -> Str {
  var curve = Table.of([Keyframe { position: 0.0, value: 0.0 }])
  curve.add(position, 0.0) catch e {
    return match e {
      KeyError.invalid_position | :invalid_value => "invalid"
      :duplicate_position => "duplicate"
    }
  }

  "none"
}

expect refusal_of(0.0) == "duplicate"

// Each pair is a position, and what a read there should give.
fn expect_reads(curve: Table<F64, F64>, interpolation: Interpolation, reads: [(F64, F64)]) {
  for (position, value) in reads {
    expect curve.at(position, interpolation).is_near(value, 1e-12)
  }
}

test "a step is a cut, and the cubics beside it don't see across it" {
  curve = Table.of([
    key(0.0, 0.0),
    key(10.0, 10.0),
    key(20.0, 40.0, step),
    key(30.0, 100.0),
    key(40.0, 110.0),
    key(50.0, 140.0),
  ])

  expect_reads(curve, :cubic, [(15.0, 23.125), (25.0, 40.0), (29.9, 40.0)])
  expect_reads(curve, :cubic, [(30.0, 100.0), (35.0, 104.375)])

  var changed_after = copy curve, changed_before = copy curve
  changed_after.set(30.0, -500.0)
  changed_before.set(20.0, 0.0)
  expect changed_after.at(15.0, :cubic).bits() == curve.at(15.0, :cubic).bits()
  expect changed_before.at(35.0, :cubic).bits() == curve.at(35.0, :cubic).bits()
  expect changed_before.at(25.0, :cubic) == 0.0
}

test "a cubic takes the slope of a straight run beside it, unless that would overshoot" {
  var curve = Table.of([key(0.0, 0.0), key(10.0, 10.0, linear), key(20.0, 30.0), key(30.0, 32.0)])
  expect_reads(curve, :cubic, [(5.0, 3.75), (15.0, 20.0), (25.0, 31.5)])
  curve.set(30.0, 20.0)
  expect_reads(curve, :cubic, [(25.0, 26.25)])
}

test "a cubic segment is cubic in a linear read, but not in a step read" {
  curve = Table.of([key(0.0, 0.0), key(10.0, 10.0, cubic), key(20.0, 40.0), key(30.0, 60.0)])
  expect_reads(curve, :linear, [(5.0, 5.0), (15.0, 23.75), (25.0, 50.0)])
  expect curve.at(15.0, :step) == 10.0
}

test "an end goes by its own segment, and the last key's choice waits for a key to follow it" {
  var curve = extending([key(0.0, 0.0, step), key(10.0, 10.0), key(20.0, 30.0, step)])
  expect_reads(curve, :cubic, [(-5.0, 0.0), (5.0, 0.0), (15.0, 20.0), (25.0, 40.0)])
  curve.add(30.0, 0.0)
  expect_reads(curve, :cubic, [(15.0, 20.0), (25.0, 30.0), (35.0, 0.0), (F64.infinity(), 0.0)])
}

test "the curve comes to rest at eased ends, which then hold if they extend" {
  keys = [key(0.0, 0.0, eased), key(24.0, 8.0), key(48.0, 10.0, eased)]
  curve = extending(keys)
  expect_reads(curve, :cubic, [(6.0, 1.1), (12.0, 3.6), (24.0, 8.0), (36.0, 9.4)])
  expect_reads(curve, :linear, [(12.0, 3.0), (36.0, 9.25)])

  interpolation = each(Interpolation.all)
  expect_reads(curve, interpolation, [(-10.0, 0.0), (60.0, 10.0), (F64.infinity(), 10.0)])
  expect Table.of(keys).at(-10.0, interpolation) fails :before_start
  expect Table.of(keys).at(60.0, interpolation) fails :after_end
}

test "easing the key next to an end changes nothing beyond it" {
  curve = extending([key(0.0, 0.0), key(24.0, 8.0, eased), key(48.0, 10.0)])
  expect_reads(curve, :cubic, [(-12.0, -4.0), (12.0, 5.0), (36.0, 8.75), (60.0, 11.0)])
  expect_reads(curve, :linear, [(-12.0, -4.0), (60.0, 11.0)])
}

test "easing a straight run at one key doesn't change the slope at its other" {
  both = Marks { interpolation: :linear, eased: true }
  curve = Table.of([key(0.0, 0.0), key(10.0, 10.0, both), key(20.0, 30.0), key(30.0, 32.0)])
  expect_reads(curve, :cubic, [(5.0, 6.25), (15.0, 17.5), (25.0, 31.5)])
}

fn eased_cut() -> List<Keyframe<F64, F64>> {
  [key(0.0, 0.0), key(10.0, 10.0, Marks { interpolation: :step, eased: true }), key(20.0, 30.0)]
}

test "a key can be eased and a step, in whatever order it's added or listed" {
  order = each([0, 1, 2], [0, 2, 1], [1, 0, 2], [1, 2, 0], [2, 0, 1], [2, 1, 0])
  keys = order.map(i => eased_cut()[i])
  var added = Table<F64, F64>.new()
  for k in keys { added.add(k.position, k.value, k.marks) }
  expect_reads(each(added, Table.of(keys)), :linear, [(5.0, 6.25), (15.0, 10.0)])
}

test "marks outlast a refused edit, and go when they're cleared or their key is removed" {
  var curve = Table.of(eased_cut())
  expect curve.set_marks(each(15.0, F64.nan()), linear) fails :no_key
  expect curve.add(10.0, 99.0, linear) fails :duplicate_position
  expect curve.keys == eased_cut()

  var cleared = copy curve
  cleared.set_marks(10.0, Marks {})
  expect curve.remove(10.0) == 10.0
  curve.set(10.0, 10.0)
  expect_reads(each(cleared, curve), :linear, [(5.0, 5.0), (15.0, 20.0)])
}

// Its blend holds still until the fraction reaches 1.
data Switch { is_on: Bool }

Switch is Value {
  fn blend(self, to: Switch, fraction: F64) -> Switch {
    if fraction < 1.0 { self } else { to }
  }
}

test "a blend that holds still until 1 jumps just before an eased key" {
  (off, on) = (Switch { is_on: false }, Switch { is_on: true })
  var curve = extending([key(0.0, off), key(3600.0, on, eased)])
  places = [3599.999, 3599.999999]
  expect places.map(place => curve.at(place, :linear).is_on) == [false, true]
  curve.set_marks(3600.0, Marks {})
  expect places.map(place => curve.at(place, :linear).is_on) == [false, false]
}

fn bearings_marked(first: Marks, second: Marks = Marks {}) -> Table<F64, Bearing> {
  extending([
    key(0.0, Bearing { degrees: 350.0 }, first),
    key(20.0, Bearing { degrees: 70.0 }, second),
  ])
}

test "only a cubic segment needs components, between its keys or beyond them" {
  (place, along_line, held) = each((10.0, 30.0, 350.0), (-5.0, 330.0, 350.0), (25.0, 90.0, 70.0))
  expect bearings_marked(Marks {}).at(place, :cubic) fails :no_components
  expect bearings_marked(linear).at(place, :cubic).degrees == along_line
  expect bearings_marked(step).at(place, :cubic).degrees == held
  expect bearings_marked(cubic).at(place, :linear) fails :no_components
  expect bearings_marked(cubic).at(place, :step).degrees == held
}

test "an end is extended as its segment is interpolated, whatever the read asks for" {
  var curve = sloppy_curve(0.25)
  curve.set_marks(0.0, linear)
  expect curve.at(-2.0, :cubic).number == -0.75
  curve.set_marks(0.0, cubic)
  expect curve.at(-2.0, :linear).number == -1.0
}

test "a cubic doesn't measure across a cut or an eased key" {
  var curve = Table<Mismeasured, F64>.new()
  broken = Mismeasured { place: 0, distance: F64.nan().bits() }
  curve.add(broken, 1.0)
  for place in [2, 4] {
    curve.add(Mismeasured { place, distance: (1.0).bits() }, 2.0)
  }

  inside = Mismeasured { place: 3, distance: 0 }
  expect curve.at(inside, :cubic) fails :invalid_distance
  (position, marks) = each((broken, step), (curve.keys[1].position, eased))
  curve.set_marks(position, marks)
  expect curve.at(inside, :cubic) == 2.0
}

test "an angle eases by its blend, and holds at an eased end without needing components" {
  both = bearings_marked(eased, eased)
  expect both.at(5.0, :linear).degrees == 2.5 and both.at(10.0, :linear).degrees == 30.0
  expect bearings_marked(eased).at(10.0, :linear).degrees == 20.0
  expect bearings_marked(Marks {}, eased).at(10.0, :linear).degrees == 40.0
  expect both.at(-5.0, :cubic).degrees == 350.0 and both.at(25.0, :cubic).degrees == 70.0
}

test "an eased cubic's components go by their slopes, and the rest by the eased fraction" {
  var curve = Table<F64, Lens>.new()
  curve.add(0.0, Lens { zoom: 0.0, pan: 0.0 }, eased)
  curve.add(24.0, Lens { zoom: 8.0, pan: 80.0 })
  curve.add(48.0, Lens { zoom: 10.0, pan: 90.0 })
  (place, zoom, pan) = each((12.0, 3.6, 30.0), (36.0, 9.15, 85.0))
  expect curve.at(place, :cubic).zoom.is_near(zoom, 1e-12)
  expect curve.at(place, :cubic).pan.is_near(pan, 1e-12)
}
