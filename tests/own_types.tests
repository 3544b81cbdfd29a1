// Tables of a user's own types. These tests see only what a user would.
import keyframes { Interpolation, Keyframe, Marks, Position, Table, Value }
import vectors { vec2, vec3, vec4 }
import ./helpers { eased, key, spaced }
import ./types { Bearing }
import /demo/readme_types { Hertz }

test "positions are measured in their own way" {
  var gain = Table<Hertz, F64>.new()
  gain.add(100.0, 0.0)
  gain.add(1600.0, -12.0)
  expect gain.at(400.0, :linear).is_near(-6.0, 1e-12)
  expect gain.add(each(Hertz(0.0), Hertz(-1.0)), 0.0) fails :invalid_position
}

// The distance that a lens is focused at, which is measured by its reciprocal.
type Focus = distinct F64

Focus is Position {
  fn distance_to(self, later: Focus) -> F64 { 1.0 / F64(self) - 1.0 / F64(later) }
}

test "a position's own measure decides whether a key can be at infinity" {
  far = F64.infinity()
  var ring = Table<Focus, F64>.new()
  ring.add(1.0, 0.0)
  ring.add(Focus(far), 10.0)
  expect ring.at(2.0, :linear) == 5.0 and ring.at(Focus(far), :linear) == 10.0
  expect ring.add(0.0, 0.0) fails :invalid_position

  var plain = Table<F64, F64>.new()
  expect plain.add(far, 10.0) fails :invalid_position
}

test "a segment that ends at infinity is read by the position's own measure" {
  var ring = Table<Focus, F64>.new(before: :extend, after: :extend)
  ring.add(1.0, 0.0)
  ring.add(2.0, 4.0)
  ring.add(Focus(F64.infinity()), 10.0)
  expect ring.at(4.0, :linear).is_near(7.0, 1e-12)
  expect ring.at(4.0, :cubic).is_near(6.85, 1e-12)
}

// These are in order of their shot first, even if their seconds are NaN.
data Timecode { shot: i16, seconds: F64 }
Timecode is Ordered

Timecode is Position {
  fn distance_to(self, later: Timecode) -> F64 {
    (F64(later.shot) - F64(@shot)) * 60.0 + (later.seconds - @seconds)
  }
}

test "a position with a NaN in it is refused, even where its other parts give it a place" {
  var curve = Table<Timecode, F64>.new(before: :hold, after: :hold)
  curve.add(Timecode { shot: 1, seconds: 0.0 }, 0.0)
  curve.add(Timecode { shot: 3, seconds: 0.0 }, 8.0)
  expect curve.at(Timecode { shot: 1, seconds: 30.0 }, :linear) == 2.0

  broken = Timecode { shot: each(0, 1, 2, 4), seconds: F64.nan() }
  expect curve.at(broken, each(Interpolation.all)) fails :invalid_position
  expect curve.set(broken, 1.0) fails :invalid_position
  expect curve.set_marks(broken, Marks { eased: true }) fails :no_key
  expect curve.remove(broken) is none
}

// It reports whatever distance it holds, which is kept as bits so that a NaN can be compared.
data Mismeasured { place: Int, distance: u64 }
Mismeasured is Ordered

Mismeasured is Position {
  fn distance_to(self, later: Mismeasured) -> F64 {
    if self == later { 0.0 } else { F64.from_bits(@distance) }
  }
}

test "a broken measure fails the reads that need it" {
  distance = each(0.0, -1.0, F64.nan(), F64.infinity()).bits()
  var curve = Table<Mismeasured, F64>.new()
  curve.add(Mismeasured { place: 0, distance }, 1.0)
  curve.add(Mismeasured { place: 2, distance }, 2.0)
  expect curve.at(Mismeasured { place: 1, distance }, :linear) fails :invalid_distance
  expect curve.at(Mismeasured { place: 1, distance }, :step) == 1.0
}

test "values are blended in their own way" {
  curve = spaced([Bearing { degrees: 350.0 }, Bearing { degrees: 30.0 }], 1.0)
  expect curve.at(0.5, :linear).degrees == 10.0
}

// Its blend is off by however much the earlier key says.
data Sloppy { number: F64, error: F64 = 0.0 }

Sloppy is Value {
  component_count = 1

  fn blend(self, to: Sloppy, fraction: F64) -> Sloppy {
    Sloppy { number: keyframes.lerp(@number, to.number, fraction) + @error }
  }

  fn component(self, _index: Int) -> F64 { @number }
  fn set_component(edit self, _index: Int, number: F64) { @number = number }
}

fn sloppy_curve(error: F64) -> Table<F64, Sloppy> {
  spaced([Sloppy { number: 1.0, error }, Sloppy { number: 2.0 }], 1.0)
}

test "a blend can't take a component out of range, or spoil a key" {
  expect sloppy_curve(0.25).at(0.5, :linear).number == 1.75
  expect sloppy_curve(9.0).at(0.5, :linear).number == 2.0
  expect sloppy_curve(-9.0).at(0.5, :linear).number == 1.0
  expect sloppy_curve(0.25).at(0.0, :linear) == Sloppy { number: 1.0, error: 0.25 }
  expect sloppy_curve(each(F64.nan(), F64.infinity())).at(0.5, :linear) fails :overflow
}

// It has no components for the table to correct, so a read shows the fraction that its blend got.
data Probe { fraction: F64 = 0.0 }

Probe is Value {
  fn blend(self, _to: Probe, fraction: F64) -> Probe { Probe { fraction } }
}

// A place whose distances from earlier places are given, however little sense they make.
data Surveyed { place: Int, distance: u64, half: u64 }
Surveyed is Ordered

Surveyed is Position {
  fn distance_to(self, later: Surveyed) -> F64 {
    if @place == later.place { 0.0 } else { F64.from_bits(later.distance) }
  }

  fn half_distance_to(self, later: Surveyed) -> F64 { F64.from_bits(later.half) }
}

fn surveyed(place: Int, distances: (F64, F64)) -> Surveyed {
  Surveyed { place, distance: distances.0.bits(), half: distances.1.bits() }
}

// Each pair is a distance from the first key, and what the measure says is half of it.
fn fraction_given(covered: (F64, F64), width: (F64, F64)) -> F64 {
  var curve = Table<Surveyed, Probe>.new()
  curve.add(surveyed(0, (0.0, 0.0)), Probe {})
  curve.add(surveyed(2, width), Probe {})
  curve.at(surveyed(1, covered), :linear).fraction
}

test "a blend's fraction stops at 1, even if the measure puts a position past the next key" {
  expect fraction_given((1.0, 0.5), (4.0, 2.0)) == 0.25
  expect fraction_given((each((4.0).nextafter(5.0), 1e300), 0.0), (4.0, 2.0)) == 1.0
  expect fraction_given((1e300, 0.0), (1e-300, 0.0)) == 1.0
  expect fraction_given((F64.infinity(), 1e308), (4.0, 2.0)) == 1.0
}

test "a measure that can't tell a position from the key before it gives a fraction of 0" {
  expect fraction_given((0.0, 0.0), (4.0, 2.0)) == 0.0
}

test "keys that are 0 apart only fail the reads between them" {
  var gain = Table<Hertz, F64>.new()
  for (pitch, value) in [(1.0, 0.0), (1e300, 1.0), (1.000000000000001e300, 2.0)] {
    gain.add(Hertz(pitch), value)
  }

  interpolation = each(Interpolation.linear, Interpolation.cubic)
  expect gain.at(Hertz((1e300).nextafter(2e300)), interpolation) fails :invalid_distance
  expect 0.0 < gain.at(1e150, interpolation) < 1.0
}

test "half of a distance is checked as a whole one is" {
  far = F64.infinity()
  bad = each(-1.0, far, F64.nan())
  expect fraction_given((far, 1.0), (far, 4.0)) == 0.25
  expect fraction_given((far, bad), (far, 4.0)) fails :invalid_distance
  expect fraction_given((far, 1.0), (far, bad)) fails :invalid_distance
  expect fraction_given((far, each(0.0, 1.0)), (far, 0.0)) fails :invalid_distance
}

test "blend_components takes the rest from its first value, and never gives an infinity" {
  from = Sloppy { number: 1.0, error: 7.0 }
  to = Sloppy { number: 5.0, error: 9.0 }
  expect keyframes.blend_components(from, to, 0.75) == Sloppy { number: 4.0, error: 7.0 }
  expect keyframes.blend_components(from, to, -1e308) fails keyframes.Overflow {}
  expect keyframes.blend_components(F32(0.0), F32.max_value(), -2.0) fails keyframes.Overflow {}
}

test "a cubic needs components, and takes them from the keys and not from the blend" {
  bearings = spaced([Bearing { degrees: 350.0 }, Bearing { degrees: 30.0 }], 1.0)
  expect bearings.at(0.5, :cubic) fails :no_components
  expect bearings.at(1.0, :cubic).degrees == 30.0
  expect sloppy_curve(0.25).at(0.5, :cubic) == Sloppy { number: 1.5 }
}

// Its blend always fails.
data Unblendable { number: F64 }

Unblendable is Value {
  component_count = 1

  fn blend(self, _to: Unblendable, _fraction: F64) -> Unblendable { fail keyframes.Overflow {} }
  fn component(self, _index: Int) -> F64 { @number }
  fn set_component(edit self, _index: Int, number: F64) { @number = number }
}

test "a cubic fails if the blend does, but a step or a key needs no blend" {
  curve = spaced([Unblendable { number: 1.0 }, Unblendable { number: 3.0 }], 10.0)
  expect curve.at(5.0, :cubic) fails :overflow
  expect curve.at(5.0, :step).number == 1.0
  expect curve.at(10.0, :cubic).number == 3.0
}

test "a linear curve is extended by the blend, and a cubic's components by a straight line" {
  bearings = spaced([Bearing { degrees: 310.0 }, Bearing { degrees: 350.0 }], 1.0)
  expect bearings.at(2.0, :linear).degrees == 30.0
  expect bearings.at(2.0, :cubic) fails :no_components

  sloppy = sloppy_curve(0.25)
  expect sloppy.at(-2.0, :linear).number == -0.75
  expect sloppy.at(-2.0, :cubic).number == -1.0
}

// Half a turn is as short one way as the other, and the blend takes it backward from either key.
test "a half turn carries on the same way past the last key" {
  bearings = spaced([Bearing { degrees: 0.0 }, Bearing { degrees: 180.0 }], 1.0)
  expect [0.5, 0.75, 1.0, 1.25, 1.5].map(place => bearings.at(place, :linear).degrees)
    == [270.0, 225.0, 180.0, 135.0, 90.0]
}

// A dial that only turns forward, so its way back to a key isn't the way that it came.
data Dial { degrees: F64, label: Text = "" }

Dial is Value {
  fn blend(self, to: Dial, fraction: F64) -> Dial {
    turn = (to.degrees - @degrees).floor_mod(360.0)
    Dial { ..self, degrees: (@degrees + turn * fraction).floor_mod(360.0) }
  }
}

test "a dial keeps its speed past the last key" {
  dials =
    Table.of([key(0.0, Dial { degrees: 0.0 }), key(1.0, Dial { degrees: 40.0 })], after: :extend)
  expect dials.at(1.25, :linear).degrees == 50.0
}

test "both ends carry on along the blend's own path, and keep the rest of the end key" (
  start: u16,
  turn: u16,
  quarters: i8,
) {
  first = Dial { degrees: F64(start % 360), label: "first" }
  last = Dial { degrees: F64((start % 360 + turn % 360) % 360), label: "last" }
  place = F64(quarters) / 4.0
  expected = Dial {
    degrees: (first.degrees + F64(turn % 360) * place).floor_mod(360.0),
    label: if place < 1.0 { "first" } else { "last" },
  }

  dials = spaced([first, last], 1.0)
  pairs = spaced([[first, last], [last, last]], 1.0)
  expect dials.at(place, :linear) == expected
  expect pairs.at(place, :linear) == [expected, last]
}

// It counts the blends that went into it.
data Counted { number: F64, blends: Int = 0 }

Counted is Value {
  component_count = 1

  fn blend(self, to: Counted, fraction: F64) -> Counted {
    Counted {
      number: keyframes.lerp(@number, to.number, fraction),
      blends: @blends + to.blends + 1,
    }
  }

  fn component(self, _index: Int) -> F64 { @number }
  fn set_component(edit self, _index: Int, number: F64) { @number = number }
}

test "a read before the first key takes one blend, as a read between keys does" {
  var curve = Table<F64, Counted>.new(before: :extend)
  curve.add(0.0, Counted { number: 0.0 })
  curve.add(10.0, Counted { number: 5.0 })
  interpolation = each(Interpolation.linear, Interpolation.cubic)
  expect curve.at(-10.0, interpolation) == Counted { number: -5.0, blends: 1 }
  expect curve.at(5.0, interpolation) == Counted { number: 2.5, blends: 1 }
}

// Each key says how to get to the next one.
type Easing = jump | speed_up
data Eased { number: F64, easing: Easing }

Eased is Value {
  fn blend(self, to: Eased, fraction: F64) -> Eased {
    progress = match @easing {
      :jump => if fraction < 1.0 { 0.0 } else { 1.0 }
      :speed_up => fraction * fraction
    }

    Eased { ..self, number: keyframes.lerp(@number, to.number, progress) }
  }
}

test "past the last key, it's still the last segment's easing that counts" {
  easing = each(Easing.all)
  (earlier, number) = each((Easing.jump, 4.0), (Easing.speed_up, 9.0))
  curve = spaced([Eased { number: 0.0, easing: earlier }, Eased { number: 4.0, easing }], 1.0)
  expect curve.at(1.5, :linear) == Eased { number, easing }
}

// A number with a second part, which can stand in for a float in a vector. Its blend starts slowly,
// to tell it from a straight line.
data Complex { re: F64, im: F64 }
Complex is vector (re as real)

fn Complex.times(self, other: Complex) -> Complex {
  Complex { re: @re * other.re - @im * other.im, im: @re * other.im + @im * other.re }
}

fn Complex.over(self, other: Complex) -> Complex {
  @times(other.conj()) / other.times(other.conj()).re
}

fn Complex.conj(self) -> Complex { Complex { re: @re, im: -@im } }
fn Complex.sqrt(self) -> Complex { panic("a table takes no roots") }

Complex is Value {
  component_count = 2

  fn blend(self, to: Complex, fraction: F64) -> Complex {
    keyframes.blend_components(self, to, fraction * fraction)
  }

  fn component(self, index: Int) -> F64 { [@re, @im][index] }

  fn set_component(edit self, index: Int, number: F64) {
    if index == 0 { @re = number } else { @im = number }
  }
}

fn complex(re: F64, im: F64) -> Complex { Complex { re, im } }

test "a vector moves every component of its parts" {
  zero = complex(0.0, 0.0)
  curve = spaced([vec2(zero, zero), vec2(complex(2.0, 4.0), complex(6.0, 8.0))], 1.0)
  expect curve.at(0.5, :cubic) == vec2(complex(1.0, 2.0), complex(3.0, 4.0))
  expect curve.at(0.5, :linear) == vec2(complex(0.5, 1.0), complex(1.5, 2.0))
}

test "every component of a vector's parts has to be finite" {
  zero = complex(0.0, 0.0)
  broken = vec2(zero, complex(0.0, F64.nan()))
  expect Table.of([key(0.0, vec2(zero, zero)), key(1.0, broken)]) fails :invalid_value
}

test "a part of any vector or array follows its own curve, whatever its blend and components" (
  rows: List<[(i8, i8); 4]>,
  interpolation: Interpolation,
) {
  if rows.is_empty() { return }
  parts = rows.map(row => row.map(((re, im)) => complex(F64(re), F64(im))))
  alone = List.filled_by(4, i => spaced(parts.map(p => p[i]), 4))
  twos = spaced(parts.map(p => vec2(p[0], p[1])), 4)
  threes = spaced(parts.map(p => vec3(p[0], p[1], p[2])), 4)
  fours = spaced(parts.map(p => vec4(p[0], p[1], p[2], p[3])), 4)
  pairs = spaced(parts.map(p => [p[0], p[1]]), 4)
  for frame in -2..4 * rows.size {
    p = alone.map(curve => curve.at(frame, interpolation))
    expect pairs.at(frame, interpolation) == [p[0], p[1]]
    expect twos.at(frame, interpolation) == vec2(p[0], p[1])
    expect threes.at(frame, interpolation) == vec3(p[0], p[1], p[2])
    expect fours.at(frame, interpolation) == vec4(p[0], p[1], p[2], p[3])
  }
}

fn bearings_marked(first: Marks, second: Marks = Marks {}) -> Table<F64, Bearing> {
  var curve = Table<F64, Bearing>.new(before: :extend, after: :extend)
  curve.add(0.0, Bearing { degrees: 350.0 }, first)
  curve.add(20.0, Bearing { degrees: 70.0 }, second)
  curve
}

test "only a cubic segment needs components, between its keys or beyond them" {
  (place, along_line, held) = each((10.0, 30.0, 350.0), (-5.0, 330.0, 350.0), (25.0, 90.0, 70.0))
  expect bearings_marked(Marks {}).at(place, :cubic) fails :no_components
  expect bearings_marked(Marks { interpolation: :linear }).at(place, :cubic).degrees == along_line
  expect bearings_marked(Marks { interpolation: :step }).at(place, :cubic).degrees == held
  expect bearings_marked(Marks { interpolation: :cubic }).at(place, :linear) fails :no_components
  expect bearings_marked(Marks { interpolation: :cubic }).at(place, :step).degrees == held
}

test "an end is extended as its segment is interpolated, whatever the read asks for" {
  var curve = sloppy_curve(0.25)
  curve.set_marks(0.0, Marks { interpolation: :linear })
  expect curve.at(-2.0, :cubic).number == -0.75
  curve.set_marks(0.0, Marks { interpolation: :cubic })
  expect curve.at(-2.0, :linear).number == -1.0
}

test "a cubic doesn't measure across a cut or an eased key" {
  var curve = Table<Mismeasured, F64>.new()
  broken = Mismeasured { place: 0, distance: F64.nan().bits() }
  curve.add(broken, 1.0)
  for place in [2, 4] {
    curve.add(Mismeasured { place, distance: (1.0).bits() }, 2.0)
  }

  inside = Mismeasured { place: 3, distance: 0 }
  expect curve.at(inside, :cubic) fails :invalid_distance
  (position, marks) =
    each((broken, Marks { interpolation: :step }), (curve.keys[1].position, eased))
  curve.set_marks(position, marks)
  expect curve.at(inside, :cubic) == 2.0
}

test "an angle eases by its blend, and holds at an eased end without needing components" {
  both = bearings_marked(eased, eased)
  expect both.at(5.0, :linear).degrees == 2.5 and both.at(10.0, :linear).degrees == 30.0
  expect bearings_marked(eased).at(10.0, :linear).degrees == 20.0
  expect bearings_marked(Marks {}, eased).at(10.0, :linear).degrees == 40.0
  expect both.at(-5.0, :cubic).degrees == 350.0 and both.at(25.0, :cubic).degrees == 70.0
}

// The zoom is its only component, so only its blend moves the pan.
data Lens { zoom: F64, pan: F64 }

Lens is Value {
  component_count = 1

  fn blend(self, to: Lens, fraction: F64) -> Lens {
    Lens {
      zoom: keyframes.lerp(@zoom, to.zoom, fraction),
      pan: keyframes.lerp(@pan, to.pan, fraction),
    }
  }

  fn component(self, _index: Int) -> F64 { @zoom }
  fn set_component(edit self, _index: Int, number: F64) { @zoom = number }
}

test "an eased cubic's components go by their slopes, and the rest by the eased fraction" {
  var curve = Table<F64, Lens>.new()
  curve.add(0.0, Lens { zoom: 0.0, pan: 0.0 }, eased)
  curve.add(24.0, Lens { zoom: 8.0, pan: 80.0 })
  curve.add(48.0, Lens { zoom: 10.0, pan: 90.0 })
  (place, zoom, pan) = each((12.0, 3.6, 30.0), (36.0, 9.15, 85.0))
  expect curve.at(place, :cubic).zoom.is_near(zoom, 1e-12)
  expect curve.at(place, :cubic).pan.is_near(pan, 1e-12)
}

test "limits stop a component, and leave the rest of the value to the blend" {
  var curve = Table<F64, Lens>.new(before: :extend, after: :extend)
  curve.add(0.0, Lens { zoom: 4.0, pan: 0.0 })
  curve.add(10.0, Lens { zoom: 2.0, pan: 10.0 })

  // The pan isn't a component, so the floor's can be above the ceiling's.
  curve.set_limits(Lens { zoom: 1.0, pan: 500.0 }, each<Lens?>(none, Lens { zoom: 9.0, pan: 0.0 }))
  interpolation = each(Interpolation.linear, Interpolation.cubic)
  expect curve.at(20.0, interpolation) == Lens { zoom: 1.0, pan: 20.0 }
}

test "limits do nothing for a type with no components" {
  var curve = bearings_marked(Marks {})
  curve.set_limits(Bearing { degrees: 200.0 }, Bearing { degrees: 100.0 })
  expect [-5.0, 10.0, 25.0].map(place => curve.at(place, :linear).degrees) == [330.0, 30.0, 90.0]
  expect curve.at(25.0, :cubic) fails :no_components
}
