// Tables of a user's own types. These tests see only what a user would.
import keyframes { Interpolation, Marks, Position, Table, Value }
import vectors { vec2, vec3, vec4 }
import ./helpers { key, spaced }
import ./types { Bearing, Mismeasured, Sloppy, sloppy_curve }
import /demo/readme_types { Hertz }

test "positions are measured in their own way" {
  var gain = Table<Hertz, F64>.new()
  gain.add(100.0, 0.0)
  gain.add(1600.0, -12.0)
  expect gain.at(400.0, :linear).is_near(-6.0, 1e-12)
  expect gain.add(each(Hertz(0.0), Hertz(-1.0)), 0.0) fails :invalid_position
}

// The distance that a lens is focused at, which is measured by its reciprocal.
type Focus = distinct F64

Focus is Position {
  fn distance_to(self, later: Focus) -> F64 { 1.0 / F64(self) - 1.0 / F64(later) }
}

test "a position's own measure decides whether a key can be at infinity" {
  far = F64.infinity()
  var ring = Table<Focus, F64>.new()
  ring.add(1.0, 0.0)
  ring.add(Focus(far), 10.0)
  expect ring.at(2.0, :linear) == 5.0 and ring.at(Focus(far), :linear) == 10.0
  expect ring.add(0.0, 0.0) fails :invalid_position

  var plain = Table<F64, F64>.new()
  expect plain.add(far, 10.0) fails :invalid_position
}

test "a segment that ends at infinity is read by the position's own measure" {
  var ring = Table<Focus, F64>.new(before: :extend, after: :extend)
  ring.add(1.0, 0.0)
  ring.add(2.0, 4.0)
  ring.add(Focus(F64.infinity()), 10.0)
  expect ring.at(4.0, :linear).is_near(7.0, 1e-12)
  expect ring.at(4.0, :cubic).is_near(6.85, 1e-12)
}

// These are in order of their shot first, even if their seconds are NaN.
data Timecode { shot: i16, seconds: F64 }
Timecode is Ordered

Timecode is Position {
  fn distance_to(self, later: Timecode) -> F64 {
    (F64(later.shot) - F64(@shot)) * 60.0 + (later.seconds - @seconds)
  }
}

test "a position with a NaN in it is refused, even where its other parts give it a place" {
  var curve = Table<Timecode, F64>.new(before: :hold, after: :hold)
  curve.add(Timecode { shot: 1, seconds: 0.0 }, 0.0)
  curve.add(Timecode { shot: 3, seconds: 0.0 }, 8.0)
  expect curve.at(Timecode { shot: 1, seconds: 30.0 }, :linear) == 2.0

  broken = Timecode { shot: each(0, 1, 2, 4), seconds: F64.nan() }
  expect curve.at(broken, each(Interpolation.all)) fails :invalid_position
  expect curve.set(broken, 1.0) fails :invalid_position
  expect curve.set_marks(broken, Marks { eased: true }) fails :no_key
  expect curve.remove(broken) is none
}

test "a broken measure fails the reads that need it" {
  distance = each(0.0, -1.0, F64.nan(), F64.infinity()).bits()
  var curve = Table<Mismeasured, F64>.new()
  curve.add(Mismeasured { place: 0, distance }, 1.0)
  curve.add(Mismeasured { place: 2, distance }, 2.0)
  expect curve.at(Mismeasured { place: 1, distance }, :linear) fails :invalid_distance
  expect curve.at(Mismeasured { place: 1, distance }, :step) == 1.0
}

test "values are blended in their own way" {
  curve = spaced([Bearing { degrees: 350.0 }, Bearing { degrees: 30.0 }], 1.0)
  expect curve.at(0.5, :linear).degrees == 10.0
}

test "a blend can't take a component out of range, or spoil a key" {
  expect sloppy_curve(0.25).at(0.5, :linear).number == 1.75
  expect sloppy_curve(9.0).at(0.5, :linear).number == 2.0
  expect sloppy_curve(-9.0).at(0.5, :linear).number == 1.0
  expect sloppy_curve(0.25).at(0.0, :linear) == Sloppy { number: 1.0, error: 0.25 }
  expect sloppy_curve(each(F64.nan(), F64.infinity())).at(0.5, :linear) fails :overflow
}

// It has no components for the table to correct, so a read shows the fraction that its blend got.
data Probe { fraction: F64 = 0.0 }

Probe is Value {
  fn blend(self, _to: Probe, fraction: F64) -> Probe { Probe { fraction } }
}

// A place whose distances from earlier places are given, however little sense they make.
data Surveyed { place: Int, distance: u64, half: u64 }
Surveyed is Ordered

Surveyed is Position {
  fn distance_to(self, later: Surveyed) -> F64 {
    if @place == later.place { 0.0 } else { F64.from_bits(later.distance) }
  }

  fn half_distance_to(self, later: Surveyed) -> F64 { F64.from_bits(later.half) }
}

fn surveyed(place: Int, distances: (F64, F64)) -> Surveyed {
  Surveyed { place, distance: distances.0.bits(), half: distances.1.bits() }
}

// Each pair is a distance from the first key, and what the measure says is half of it.
fn fraction_given(covered: (F64, F64), width: (F64, F64)) -> F64 {
  var curve = Table<Surveyed, Probe>.new()
  curve.add(surveyed(0, (0.0, 0.0)), Probe {})
  curve.add(surveyed(2, width), Probe {})
  curve.at(surveyed(1, covered), :linear).fraction
}

test "a blend's fraction stops at 1, even if the measure puts a position past the next key" {
  expect fraction_given((1.0, 0.5), (4.0, 2.0)) == 0.25
  expect fraction_given((each((4.0).nextafter(5.0), 1e300), 0.0), (4.0, 2.0)) == 1.0
  expect fraction_given((1e300, 0.0), (1e-300, 0.0)) == 1.0
  expect fraction_given((F64.infinity(), 1e308), (4.0, 2.0)) == 1.0
}

test "a measure that can't tell a position from the key before it gives a fraction of 0" {
  expect fraction_given((0.0, 0.0), (4.0, 2.0)) == 0.0
}

test "keys that are 0 apart only fail the reads between them" {
  var gain = Table<Hertz, F64>.new()
  for (pitch, value) in [(1.0, 0.0), (1e300, 1.0), (1.000000000000001e300, 2.0)] {
    gain.add(Hertz(pitch), value)
  }

  interpolation = each(Interpolation.linear, Interpolation.cubic)
  expect gain.at(Hertz((1e300).nextafter(2e300)), interpolation) fails :invalid_distance
  expect 0.0 < gain.at(1e150, interpolation) < 1.0
}

test "half of a distance is checked as a whole one is" {
  far = F64.infinity()
  bad = each(-1.0, far, F64.nan())
  expect fraction_given((far, 1.0), (far, 4.0)) == 0.25
  expect fraction_given((far, bad), (far, 4.0)) fails :invalid_distance
  expect fraction_given((far, 1.0), (far, bad)) fails :invalid_distance
  expect fraction_given((far, each(0.0, 1.0)), (far, 0.0)) fails :invalid_distance
}

test "blend_components takes the rest from its first value, and never gives an infinity" {
  from = Sloppy { number: 1.0, error: 7.0 }
  to = Sloppy { number: 5.0, error: 9.0 }
  expect keyframes.blend_components(from, to, 0.75) == Sloppy { number: 4.0, error: 7.0 }
  expect keyframes.blend_components(from, to, -1e308) fails keyframes.Overflow {}
  expect keyframes.blend_components(F32(0.0), F32.max_value(), -2.0) fails keyframes.Overflow {}
}

test "a cubic needs components, and takes them from the keys and not from the blend" {
  bearings = spaced([Bearing { degrees: 350.0 }, Bearing { degrees: 30.0 }], 1.0)
  expect bearings.at(0.5, :cubic) fails :no_components
  expect bearings.at(1.0, :cubic).degrees == 30.0
  expect sloppy_curve(0.25).at(0.5, :cubic) == Sloppy { number: 1.5 }
}

// Its blend always fails.
data Unblendable { number: F64 }

Unblendable is Value {
  component_count = 1

  fn blend(self, _to: Unblendable, _fraction: F64) -> Unblendable { fail keyframes.Overflow {} }
  fn component(self, _index: Int) -> F64 { @number }
  fn set_component(edit self, _index: Int, number: F64) { @number = number }
}

test "a cubic fails if the blend does, but a step or a key needs no blend" {
  curve = spaced([Unblendable { number: 1.0 }, Unblendable { number: 3.0 }], 10.0)
  expect curve.at(5.0, :cubic) fails :overflow
  expect curve.at(5.0, :step).number == 1.0
  expect curve.at(10.0, :cubic).number == 3.0
}

// A number with a second part, which can stand in for a float in a vector. Its blend starts slowly,
// to tell it from a straight line.
data Complex { re: F64, im: F64 }
Complex is vector (re as real)

fn Complex.times(self, other: Complex) -> Complex {
  Complex { re: @re * other.re - @im * other.im, im: @re * other.im + @im * other.re }
}

fn Complex.over(self, other: Complex) -> Complex {
  @times(other.conj()) / other.times(other.conj()).re
}

fn Complex.conj(self) -> Complex { Complex { re: @re, im: -@im } }
fn Complex.sqrt(self) -> Complex { panic("a table takes no roots") }

Complex is Value {
  component_count = 2

  fn blend(self, to: Complex, fraction: F64) -> Complex {
    keyframes.blend_components(self, to, fraction * fraction)
  }

  fn component(self, index: Int) -> F64 { [@re, @im][index] }

  fn set_component(edit self, index: Int, number: F64) {
    if index == 0 { @re = number } else { @im = number }
  }
}

fn complex(re: F64, im: F64) -> Complex { Complex { re, im } }

test "a vector moves every component of its parts" {
  zero = complex(0.0, 0.0)
  curve = spaced([vec2(zero, zero), vec2(complex(2.0, 4.0), complex(6.0, 8.0))], 1.0)
  expect curve.at(0.5, :cubic) == vec2(complex(1.0, 2.0), complex(3.0, 4.0))
  expect curve.at(0.5, :linear) == vec2(complex(0.5, 1.0), complex(1.5, 2.0))
}

test "every component of a vector's parts has to be finite" {
  zero = complex(0.0, 0.0)
  broken = vec2(zero, complex(0.0, F64.nan()))
  expect Table.of([key(0.0, vec2(zero, zero)), key(1.0, broken)]) fails :invalid_value
}

test "a part of any vector or array follows its own curve, whatever its blend and components" (
  rows: List<[(i8, i8); 4]>,
  interpolation: Interpolation,
) {
  if rows.is_empty() { return }
  parts = rows.map(row => row.map(((re, im)) => complex(F64(re), F64(im))))
  alone = List.filled_by(4, i => spaced(parts.map(p => p[i]), 4))
  twos = spaced(parts.map(p => vec2(p[0], p[1])), 4)
  threes = spaced(parts.map(p => vec3(p[0], p[1], p[2])), 4)
  fours = spaced(parts.map(p => vec4(p[0], p[1], p[2], p[3])), 4)
  pairs = spaced(parts.map(p => [p[0], p[1]]), 4)
  for frame in -2..4 * rows.size {
    p = alone.map(curve => curve.at(frame, interpolation))
    expect pairs.at(frame, interpolation) == [p[0], p[1]]
    expect twos.at(frame, interpolation) == vec2(p[0], p[1])
    expect threes.at(frame, interpolation) == vec3(p[0], p[1], p[2])
    expect fours.at(frame, interpolation) == vec4(p[0], p[1], p[2], p[3])
  }
}
