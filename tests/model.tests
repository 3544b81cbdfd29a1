// Compares tables with a slow, plain model, which is written from the textbook formulas.
import keyframes { Interpolation, Keyframe, Marks, Table }
import random
import ./helpers { extending }

type Point = Keyframe<F64, F64>

fn secant(points: [Point], i: Int) -> F64 {
  (points[i + 1].value - points[i].value) / (points[i + 1].position - points[i].position)
}

// The interpolation of the segment that starts at `i`, if there is one.
fn model_kind(points: [Point], i: Int, asked: Interpolation) -> Interpolation? {
  if i < 0 or i >= points.size - 1 { return none }
  if asked != :step and points[i].marks.interpolation is some(own) { own } else { asked }
}

// The slope at point `i` of the cubic segment `own`, where `across` is the segment beyond the
// point.
fn model_slope(points: [Point], i: Int, own: Int, across: Int, asked: Interpolation) -> F64 {
  if points[i].marks.eased { return 0.0 }
  kind = model_kind(points, across, asked)
  if kind is none | :step { return secant(points, own) }
  if secant(points, i - 1) * secant(points, i) <= 0.0 { return 0.0 }
  if kind == :linear {
    limit = 3.0 * secant(points, own)
    return if secant(points, across).abs() > limit.abs() { limit } else { secant(points, across) }
  }

  left = points[i].position - points[i - 1].position
  right = points[i + 1].position - points[i].position
  w1 = 2.0 * right + left
  w2 = right + 2.0 * left
  (w1 + w2) / (w1 / secant(points, i - 1) + w2 / secant(points, i))
}

table model_fraction(t: F64, eases_earlier: Bool, eases_later: Bool) -> F64 {
  _ | false | false => t
  _ | true  | false => 2.0 * t * t - t * t * t
  _ | false | true  => t + t * t - t * t * t
  _ | true  | true  => 3.0 * t * t - 2.0 * t * t * t
}

// The points are in order, and there is at least one. Both ends extend.
fn model_at(points: [Point], x: F64, interpolation: Interpolation) -> F64 {
  i = points.count(point => point.position <= x) - 1
  if i < 0 or i == points.size - 1 {
    end = max(i, 0)
    segment = max(end - 1, 0)
    is_held = points[end].marks.eased or model_kind(points, segment, interpolation) is none | :step
    slope = if is_held { 0.0 } else { secant(points, segment) }
    return points[end].value + slope * (x - points[end].position)
  }

  if points[i].position == x { return points[i].value }

  width = points[i + 1].position - points[i].position
  t = (x - points[i].position) / width
  match model_kind(points, i, interpolation) else panic("x is in a segment") {
    :step => points[i].value
    :linear => {
      fraction = model_fraction(t, points[i].marks.eased, points[i + 1].marks.eased)
      (1.0 - fraction) * points[i].value + fraction * points[i + 1].value
    }
    :cubic => (2.0 * t * t * t - 3.0 * t * t + 1.0) * points[i].value
      + (t * t * t - 2.0 * t * t + t) * width * model_slope(points, i, i, i - 1, interpolation)
      + (3.0 * t * t - 2.0 * t * t * t) * points[i + 1].value
      + (t * t * t - t * t) * width * model_slope(points, i + 1, i, i + 1, interpolation)
  }
}

// Keys at distinct positions, in the order that they were generated.
fn points_of(pairs: [(i8, i8)]) -> List<Point> {
  Map.of_pairs(pairs).map((position, value) => Point { position: F64(position), value: F64(value) })
}

// Returns positions a quarter apart, which cover every i8 and a little more.
fn places_along(curve: Table<F64, F64>) -> List<F64> {
  if curve.keys.is_empty() { [] } else { List.filled_by(1041, i => F64(i) / 4.0 - 130.0) }
}

test "a table agrees with the model" (pairs: List<(i8, i8)>, interpolation: Interpolation) {
  curve = extending(points_of(pairs))
  points = points_of(pairs).sorted_by(point => point.position)
  for place in places_along(curve) {
    expect curve.at(place, interpolation).is_near(model_at(points, place, interpolation), 1e-10)
  }
}

test "a cubic through rising keys never falls" (steps: List<(u8, u8)>) {
  var curve = extending<F64, F64>([]), position = -128.0, value = 0.0
  for (gap, rise) in steps {
    position += F64(gap % 16) + 1.0
    value += F64(rise).powi(3)
    curve.add(position, value)
  }

  expect places_along(curve).map(place => curve.at(place, :cubic)).is_sorted()
}

test "a cubic has no corner at any key, even where it's extended" (pairs: List<(i8, i8)>) {
  curve = extending(points_of(pairs))
  for key in curve.keys {
    arriving = (key.value - curve.at(key.position - 1e-6, :cubic)) / 1e-6
    leaving = (curve.at(key.position + 1e-6, :cubic) - key.value) / 1e-6
    expect arriving.is_near(leaving, 0.01)
  }
}

test "the order of adding keys doesn't change a bit of the curve" (
  pairs: List<(i8, i8)>,
  seed: u64,
  interpolation: Interpolation,
) {
  var points = points_of(pairs), rng = random.new(seed)
  at_once = extending(points)
  rng.shuffle(edit points)
  var one_by_one = extending<F64, F64>([])
  for point in points { one_by_one.add(point.position, point.value) }

  for place in places_along(at_once) {
    expect one_by_one.at(place, interpolation).bits() == at_once.at(place, interpolation).bits()
  }
}

// These are close together, so that most places are between them, and often have equal values.
fn marked_points_of(rows: [(u8, i8, Marks)]) -> List<Point> {
  by_position = Map.of(rows, ((position, value, marks)) => (position % 16, (value, marks)))
  by_position.map((position, (value, marks)) => {
    Point { position: F64(position), value: F64(value), marks }
  })
}

const marked_places = List.filled_by(77, i => F64(i) / 4.0 - 2.0)

test "a table with marks agrees with the model, and is the same in any order" (
  rows: List<(u8, i8, Marks)>,
  seed: u64,
) {
  if rows.is_empty() { return }
  var shuffled = marked_points_of(rows), rng = random.new(seed), curve = extending<F64, F64>([])
  rng.shuffle(edit shuffled)
  for point in shuffled { curve.add(point.position, point.value, point.marks) }
  expect curve.keys == extending(marked_points_of(rows)).keys

  points = shuffled.sorted_by(point => point.position)
  for interpolation in Interpolation.all {
    for place in marked_places {
      expect curve.at(place, interpolation).is_near(model_at(points, place, interpolation), 1e-10)
    }
  }
}

test "no value on one side of a cut changes a bit of a read on the other" (
  rows: List<(u8, i8, Marks)>,
  changed: u8,
  value: i8,
  a: i8?,
  b: i8?,
) {
  if rows.is_empty() { return }
  free = extending(marked_points_of(rows))
  for curve in [free, with_limits(free, a, b)] { expect_cuts_hide(curve, changed, value) }
}

fn expect_cuts_hide(curve: Table<F64, F64>, changed: u8, value: i8) {
  moved = curve.keys[Int(changed) % curve.keys.size].position
  var other = copy curve
  other.set(moved, F64(value))
  for i in 1..curve.keys.size {
    if curve.keys[i - 1].marks.interpolation != :step { continue }
    jump = curve.keys[i].position
    for place in marked_places.filter(x => (x < jump) != (moved < jump)) {
      for interpolation in Interpolation.all {
        expect other.at(place, interpolation).bits() == curve.at(place, interpolation).bits()
      }
    }
  }
}

test "the curve is at rest on both sides of an eased key, unless it jumps there" (
  rows: List<(u8, i8, Marks)>,
) {
  curve = extending(marked_points_of(rows))
  for i, key in curve.keys {
    if not key.marks.eased { continue }
    jumps = i > 0 and curve.keys[i - 1].marks.interpolation == :step
    for interpolation in [Interpolation.linear, :cubic] {
      expect curve.at(key.position + 1e-6, interpolation).is_near(key.value, 1e-8)
      expect jumps or curve.at(key.position - 1e-6, interpolation).is_near(key.value, 1e-8)
    }
  }
}

// What limits make of `plain`, which is a read at x without them.
fn model_limited(
  points: [Point],
  x: F64,
  interpolation: Interpolation,
  plain: F64,
  floor: F64?,
  ceiling: F64?,
) -> F64 {
  stopped = plain.clamp(floor else -F64.infinity(), ceiling else F64.infinity())
  i = points.count(point => point.position <= x) - 1
  if i >= 0 and points[i].position == x { return plain }
  match model_kind(points, i, interpolation) {
    none => stopped
    :step => plain
    :linear | :cubic => {
      (a, b) = (points[i].value, points[i + 1].value)
      stopped.clamp(min(a, b), max(a, b))
    }
  }
}

// Either limit may be missing, and the keys are often outside them.
fn with_limits(take curve: Table<F64, F64>, a: i8?, b: i8?) -> Table<F64, F64> {
  (floor, ceiling) = if a is some(x) and b is some(y) and x > y { (b, a) } else { (a, b) }
  curve.set_limits(floor.map(n => F64(n)), ceiling.map(n => F64(n)))
  curve
}

test "a table with limits agrees with the model, to the last bit" (
  rows: List<(u8, i8, Marks)>,
  a: i8?,
  b: i8?,
  holds_before: Bool,
  holds_after: Bool,
) {
  if rows.is_empty() { return }
  var free = extending(marked_points_of(rows))
  if holds_before { free.before = :hold }
  if holds_after { free.after = :hold }
  curve = with_limits(free, a, b)
  for interpolation in Interpolation.all {
    for place in marked_places {
      plain = free.at(place, interpolation)
      expected =
        model_limited(free.keys, place, interpolation, plain, curve.floor(), curve.ceiling())
      expect curve.at(place, interpolation).bits() == expected.bits()
    }
  }
}
