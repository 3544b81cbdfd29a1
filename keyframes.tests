const not_finite: List<F64> = [F64.nan(), F64.infinity(), -F64.infinity()]

fn keys_of(pairs: [(F64, F64)]) -> List<Keyframe<F64, F64>> {
  pairs.map(((position, value)) => Keyframe { position, value })
}

test "keys are kept in order of position" {
  var curve = Table<F64, F64>.new()
  curve.add(2.0, 20.0)
  curve.add(-1.0, 5.0)
  curve.add(0.5, 7.0)
  expect curve.keys == keys_of([(-1.0, 5.0), (0.5, 7.0), (2.0, 20.0)])
  expect Table.of(keys_of([(2.0, 20.0), (-1.0, 5.0), (0.5, 7.0)])).keys == curve.keys
}

test "only set replaces a key, and 0 and -0 are one position" {
  var curve = Table.of(keys_of([(0.0, 1.0)]))
  zero = each(0.0, -0.0)
  expect curve.add(zero, 2.0) fails :duplicate_position
  expect Table.of(keys_of([(0.0, 1.0), (5.0, 1.0), (zero, 1.0)])) fails :duplicate_position
  expect curve.keys == keys_of([(0.0, 1.0)])
  curve.set(zero, 2.0)
  expect curve.keys == keys_of([(0.0, 2.0)])
}

test "set keeps the position that was there, bit for bit" {
  zero = each(0.0, -0.0)
  var curve = Table<F64, F64>.new()
  curve.set(zero, 1.0)
  curve.set(-zero, 2.0)
  expect curve.keys.map(key => (key.position.bits(), key.value)) == [(zero.bits(), 2.0)]
}

test "a key that isn't finite is refused, and changes nothing" {
  var curve = Table.of(keys_of([(0.0, 1.0)]))
  bad = each(not_finite)
  expect curve.add(bad, 1.0) fails :invalid_position
  expect curve.set(bad, 1.0) fails :invalid_position
  expect Table.of(keys_of([(0.0, 1.0), (bad, 1.0)])) fails :invalid_position
  expect curve.add(1.0, bad) fails :invalid_value
  expect curve.set(0.0, bad) fails :invalid_value
  expect Table.of(keys_of([(0.0, 1.0), (1.0, bad)])) fails :invalid_value
  expect curve.remove(bad) is none
  expect curve.keys == keys_of([(0.0, 1.0)])
}

// With so few positions, steps often meet at the same one.
type Frame = Int where -3 <= it <= 3

type Edit =
  | add(Frame, i8, Marks)
  | set(Frame, i8)
  | set_marks(Frame, Marks)
  | remove(Frame)
  | set_limits(i8?, i8?)

test "edits agree with a Map, and leave the ends' rules alone" (
  edits: List<Edit>,
  before: Extrapolation,
  after: Extrapolation,
) {
  var curve = Table<Int, F64>.new(before, after), model = Map<Int, F64>()
  var marks_of = Map<Int, Marks>()
  var limits: (F64?, F64?) = (none, none)
  for step in edits {
    match step {
      :add(frame, value, marks) if model.has(frame) => {
        expect curve.add(frame, F64(value), marks) fails :duplicate_position
      }
      :add(frame, value, marks) => {
        curve.add(frame, F64(value), marks)
        marks_of[frame] = marks
        model[frame] = F64(value)
      }
      :set(frame, value) => {
        curve.set(frame, F64(value))
        if not model.has(frame) { marks_of[frame] = Marks {} }
        model[frame] = F64(value)
      }
      :set_marks(frame, marks) if model.has(frame) => {
        curve.set_marks(frame, marks)
        marks_of[frame] = marks
      }
      :set_marks(frame, marks) => expect curve.set_marks(frame, marks) fails :no_key
      :remove(frame) => expect curve.remove(frame) == model.swap_remove(frame)
      :set_limits(some(floor), some(ceiling)) if floor > ceiling => {
        expect curve.set_limits(F64(floor), F64(ceiling)) fails :floor_above_ceiling
      }
      :set_limits(floor, ceiling) => {
        limits = (floor.map(n => F64(n)), ceiling.map(n => F64(n)))
        curve.set_limits(limits.0, limits.1)
      }
    }

    expect curve.keys.map(key => key.position) == model.keys().sorted()
    expect curve.keys.all(key => model.get(key.position) == key.value)
    expect curve.keys.all(key => marks_of.get(key.position) == key.marks)
    expect curve.before == before and curve.after == after
    expect (curve.floor(), curve.ceiling()) == limits
  }
}

test "a step keeps each key's value right up to the next" {
  curve = Table.of(keys_of([(0.0, 1.0), (1.0, 5.0), (3.0, 2.0)]))
  expect curve.at(0.5, :step) == 1.0
  expect curve.at((1.0).nextafter(0.0), :step) == 1.0
  expect curve.at(1.0, :step) == 5.0
  expect curve.at(2.9, :step) == 5.0
}

test "a key reads back bit for bit, even at an end that refuses" {
  keys = keys_of([(0.0, -0.0), (0.1, 1e300), (0.3, 0.1), (7.0, -5e-324)])
  key = keys[each(0..4)]
  expect Table.of(keys).at(key.position, each(Interpolation.all)).bits() == key.value.bits()
}

test "each end has its own rule" {
  var curve = Table.of(keys_of([(1.0, 10.0), (2.0, 20.0)]), before: :hold)
  interpolation = each(Interpolation.all)
  gap = each(1e-15, 5.0, F64.infinity())
  expect curve.at(1.0 - gap, interpolation) == 10.0
  expect curve.at(2.0 + gap, interpolation) fails :after_end

  curve.before = :refuse
  curve.after = :hold
  expect curve.at(1.0 - gap, interpolation) fails :before_start
  expect curve.at(2.0 + gap, interpolation) == 20.0
}

test "both ends refuse unless they're given another rule" {
  curve = each(Table<F64, F64>.new(), Table.of(keys_of([(0.0, 1.0)])))
  expect curve.before == :refuse and curve.after == :refuse
}

test "an empty table has no value anywhere, and no table has one at NaN" {
  rule = each(Extrapolation.all)
  interpolation = each(Interpolation.all)
  var curve = Table<F64, F64>.new(before: rule, after: rule)
  expect curve.at(0.0, interpolation) fails :empty
  curve.add(0.0, 1.0)
  expect curve.at(F64.nan(), interpolation) fails :invalid_position
}

test "a linear read is in proportion to the distance covered" {
  curve = Table.of(keys_of([(0.0, 10.0), (4.0, 30.0), (5.0, -10.0)]))
  expect curve.at(1.0, :linear) == 15.0
  expect curve.at(4.75, :linear) == 0.0
}

test "keys can be as far apart, or as close, as their type allows" {
  largest = F64.max_value()
  wide = Table.of(keys_of([(-largest, -largest), (largest, largest)]))
  expect wide.at(0.0, :linear) == 0.0
  expect wide.at(largest / 2.0, :linear).is_near(largest / 2.0, 1e293)
  expect Table.of(keys_of([(0.0, 0.0), (1e-323, 8.0)])).at(5e-324, :linear) == 4.0

  var frames = Table<Int, F64>.new()
  frames.add(Int.min_value(), 0.0)
  frames.add(Int.max_value() - 4, 2.0)
  frames.add(Int.max_value(), 10.0)
  expect frames.at(0, :linear) == 1.0
  expect frames.at(Int.max_value() - 1, :linear) == 8.0
}

// Scrambled bits make floats of every size, which generated F64s seldom are.
fn any_float(bits: u64) -> F64 { F64.from_bits(bits *% 0x9e37_79b9_7f4a_7c15) }

fn table_of_finite(pairs: [(F64, F64)]) -> Table<F64, F64> {
  var curve = Table<F64, F64>.new()
  for (position, value) in pairs {
    if position.is_finite() and value.is_finite() { curve.set(position, value) }
  }

  curve
}

// Returns evenly spaced positions from one key to the next, and those that are closest to each.
fn places_between(start: F64, end: F64) -> List<F64> {
  var places = List.filled_by(17, n => lerp(start, end, F64(n) / 16.0))
  places.extend([start.nextafter(end), end.nextafter(start)])
  places
}

fn expect_in_range(curve: Table<F64, F64>, interpolation: Interpolation) {
  for i in 1..curve.keys.size {
    from = curve.keys[i - 1]
    to = curve.keys[i]
    for place in places_between(from.position, to.position) {
      value = curve.at(place, interpolation)
      expect min(from.value, to.value) <= value <= max(from.value, to.value)
    }
  }
}

test "a read between keys succeeds, and is in their range" (pairs: List<(F64, F64)>) {
  for interpolation in Interpolation.all { expect_in_range(table_of_finite(pairs), interpolation) }
}

test "a read between keys is in their range for numbers of any size" (bits: List<(u64, u64)>) {
  curve = table_of_finite(bits.map(((position, value)) => (any_float(position), any_float(value))))
  for interpolation in Interpolation.all { expect_in_range(curve, interpolation) }
}

test "whatever the marks, a read is in its keys' range, and each key reads back exactly" (
  rows: List<(u64, u64, Marks)>,
) {
  var curve = Table<F64, F64>.new()
  for (position, value, marks) in rows {
    curve.add(any_float(position), any_float(value), marks) catch _ { continue }
  }

  for interpolation in Interpolation.all {
    expect_in_range(curve, interpolation)
    expect curve.keys.all(key => curve.at(key.position, interpolation).bits() == key.value.bits())
  }
}

test "a cubic stays in range where two segments differ too much in size to compare them" {
  tiny = each(1e-300, -1e-300)
  huge = 1.0 / tiny
  var curve = table_of_finite([(-huge, -huge), (0.0, 0.0), (tiny, tiny)])
  expect_in_range(curve, :cubic)
  curve.set_marks(curve.keys[each(0, 1)].position, Marks { interpolation: :linear })
  expect_in_range(curve, :cubic)
}

test "a cubic eases into a plateau, and is flat along it" {
  curve = Table.of(keys_of([(0.0, 0.1), (1.0, 0.1), (2.0, 8.1), (3.0, 8.1)]))
  expect places_between(0.0, 1.0).all(place => curve.at(place, :cubic) == 0.1)
  expect curve.at(1.25, :cubic).is_near(1.35, 1e-12)
  expect curve.at(1.5, :cubic).is_near(4.1, 1e-12)
}

test "a cubic through two keys, or through keys in a line, is that line" {
  keys = keys_of([(0.0, 1.0), (8.0, 17.0), (9.0, 19.0), (12.0, 25.0)])
  curve = Table.of(keys[..each(2..5)])
  for place in places_between(0.0, curve.keys[curve.keys.size - 1].position) {
    expect curve.at(place, :cubic).is_near(1.0 + 2.0 * place, 1e-12)
  }
}

test "a cubic has the same shape at any scale" {
  pairs = [(-3.0, -3.0), (-2.0, -2.5), (2.5, 2.0), (3.0, 3.0)]
  across = each(1e-300, 1.0, 5e307)
  up = each(1e-300, 1.0, 5e307)
  scaled = Table.of(keys_of(pairs.map(((position, value)) => (position * across, value * up))))
  for place in places_between(-2.9, 2.9) {
    expected = Table.of(keys_of(pairs)).at(place, :cubic)
    expect (scaled.at(place * across, :cubic) / up).is_near(expected, 1e-12)
  }
}

test "an end that extends continues the line through its last two keys" {
  keys = keys_of([(0.0, 0.0), (2.0, 1.0), (3.0, 10.0), (7.0, 2.0)])
  curve = Table.of(keys, before: :extend, after: :extend)
  interpolation = each(Interpolation.linear, Interpolation.cubic)
  expect curve.at(-4.0, interpolation) == -2.0
  expect curve.at(9.0, interpolation) == -2.0
  expect curve.at(-4.0, :step) == 0.0 and curve.at(9.0, :step) == 2.0
}

test "a lone key is a flat curve, unless an end refuses" {
  interpolation = each(Interpolation.all)
  rule = each(Extrapolation.hold, Extrapolation.extend)
  flat = Table.of(keys_of([(1.0, 7.0)]), before: rule, after: rule)
  expect flat.at(each(-5.0, 1.0, 5.0), interpolation) == 7.0

  strict = Table.of(keys_of([(1.0, 7.0)]))
  expect strict.at(1.0, interpolation) == 7.0
  expect strict.at(0.0, interpolation) fails :before_start
  expect strict.at(2.0, interpolation) fails :after_end
}

test "extending too far fails, and never gives an infinity" {
  curve = Table.of(keys_of([(0.0, 0.0), (0.5, 1e300)]), before: :extend, after: :extend)
  interpolation = each(Interpolation.linear, Interpolation.cubic)
  direction = each(-1.0, 1.0)
  expect curve.at(direction * each(1e10, F64.max_value()), interpolation) fails :overflow
  expect curve.at(direction * F64.infinity(), interpolation) fails :invalid_distance
}

test "extending by more widths than an F64 can count fails, even if nothing would change" {
  var flags = Table<F64, Bool>.new(before: :extend, after: :extend)
  flags.add(0.0, true)
  flags.add(1e-300, true)
  direction = each(-1.0, 1.0)
  expect flags.at(direction, :linear)
  expect flags.at(direction * 1e300, :linear) fails :overflow
  expect flags.at(direction * F64.infinity(), :linear) fails :invalid_distance
}

test "the search finds every key and every gap, in a table of each small size" {
  for size in 0..=33 {
    curve = Table.of(List.filled_by(size, i => Keyframe { position: 2 * i, value: true }))
    for frame in -1..2 * size { expect curve.count_before(frame) == (frame + 1) / 2 }
  }
}

// A lookup that visited every key would need some 10^11 steps here, and run out of time.
test "a large table can be read between every two of its keys" {
  set_time_limit(30s)
  size = 300_000
  var curve = Table<Int, F64>.new()
  for i in 0..size { curve.add(2 * i, F64(i)) }
  for interpolation in Interpolation.all {
    offset = if interpolation == :step { 0.0 } else { 0.5 }
    for i in 0..size - 1 { expect curve.at(2 * i + 1, interpolation) == F64(i) + offset }
  }
}

// Moving each key into place would take some 10^11 steps here, and run out of time.
test "a large table can be made from keys that are out of order" {
  set_time_limit(30s)
  size = 500_000
  keys = List.filled_by(size, i => Keyframe { position: (i * 7919) % size, value: true })
  curve = Table.of(keys)
  expect curve.keys.map(key => key.position) == List.filled_by(size, i => i)
}
