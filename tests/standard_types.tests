// Tables of the types that the package supports as they are.
import keyframes { Interpolation, Position, Table, Value }
import vectors { Vec2, vec2, vec3, vec4 }
import ./helpers { spaced }

fn fraction_at<P: Position>(start: P, place: P, end: P) -> F64 {
  var curve = Table<P, F64>.new()
  curve.add(start, 0.0)
  curve.add(end, 1.0)
  curve.at(place, :linear)
}

expect fraction_at(1s, 1500ms, 3s) == 0.25
expect fraction_at(Moment.from_ms(-1), Moment.from_ms(0), Moment.from_ms(3)) == 0.25
expect fraction_at(-F32.max_value(), F32(0.0), F32.max_value()) == 0.5
expect fraction_at(0us, 125us, 500us) == 0.25

test "positions are measured to their last digit, however far from zero" (first: u16, second: u16) {
  covered = Int(first) + 1
  width = covered + Int(second) + 1
  expected = F64(covered) / F64(width)
  start = each(0, -3, 1_800_000_000_000_001, (1 << 58) + 1, -(1 << 58) - 1)
  expect fraction_at(start, start + covered, start + width) == expected

  time = start * 1us
  expect fraction_at(time, time + covered * 1us, time + width * 1us) == expected

  moment = Moment.epoch() + time
  expect fraction_at(moment, moment + covered * 1us, moment + width * 1us) == expected
}

test "F32 positions can be as close as their type allows" {
  bits = each(F32(0.0), F32(1.0), F32(1e30)).bits()
  expect fraction_at(F32.from_bits(bits), F32.from_bits(bits + 1), F32.from_bits(bits + 4)) == 0.25
}

test "whole numbers are rounded to the nearest" {
  interpolation = each(Interpolation.linear, Interpolation.cubic)
  bytes = spaced<u8, Int>([0, 9], 4)
  expect [1, 2, 3].map(frame => bytes.at(frame, interpolation)) == [2, 5, 7]
  ints = spaced<SafeInt, Int>([0, -9], 4)
  expect [1, 2, 3].map(frame => ints.at(frame, interpolation)) == [-2, -5, -7]
}

test "extending past the limit of a type fails" {
  interpolation = each(Interpolation.linear, Interpolation.cubic)
  expect spaced<u8, Int>([5, 205], 4).at(5, interpolation) == 255
  expect spaced<u8, Int>([5, 205], 4).at(each(-1, 6), interpolation) fails :overflow
  expect spaced<SafeInt, Int>([0, 1 << 53], 4).at(5, interpolation) fails :overflow
  expect spaced([F32(0.0), F32.max_value()], 4).at(5, interpolation) fails :overflow
}

fn expect_in_range<V: Value + Ordered>(values: [V], interpolation: Interpolation) {
  curve = spaced(values, 4)
  for frame in 0..4 * (values.size - 1) {
    from = values[frame / 4]
    to = values[frame / 4 + 1]
    value = curve.at(frame, interpolation)
    expect from <= value <= to or to <= value <= from
  }
}

test "rounding to a type never leaves the range" (
  bytes: List<u8>,
  ints: List<SafeInt>,
  floats: List<F32>,
  interpolation: Interpolation,
) {
  expect_in_range(bytes, interpolation)
  expect_in_range(ints, interpolation)
  expect_in_range(floats.filter(number => number.is_finite()), interpolation)
}

test "the largest whole numbers stay in range, though an F64 has no digits to spare" (
  offsets: List<u8>,
  interpolation: Interpolation,
) {
  sign = each(-1, 1)
  top = each(1 << 52, 1 << 53)
  expect_in_range<SafeInt>(
    offsets.map(offset => SafeInt(sign * (top - Int(offset)))),
    interpolation,
  )
}

test "each part of a vector or an array follows the curve that it would have alone" (
  rows: List<[i8; 4]>,
  interpolation: Interpolation,
) {
  if rows.is_empty() { return }
  parts = rows.map(row => [F64(row[0]), F64(row[1]), F64(row[2]), F64(row[3])])
  alone = List.filled_by(4, i => spaced(parts.map(p => p[i]), 4))
  twos = spaced(parts.map(p => vec2(p[0], p[1])), 4)
  threes = spaced(parts.map(p => vec3(p[0], p[1], p[2])), 4)
  fours = spaced(parts.map(p => vec4(p[0], p[1], p[2], p[3])), 4)
  nested = spaced(parts.map(p => [vec2(p[0], p[1]), vec2(p[2], p[3])]), 4)
  for frame in -2..4 * rows.size {
    p = alone.map(curve => curve.at(frame, interpolation))
    expect twos.at(frame, interpolation) == vec2(p[0], p[1])
    expect threes.at(frame, interpolation) == vec3(p[0], p[1], p[2])
    expect fours.at(frame, interpolation) == vec4(p[0], p[1], p[2], p[3])
    expect nested.at(frame, interpolation) == [vec2(p[0], p[1]), vec2(p[2], p[3])]
  }
}

test "every component of a key has to be finite" {
  var parts = [F32(0.0); 3]
  parts[each(0..3)] = F32.nan()
  expect spaced([parts], 4) fails :invalid_value
  expect spaced([vec3(parts[0], parts[1], parts[2])], 4) fails :invalid_value
}

test "text and flags keep a key's value until the next" {
  interpolation = each(Interpolation.step, Interpolation.linear)
  shots = spaced<Text, Int>(["wide", "close"], 4)
  expect [-1, 3, 4, 9].map(frame => shots.at(frame, interpolation))
    == ["wide", "wide", "close", "close"]
  expect spaced([[true, false], [false, true]], 4).at(3, interpolation) == [true, false]
}

fn expect_stops<V: Value + Ordered>(first: V, second: V, a: V, b: V) {
  free = spaced([first, second], 4)
  (floor, ceiling) = if a <= b { (a, b) } else { (b, a) }
  var curve = copy free
  curve.set_limits(floor, ceiling)
  for interpolation in Interpolation.all {
    for frame in [-40, -4, -1, 5, 8, 44] {
      plain = free.at(frame, interpolation) catch :overflow {
        expect curve.at(frame, interpolation) fails :overflow
        continue
      }

      expected = if plain < floor { floor } else if plain > ceiling { ceiling } else { plain }
      expect curve.at(frame, interpolation) == expected
    }
  }
}

test "a type that rounds gets its limit exactly, unless it overflows first" (
  bytes: [u8; 4],
  ints: [SafeInt; 4],
  floats: [F32; 4],
) {
  expect_stops(bytes[0], bytes[1], bytes[2], bytes[3])
  expect_stops(ints[0], ints[1], ints[2], ints[3])
  if floats.all(number => number.is_finite()) {
    expect_stops(floats[0], floats[1], floats[2], floats[3])
  }
}

test "each part of a vector or an array stops where it would alone" (
  rows: List<[i8; 4]>,
  bounds: [(i8, i8); 4],
  interpolation: Interpolation,
) {
  if rows.is_empty() { return }
  parts = rows.map(row => row.map(number => F64(number)))
  low = bounds.map(((a, b)) => F64(min(a, b)))
  high = bounds.map(((a, b)) => F64(max(a, b)))
  var alone = List.filled_by(4, i => spaced(parts.map(p => p[i]), 4))
  for i in 0..4 { alone[i].set_limits(low[i], high[i]) }
  var nested = spaced(parts.map(p => two_vectors(p)), 4)
  nested.set_limits(two_vectors(low), two_vectors(high))
  for frame in -6..4 * rows.size + 2 {
    expected = two_vectors(alone.map(curve => curve.at(frame, interpolation)))
    expect nested.at(frame, interpolation) == expected
  }
}

fn two_vectors(p: [F64]) -> [Vec2<F64>; 2] { [vec2(p[0], p[1]), vec2(p[2], p[3])] }
