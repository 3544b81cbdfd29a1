// The curve before its first key, and after its last.

part of keyframes

fn Table.before_start(self, position: P, requested: Interpolation) -> V {
  require not @keys.is_empty()

  first = @keys[0]
  match @before {
    :refuse => fail ReadError.before_start
    :extend if not first.marks.eased and @has_slope(0, requested) => {
      second = @keys[1]
      widths = ratio(position, first.position, first.position, second.position)
      checked_blend(first.value, second.value, -widths, first.interpolation_in(requested))
    }
    :hold | :extend => first.value
  }
}

fn Table.after_end(self, position: P, requested: Interpolation) -> V {
  require not @keys.is_empty()

  last = @keys[@keys.size - 1]
  match @after {
    :refuse => fail ReadError.after_end
    :extend if not last.marks.eased and @has_slope(@keys.size - 2, requested) => {
      previous = @keys[@keys.size - 2]
      interpolation = previous.interpolation_in(requested)
      widths = ratio(last.position, position, previous.position, last.position)
      beyond = checked_blend(previous.value, last.value, 1.0 + widths, interpolation)
      with_rest_of_last(previous.value, last.value, beyond, interpolation)
    }
    :hold | :extend => last.value
  }
}

// A blend takes whatever it can't move, such as a label, from its first value, so `beyond` has the
// previous key's. Arriving at it from a value that has the last key's puts that right. There are
// three outcomes, and the first one that works is the answer.
inline fn with_rest_of_last<V: Value>(
  previous: V,
  last: V,
  take beyond: V,
  interpolation: Interpolation,
) -> V {
  claim if succeeds and is_valid_value(old beyond) { is_valid_value(result) }
  claim succeeds
    or (fails ReadError.no_components and interpolation == :cubic and V.component_count == 0)
    or (fails ReadError.invalid_value and not V.is_standard_value)

  // 1. It arrives from a little way before the last key. `beyond` is often equal to that key, and a
  // user's blend, such as a slerp, may give NaN for equal values, where the table can't see it.
  if not V.is_standard_value {
    if arrive_with_run_up(previous, last, beyond, interpolation) is some(value) { return value }
  }

  // 2. It arrives from the last key itself. If that value is invalid, the read fails.
  checked_blend(last, beyond, all_the_way, interpolation) catch Overflow(_) {
    // 3. The blend can't get there from the last key. `beyond` fits its type, so it stands, with
    // the rest of the previous key.
    beyond
  }
}

// Goes a little way back from the last key, with the two keys in reverse, and from there to
// `beyond`. Returns none if either blend fails, for any reason.
inline fn arrive_with_run_up<V: Value>(
  previous: V,
  last: V,
  beyond: V,
  interpolation: Interpolation,
) -> V? {
  claim if result is some(value) { is_valid_value(value) }

  start = checked_blend(last, previous, run_up, :linear) catch _ { return none }
  checked_blend(start, beyond, all_the_way, interpolation) catch _ { return none }
}

// A share of the last segment, about 0.0618. It's far from every simple fraction, so a turn that's
// read at round positions doesn't come round to it, as it does to a key. It has few enough bits
// that round numbers still blend exactly.
const run_up = 1_036_889.0 / 16_777_216.0

// The fraction that arrives. Whatever moves is as it is in `to`, and the rest is as it is in
// `from`.
const all_the_way = 1.0

// Blends by any fraction, and fails unless the result is finite and valid. Unlike a read between
// keys, it doesn't keep the result in the range of the two values.
inline fn checked_blend<V: Value>(
  from: V,
  to: V,
  fraction: F64,
  interpolation: Interpolation,
) -> V {
  claim if succeeds { is_valid_value(result) }
  claim succeeds
    or fails Overflow
    or (fails ReadError.no_components and interpolation == :cubic and V.component_count == 0)
    or (fails ReadError.invalid_value and not V.is_standard_value)

  check_components<V>(interpolation)
  if not fraction.is_finite() { fail Overflow {} }

  var value = from.blend(to, fraction)

  // A cubic's slope at an end points straight at the next key, even if the blend isn't straight.
  if interpolation == :cubic { set_straight(edit value, from, to, fraction) }
  if not has_finite_components(value) { fail Overflow {} }
  check_blended(value)
  value
}
