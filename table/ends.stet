// The curve before its first key, and after its last.

part of keyframes

fn Table.before_start(self, position: P, requested: Interpolation) -> V {
  require not @keys.is_empty()

  first = @keys[0]
  match @before {
    :refuse => fail ReadError.before_start
    :extend if not first.marks.eased and @has_slope(0, requested) => {
      second = @keys[1]
      widths = ratio(position, first.position, first.position, second.position)
      extended(first.value, second.value, -widths, first.interpolation_in(requested))
    }
    :hold | :extend => first.value
  }
}

fn Table.after_end(self, position: P, requested: Interpolation) -> V {
  require not @keys.is_empty()

  last = @keys[@keys.size - 1]
  match @after {
    :refuse => fail ReadError.after_end
    :extend if not last.marks.eased and @has_slope(@keys.size - 2, requested) => {
      previous = @keys[@keys.size - 2]
      interpolation = previous.interpolation_in(requested)
      widths = ratio(last.position, position, previous.position, last.position)
      beyond = extended(previous.value, last.value, 1.0 + widths, interpolation)
      with_rest_of_last(previous.value, last.value, beyond, interpolation)
    }
    :hold | :extend => last.value
  }
}

// A blend takes whatever it can't move, such as a label, from its first value, so `beyond` has the
// previous key's. Going all the way to it from a value that has the last key's puts that right.
inline fn with_rest_of_last<V: Value>(
  previous: V,
  last: V,
  take beyond: V,
  interpolation: Interpolation,
) -> V {
  claim if succeeds and is_valid_value(old beyond) { is_valid_value(result) }
  claim succeeds
    or (fails ReadError.no_components and interpolation == :cubic and V.component_count == 0)
    or (fails ReadError.invalid_value and not V.is_standard_value)

  // `beyond` is often equal to the last key. A user's blend, such as a slerp, may give NaN for
  // equal values, in a number that the table can't see. So it starts from a little way back.
  if not V.is_standard_value
      and try_extended(last, previous, run_up, :linear) is some(start)
      and try_extended(start, beyond, 1.0, interpolation) is some(value) {
    return value
  }

  // `beyond` fits its type, even if the blend can't get there from the last key.
  extended(last, beyond, 1.0, interpolation) catch Overflow(_) { beyond }
}

// A share of the last segment, about 0.0618. It's far from every simple fraction, so a turn that's
// read at round positions doesn't come round to it, as it does to a key. It has few enough bits
// that round numbers still blend exactly.
const run_up = 1_036_889.0 / 16_777_216.0

inline fn try_extended<V: Value>(
  from: V,
  to: V,
  fraction: F64,
  interpolation: Interpolation,
) -> V? {
  claim if result is some(value) { is_valid_value(value) }

  extended(from, to, fraction, interpolation) catch _ { return none }
}

// The value at a fraction of the way from one value to another, which may be outside their range.
inline fn extended<V: Value>(from: V, to: V, fraction: F64, interpolation: Interpolation) -> V {
  claim if succeeds { is_valid_value(result) }
  claim succeeds
    or fails Overflow
    or (fails ReadError.no_components and interpolation == :cubic and V.component_count == 0)
    or (fails ReadError.invalid_value and not V.is_standard_value)

  check_components<V>(interpolation)
  if not fraction.is_finite() { fail Overflow {} }

  var value = from.blend(to, fraction)

  // A cubic's slope at an end points straight at the next key, even if the blend isn't straight.
  if interpolation == :cubic { set_straight(edit value, from, to, fraction) }
  if not has_finite_components(value) { fail Overflow {} }
  check_blended(value)
  value
}
