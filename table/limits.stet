// A table's floor and ceiling, and how a read stops at them.

part of keyframes

// Replaces both limits, so one that's left out is cleared.
pub fn Table.set_limits(edit self, take floor: V? = none, take ceiling: V? = none)
    fails LimitError {
  spec are_valid = is_valid_limit(old floor) and is_valid_limit(old ceiling)

  claim (fails :invalid_limit) == not are_valid
  claim (fails :floor_above_ceiling) == (are_valid and not are_in_order(old floor, old ceiling))
  claim if succeeds {
    identical(@floor(), old floor) and identical(@ceiling(), old ceiling)
  } else {
    identical(self, old self)
  }

  claim identical(@keys, old @keys) and @has_same_ends(old self)

  if floor is some(low) and not can_be_stored(low) { fail :invalid_limit }
  if ceiling is some(high) and not can_be_stored(high) { fail :invalid_limit }
  if floor is some(low) and ceiling is some(high) {
    for component in 0..V.component_count {
      if low.component(component) > high.component(component) { fail :floor_above_ceiling }
    }
  }

  @limits = if floor is none and ceiling is none { none } else { Box.of(Limits { floor, ceiling }) }
}

pub fn Table.floor(self) -> V? { @limits?.floor }
pub fn Table.ceiling(self) -> V? { @limits?.ceiling }

// What the limits make of a value that was read in a gap.
inline fn Table.limited(self, take value: V, gap: Size, requested: Interpolation) -> V {
  claim if @is_within_limits(old value) { succeeds and identical(result, old value) }
  claim succeeds or (not V.is_standard_value and (fails Overflow or fails ReadError.invalid_value))
  claim if succeeds and is_valid_value(old value) and @is_in_range_at(old value, gap) {
    is_valid_value(result)
      and @is_in_range_at(result, gap)
      and (if @limits_win_at(gap) { @is_within_limits(result) })
  }

  // Any other value might be out of a step's range, and a cut mustn't look across to see.
  if @segment_in(gap) is some(segment) and not @has_slope(segment, requested) { return value }

  var expected = Expected {}
  if not @stop_at_limits(edit value, edit expected, gap) { return value }

  // A user's type may stop short of the number that it's given, or move another component too.
  if not V.is_standard_value and not expected.is_met_by(value) { @settle(edit value, gap) }
  check_blended(value)
  value
}

// Stops each component that's beyond a limit, and returns whether there was one. It notes what
// every component should now be.
inline fn Table.stop_at_limits(self, edit value: V, edit expected: Expected, gap: Size) -> Bool {
  claim if @is_within_limits(old value) { succeeds and not result }
  claim if succeeds and not result { identical(value, old value) }
  claim succeeds or (not V.is_standard_value and (fails Overflow or fails ReadError.invalid_value))
  claim if succeeds and all_finite(old value) and @is_in_range_at(old value, gap) {
    if V.is_standard_value or not result or expected.is_met_by(value) {
      @are_all_settled(value, gap)
    }
  }

  var has_stopped = false, setter = Setter {}
  for component in 0..V.component_count {
    invariant if V.is_standard_value and all_finite(old value) and @is_in_range_at(old value, gap) {
      every other in 0..V.component_count {
        if other < component {
          @is_settled(value.component(other), other, gap)
        } else {
          identical(value.component(other), (old value).component(other))
        }
      }
    }

    var number = value.component(component)
    if @stop_for(number, component, gap) is some(stop) {
      number = stop
      setter.set_exactly(edit value, component, stop)
      has_stopped = true
    } else if has_stopped and not @is_in_keys_range(number, component, gap) {
      expected.is_out_of_range = true
    }

    expected.note(component, number)
  }

  setter.finish(edit value)
  has_stopped
}

// The number that a component stops at, or none if it's within the limits.
inline fn Table.stop_for(self, number: F64, component: Int, gap: Size) -> F64? {
  require 0 <= component < V.component_count

  claim if result is some(stop) {
    @is_settled(stop, component, gap) and can_hold<V>(component, stop)
  }

  limits = try @limits
  limit = if limits.floor is some(floor) and number < floor.component(component) {
    floor.component(component)
  } else if limits.ceiling is some(ceiling) and number > ceiling.component(component) {
    ceiling.component(component)
  } else {
    return none
  }

  // If both keys are beyond a limit, their range wins.
  (from, to) = @keys_range(component, gap) else return limit
  numbers.passed_bound(limit, from, to) else limit
}

// Whether a number is in the range of the keys around a gap. Beyond an end, any finite one is.
inline fn Table.is_in_keys_range(self, number: F64, component: Int, gap: Size) -> Bool {
  require 0 <= component < V.component_count

  (from, to) = @keys_range(component, gap) else return number.is_finite()
  numbers.is_in_range(number, from, to)
}

// A component's numbers in the keys on either side of a gap, or none beyond an end.
inline fn Table.keys_range(self, component: Int, gap: Size) -> (F64, F64)? {
  require 0 <= component < V.component_count

  segment = try @segment_in(gap)
  (@keys[segment].value.component(component), @keys[segment + 1].value.component(component))
}

// The full check of a value that has stopped at a limit. It pulls each component back into its
// keys' range, and fails if one isn't finite or would have to stop again.
fn Table.settle(self, edit value: V, gap: Size) {
  claim succeeds or fails Overflow or fails ReadError.invalid_value
  claim if succeeds { @are_all_settled(value, gap) }

  if @segment_in(gap) is some(segment) {
    confine(edit value, @keys[segment].value, @keys[segment + 1].value)
  }

  for component in 0..V.component_count {
    number = value.component(component)
    stop = @stop_for(number, component, gap) else number
    if not number.is_finite() or number != stop { fail ReadError.invalid_value }
  }
}

// The numbers that a value should have once it has stopped at its limits. This only saves time. A
// value that has them can skip `settle`, which takes 10 to 20 ns and would find nothing.
//
// Components are stopped and noted in order, so a stop can disturb another in two ways. One that's
// already noted no longer has its number. One that isn't is noted as it was moved, which is only
// wrong if that's out of its keys' range.
type Expected { numbers: [F64; max_noted] = [0.0; max_noted], is_out_of_range: Bool = false }

// An array's size can't be a type's `component_count`, and a List would cost each read an
// allocation. This is enough for a 4 by 4 matrix. A value with more always goes through `settle`,
// so no answer depends on it.
const max_noted = 16

inline fn Expected.note(edit self, component: Int, number: F64) {
  if 0 <= component < max_noted { @numbers[component] = number }
}

// This compares bits so that, for a plain `set_component`, the compiler can see that they match.
inline fn Expected.is_met_by<V: Value>(self, value: V) -> Bool {
  if @is_out_of_range or V.component_count > max_noted { return false }

  var is_met = true
  for component in 0..V.component_count {
    if value.component(component).bits() != @numbers[component].bits() { is_met = false }
  }

  is_met
}
