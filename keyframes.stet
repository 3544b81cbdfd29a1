// A table of values at ordered positions, which supplies the values in between.

pub module

part position, value

import type_parts { Array }
import vectors { Vec2, Vec3, Vec4 }
import ./cubic
import ./numbers

pub data Keyframe<P: Position, V: Value> { position: P, value: V, marks: Marks = Marks {} }

// What a key says about the curve beside it. A step read ignores both marks.
pub data Marks {
  interpolation: Interpolation? = none,  // From this key to the next. With none, it's the read's.
  eased: Bool = false,                   // The curve comes to rest at this key, on both sides.
}

// How a curve gets from one key to the next.
pub type Interpolation =
  | step    // Keeps a key's value until the next key.
  | linear  // Blends the two values, in proportion to the distance covered.
  | cubic   // Takes each numeric component along a smooth curve that never overshoots.

// What a curve does beyond one of its ends.
pub type Extrapolation =
  | hold    // Keeps the end key's value.
  | extend  // Continues the curve's slope. A step, an eased key and a lone key have none, so hold.
  | refuse  // Fails with `:before_start` or `:after_end`.

// The numbers that a curve's components stop at. The rest of a limit's value has no effect.
pub data Limits<V: Value> { floor: V?, ceiling: V? }

// Why a key was refused.
pub type KeyError = invalid_position | invalid_value | duplicate_position

KeyError is Shown {
  fn text(self) -> LogLine {
    match self {
      :invalid_position => "a key's position must be finite and measurable"
      :invalid_value => "a key's value must be finite and valid"
      :duplicate_position => "two keys can't have the same position"
    }
  }
}

// Why marks were refused. A new case of KeyError would break callers that match all of its cases.
pub type MarkError = | no_key

MarkError is Shown {
  fn text(self) -> LogLine { "there's no key at that position" }
}

// Why limits were refused.
pub type LimitError = invalid_limit | floor_above_ceiling

LimitError is Shown {
  fn text(self) -> LogLine {
    match self {
      :invalid_limit => "a limit must be finite and valid, as a key's value must"
      :floor_above_ceiling => "a component of the floor is above the ceiling's"
    }
  }
}

// Why a table has no value to give.
pub type ReadError =
  | empty
  | invalid_position
  | before_start
  | after_end
  | no_components
  | invalid_distance
  | overflow
  | invalid_value

ReadError is Shown {
  fn text(self) -> LogLine {
    match self {
      :empty => "the table has no keys"
      :invalid_position => "the position isn't a number"
      :before_start => "the position is before the first key"
      :after_end => "the position is after the last key"
      :no_components => "cubic interpolation needs values that have numeric components"
      :invalid_distance => "a distance is negative or not finite, or is 0 between two keys"
      :overflow => "the value is too large for its type"
      :invalid_value => "the blended value isn't valid"
    }
  }
}

pub type Table<P: Position, V: Value> {
  pub readonly keys: List<Keyframe<P, V>>,
  pub before: Extrapolation,
  pub after: Extrapolation,

  // This is none if there's neither limit. It's boxed so that a value can hold a table of its own
  // type.
  pub readonly limits: Box<Limits<V>>? = none,
}
  // The keys are in order of position, with no two at the same one.
  claim every i in 0..@keys.size {
    every j in 0..i { @keys[j].position < @keys[i].position }
  }
  claim all_valid(@keys)
  claim if @limits is some(limits) {
    (limits.floor is not none or limits.ceiling is not none)
      and is_valid_limit(limits.floor)
      and is_valid_limit(limits.ceiling)
      and are_in_order(limits.floor, limits.ceiling)
  }

pub fn Table.new(before: Extrapolation = :refuse, after: Extrapolation = :refuse) -> Table<P, V> {
  claim result.keys.is_empty() and result.before == before and result.after == after
  claim result.limits is none

  Table { keys: [], before, after }
}

// Makes a table from keys in any order, in O(n log n) time.
pub fn Table.of(
  take keys: List<Keyframe<P, V>>,
  before: Extrapolation = :refuse,
  after: Extrapolation = :refuse,
) -> Table<P, V> fails KeyError {
  claim succeeds == (all_valid(old keys) and all_distinct(old keys))
  claim if succeeds {
    is_permutation(result.keys, old keys) and result.before == before and result.after == after
  }

  claim if succeeds { result.limits is none }

  // This comes before the sort, which a NaN would confuse.
  for key in keys { check_key(key.position, key.value) }

  var ordered = take keys
  ordered.sort_with((a, b) => a.position < b.position)
  prove all_valid(ordered)
  for i in 1..ordered.size {
    if not (ordered[i - 1].position < ordered[i].position) { fail :duplicate_position }
  }

  Table { keys: ordered, before, after }
}

// Adds a key at a position that has none. The keys after it have to move along, so use `Table.of`
// for a large number that are out of order.
pub fn Table.add(edit self, take position: P, take value: V, marks: Marks = Marks {})
    fails KeyError {
  claim succeeds == (is_valid_key(old position, old value) and not (old self).has_key(old position))
  claim if succeeds {
    added = Keyframe { position: old position, value: old value, marks }
    is_permutation(@keys, old @keys + [added])
  } else {
    identical(self, old self)
  }

  claim @has_same_ends(old self) and identical(@limits, old @limits)

  check_key(position, value)
  index = @count_before(position)
  if @is_key_at(index, position) { fail :duplicate_position }
  @keys.insert(index, Keyframe { position, value, marks })
}

// Adds a key with no marks, or replaces just the value of the one that's already at this position.
pub fn Table.set(edit self, take position: P, take value: V) fails KeyError {
  claim succeeds == is_valid_key(old position, old value)
  claim if succeeds {
    any key in @keys {
      key.position == old position and identical(key.value, old value)
    }
  } else {
    identical(self, old self)
  }

  claim keeps_others(old @keys, @keys, old position)
    and keeps_others(@keys, old @keys, old position)

  // Equal positions can still differ, as 0.0 and -0.0 do, and the one that was there first stays.
  claim every key in old @keys { @has_exact_position(key.position) }
  claim if succeeds and not (old self).has_key(old position) { @has_exact_position(old position) }
  claim every key in old @keys { @has_marks(key.position, key.marks) }
  claim if succeeds and not (old self).has_key(old position) { @has_marks(old position, Marks {}) }
  claim @has_same_ends(old self) and identical(@limits, old @limits)

  check_key(position, value)
  index = @count_before(position)
  if @is_key_at(index, position) {
    @keys[index].value = value
  } else {
    @keys.insert(index, Keyframe { position, value })
  }
}

// Replaces both marks of the key at a position. `Marks {}` clears them.
pub fn Table.set_marks(edit self, position: P, marks: Marks) fails MarkError {
  claim succeeds == (old self).has_key(position)
  claim if fails { identical(self, old self) }
  claim @keys.size == (old @keys).size and every i, key in old @keys {
    identical(@keys[i], if key.position == position { Keyframe { ..key, marks } } else { key })
  }

  claim @has_same_ends(old self) and identical(@limits, old @limits)

  index = @count_before(position)
  if not @is_key_at(index, position) { fail :no_key }
  @keys[index].marks = marks
}

// Removes the key at a position and returns its value, or returns none if there's no key there.
pub fn Table.remove(edit self, position: P) -> V? {
  claim (result is not none) == (old self).has_key(position)
  claim every key in old @keys {
    if key.position == position { result is some(value) and identical(value, key.value) }
  }

  claim not @has_key(position)
  claim keeps_others(old @keys, @keys, position) and keeps_others(@keys, old @keys, position)
  claim @has_same_ends(old self) and identical(@limits, old @limits)

  index = @count_before(position)
  if not @is_key_at(index, position) { return none }
  @keys.remove(index).value
}

// Replaces both limits, so one that's left out is cleared.
pub fn Table.set_limits(edit self, take floor: V? = none, take ceiling: V? = none)
    fails LimitError {
  spec are_valid = is_valid_limit(old floor) and is_valid_limit(old ceiling)

  claim (fails :invalid_limit) == not are_valid
  claim (fails :floor_above_ceiling) == (are_valid and not are_in_order(old floor, old ceiling))
  claim if succeeds {
    identical(@floor(), old floor) and identical(@ceiling(), old ceiling)
  } else {
    identical(self, old self)
  }

  claim identical(@keys, old @keys) and @has_same_ends(old self)

  if floor is some(low) and not can_be_stored(low) { fail :invalid_limit }
  if ceiling is some(high) and not can_be_stored(high) { fail :invalid_limit }
  if floor is some(low) and ceiling is some(high) {
    for component in 0..V.component_count {
      if low.component(component) > high.component(component) { fail :floor_above_ceiling }
    }
  }

  @limits = if floor is none and ceiling is none { none } else { Box.of(Limits { floor, ceiling }) }
}

pub fn Table.floor(self) -> V? { @limits?.floor }
pub fn Table.ceiling(self) -> V? { @limits?.ceiling }

// Reads the curve at any position, in O(log n) time. A segment follows `interpolation` unless its
// key has one of its own, but a step read ignores all marks.
//
// A component that would be beyond a limit stops at it. But a key that's outside the limits still
// reads back exactly, as does a step from it to the next key, and a read between two keys stays in
// their range. A read that fails without limits fails in the same way with them, even if it's only
// too large for its type.
pub fn Table.at(self, position: P, interpolation: Interpolation) -> V fails ReadError {
  // A record that holds a NaN isn't equal to itself, but its other fields can still put it in
  // order.
  spec is_a_place = position == position
  spec is_flat = interpolation == :step or @keys.size == 1

  claim every key in @keys {
    if key.position == position { succeeds and identical(result, key.value) }
  }

  claim every i in 1..@keys.size {
    if is_a_place and @keys[i - 1].position < position < @keys[i].position {
      (if succeeds { is_between(result, @keys[i - 1].value, @keys[i].value) })
        and (if interpolation == :step or @keys[i - 1].marks.interpolation == :step {
          succeeds and identical(result, @keys[i - 1].value)
        })
    }
  }

  claim if @keys.first() is some(first) and is_a_place and position < first.position {
    starts_flat = is_flat or first.marks.eased or first.marks.interpolation == :step
    (if @before == :refuse { fails :before_start })
      and (if @before == :hold or (@before == :extend and starts_flat) {
        if @is_within_limits(first.value) { succeeds and identical(result, first.value) }
      })
  }

  claim if @keys.last() is some(last) and is_a_place and position > last.position {
    ends_flat = is_flat or last.marks.eased or @keys[@keys.size - 2].marks.interpolation == :step
    (if @after == :refuse { fails :after_end })
      and (if @after == :hold or (@after == :extend and ends_flat) {
        if @is_within_limits(last.value) { succeeds and identical(result, last.value) }
      })
  }

  // A read is within the limits, unless it's at or beside a key that isn't.
  claim if succeeds
      and (position < @keys[0].position or position > @keys[@keys.size - 1].position) {
    @is_within_limits(result)
  }

  claim every i in 1..@keys.size {
    if succeeds and @keys[i - 1].position < position < @keys[i].position {
      if @is_within_limits(@keys[i - 1].value) and @is_within_limits(@keys[i].value) {
        @is_within_limits(result)
      }
    }
  }

  // A read is refused for these reasons only when they're true.
  claim (fails :empty) == @keys.is_empty()
  claim (fails :invalid_position) == (not @keys.is_empty() and not is_a_place)
  claim if fails :before_start { @before == :refuse and position < @keys[0].position }
  claim if fails :after_end {
    @after == :refuse and position > @keys[@keys.size - 1].position
  }

  claim if fails :no_components {
    V.component_count == 0 and interpolation != :step and any i in 0..@keys.size - 1 {
      @is_read_from(i, position) and (@keys[i].marks.interpolation else interpolation) == :cubic
    }
  }

  claim if succeeds { is_valid_value(result) }

  // The count is exact, so that a search which went around `is_before` wouldn't meet it.
  claim is_before.calls.size == if is_a_place { search_steps(@keys.size) } else { 0 }

  if @keys.is_empty() { fail :empty }
  if position != position { fail :invalid_position }

  // A position that isn't a key's is in the gap that has this many keys before it.
  gap = @count_before(position)
  if @is_key_at(gap, position) { return @keys[gap].value }

  value = (if gap == 0 {
    @before_start(position, interpolation)
  } else if gap == @keys.size {
    @after_end(position, interpolation)
  } else {
    @between(gap - 1, position, interpolation)
  }) catch Overflow(_) {
    fail :overflow
  }

  // The limits come last, so that they can't hide a failure or steer a blend.
  if @limits is none { return value }
  @limited(value, gap, interpolation) catch Overflow(_) { fail :overflow }
}

// The segment that fills a gap, or none if the gap is beyond an end. A gap is numbered by how many
// keys come before it, and a segment by the index of its first key.
inline fn Table.segment_in(self, gap: Size) -> Int? {
  if 0 < gap < @keys.size { gap - 1 } else { none }
}

// What the limits make of a value that was read in a gap.
inline fn Table.limited(self, take value: V, gap: Size, requested: Interpolation) -> V {
  claim if @is_within_limits(old value) { succeeds and identical(result, old value) }
  claim succeeds or (not V.is_standard_value and (fails Overflow or fails ReadError.invalid_value))
  claim if succeeds and is_valid_value(old value) and @is_in_range_at(old value, gap) {
    is_valid_value(result)
      and @is_in_range_at(result, gap)
      and (if @limits_win_at(gap) { @is_within_limits(result) })
  }

  // Any other value might be out of a step's range, and a cut mustn't look across to see.
  if @segment_in(gap) is some(segment) and not @has_slope(segment, requested) { return value }

  var expected = Expected {}
  if not @stop_at_limits(edit value, edit expected, gap) { return value }

  // A user's type may stop short of the number that it's given, or move another component too.
  if not V.is_standard_value and not expected.is_met_by(value) { @settle(edit value, gap) }
  check_blended(value)
  value
}

// Stops each component that's beyond a limit, and returns whether there was one. It notes what
// every component should now be.
inline fn Table.stop_at_limits(self, edit value: V, edit expected: Expected, gap: Size) -> Bool {
  claim if @is_within_limits(old value) { succeeds and not result }
  claim if succeeds and not result { identical(value, old value) }
  claim succeeds or (not V.is_standard_value and (fails Overflow or fails ReadError.invalid_value))
  claim if succeeds and all_finite(old value) and @is_in_range_at(old value, gap) {
    if V.is_standard_value or not result or expected.is_met_by(value) {
      @are_all_settled(value, gap)
    }
  }

  var has_stopped = false, setter = Setter {}
  for component in 0..V.component_count {
    invariant if V.is_standard_value and all_finite(old value) and @is_in_range_at(old value, gap) {
      every other in 0..V.component_count {
        if other < component {
          @is_settled(value.component(other), other, gap)
        } else {
          identical(value.component(other), (old value).component(other))
        }
      }
    }

    var number = value.component(component)
    if @stop_for(number, component, gap) is some(stop) {
      number = stop
      setter.set_exactly(edit value, component, stop)
      has_stopped = true
    } else if has_stopped and not @is_in_keys_range(number, component, gap) {
      expected.is_out_of_range = true
    }

    expected.note(component, number)
  }

  setter.finish(edit value)
  has_stopped
}

// The number that a component stops at, or none if it's within the limits.
inline fn Table.stop_for(self, number: F64, component: Int, gap: Size) -> F64? {
  require 0 <= component < V.component_count

  claim if result is some(stop) {
    @is_settled(stop, component, gap) and can_hold<V>(component, stop)
  }

  limits = try @limits
  limit = if limits.floor is some(floor) and number < floor.component(component) {
    floor.component(component)
  } else if limits.ceiling is some(ceiling) and number > ceiling.component(component) {
    ceiling.component(component)
  } else {
    return none
  }

  // If both keys are beyond a limit, their range wins.
  (from, to) = @keys_range(component, gap) else return limit
  numbers.passed_bound(limit, from, to) else limit
}

// Whether a number is in the range of the keys around a gap. Beyond an end, any finite one is.
inline fn Table.is_in_keys_range(self, number: F64, component: Int, gap: Size) -> Bool {
  require 0 <= component < V.component_count

  (from, to) = @keys_range(component, gap) else return number.is_finite()
  numbers.is_in_range(number, from, to)
}

// A component's numbers in the keys on either side of a gap, or none beyond an end.
inline fn Table.keys_range(self, component: Int, gap: Size) -> (F64, F64)? {
  require 0 <= component < V.component_count

  segment = try @segment_in(gap)
  (@keys[segment].value.component(component), @keys[segment + 1].value.component(component))
}

// The full check of a value that has stopped at a limit. It pulls each component back into its
// keys' range, and fails if one isn't finite or would have to stop again.
fn Table.settle(self, edit value: V, gap: Size) {
  claim succeeds or fails Overflow or fails ReadError.invalid_value
  claim if succeeds { @are_all_settled(value, gap) }

  if @segment_in(gap) is some(segment) {
    confine(edit value, @keys[segment].value, @keys[segment + 1].value)
  }

  for component in 0..V.component_count {
    number = value.component(component)
    stop = @stop_for(number, component, gap) else number
    if not number.is_finite() or number != stop { fail ReadError.invalid_value }
  }
}

// The numbers that a value should have once it has stopped at its limits. This only saves time. A
// value that has them can skip `settle`, which takes 10 to 20 ns and would find nothing.
//
// Components are stopped and noted in order, so a stop can disturb another in two ways. One that's
// already noted no longer has its number. One that isn't is noted as it was moved, which is only
// wrong if that's out of its keys' range.
type Expected { numbers: [F64; max_noted] = [0.0; max_noted], is_out_of_range: Bool = false }

// An array's size can't be a type's `component_count`, and a List would cost each read an
// allocation. This is enough for a 4 by 4 matrix. A value with more always goes through `settle`,
// so no answer depends on it.
const max_noted = 16

inline fn Expected.note(edit self, component: Size, number: F64) {
  if component < max_noted { @numbers[component] = number }
}

// This compares bits so that, for a plain `set_component`, the compiler can see that they match.
inline fn Expected.is_met_by<V: Value>(self, value: V) -> Bool {
  if @is_out_of_range or V.component_count > max_noted { return false }

  var is_met = true
  for component in 0..V.component_count {
    if value.component(component).bits() != @numbers[component].bits() { is_met = false }
  }

  is_met
}

// How a read follows the segment that starts at this key.
fn Keyframe.interpolation_in(self, requested: Interpolation) -> Interpolation {
  if requested == :step { :step } else { @marks.interpolation else requested }
}

fn Table.before_start(self, position: P, requested: Interpolation) -> V {
  require not @keys.is_empty()

  first = @keys[0]
  match @before {
    :refuse => fail ReadError.before_start
    :extend if not first.marks.eased and @has_slope(0, requested) => {
      second = @keys[1]
      widths = ratio(position, first.position, first.position, second.position)
      extended(first.value, second.value, -widths, first.interpolation_in(requested))
    }
    :hold | :extend => first.value
  }
}

fn Table.after_end(self, position: P, requested: Interpolation) -> V {
  require not @keys.is_empty()

  last = @keys[@keys.size - 1]
  match @after {
    :refuse => fail ReadError.after_end
    :extend if not last.marks.eased and @has_slope(@keys.size - 2, requested) => {
      previous = @keys[@keys.size - 2]
      interpolation = previous.interpolation_in(requested)
      widths = ratio(last.position, position, previous.position, last.position)
      beyond = extended(previous.value, last.value, 1.0 + widths, interpolation)
      with_rest_of_last(previous.value, last.value, beyond, interpolation)
    }
    :hold | :extend => last.value
  }
}

// A blend takes whatever it can't move, such as a label, from its first value, so `beyond` has the
// previous key's. Going all the way to it from a value that has the last key's puts that right.
inline fn with_rest_of_last<V: Value>(
  previous: V,
  last: V,
  take beyond: V,
  interpolation: Interpolation,
) -> V {
  claim if succeeds and is_valid_value(old beyond) { is_valid_value(result) }
  claim succeeds
    or (fails ReadError.no_components and interpolation == :cubic and V.component_count == 0)
    or (fails ReadError.invalid_value and not V.is_standard_value)

  // `beyond` is often equal to the last key. A user's blend, such as a slerp, may give NaN for
  // equal values, in a number that the table can't see. So it starts from a little way back.
  if not V.is_standard_value
      and try_extended(last, previous, run_up, :linear) is some(start)
      and try_extended(start, beyond, 1.0, interpolation) is some(value) {
    return value
  }

  // `beyond` fits its type, even if the blend can't get there from the last key.
  extended(last, beyond, 1.0, interpolation) catch Overflow(_) { beyond }
}

// A share of the last segment, about 0.0618. It's far from every simple fraction, so a turn that's
// read at round positions doesn't come round to it, as it does to a key. It has few enough bits
// that round numbers still blend exactly.
const run_up = 1_036_889.0 / 16_777_216.0

inline fn try_extended<V: Value>(
  from: V,
  to: V,
  fraction: F64,
  interpolation: Interpolation,
) -> V? {
  claim if result is some(value) { is_valid_value(value) }

  extended(from, to, fraction, interpolation) catch _ { return none }
}

// Whether a segment exists, and isn't a step.
fn Table.has_slope(self, segment: Int, requested: Interpolation) -> Bool {
  0 <= segment < @keys.size - 1 and @keys[segment].interpolation_in(requested) != :step
}

// The value at a fraction of the way from one value to another, which may be outside their range.
inline fn extended<V: Value>(from: V, to: V, fraction: F64, interpolation: Interpolation) -> V {
  claim if succeeds { is_valid_value(result) }
  claim succeeds
    or fails Overflow
    or (fails ReadError.no_components and interpolation == :cubic and V.component_count == 0)
    or (fails ReadError.invalid_value and not V.is_standard_value)

  check_components<V>(interpolation)
  if not fraction.is_finite() { fail Overflow {} }

  var value = from.blend(to, fraction)

  // A cubic's slope at an end points straight at the next key, even if the blend isn't straight.
  if interpolation == :cubic { set_straight(edit value, from, to, fraction) }
  if not has_finite_components(value) { fail Overflow {} }
  check_blended(value)
  value
}

// The value at a position that's inside a segment.
inline fn Table.between(self, segment: Int, position: P, requested: Interpolation) -> V {
  require 0 <= segment < @keys.size - 1

  from = @keys[segment]
  to = @keys[segment + 1]
  interpolation = from.interpolation_in(requested)
  if interpolation == :step { return from.value }
  check_components<V>(interpolation)

  // A measure that rounds can put a position a little further away than the next key.
  fraction = min(ratio(from.position, position, from.position, to.position), 1.0)
  var value = from.value.blend(to.value, cubic.ease(fraction, from.marks.eased, to.marks.eased))
  if interpolation == :cubic {
    @set_cubic_components(edit value, segment, fraction, requested)
  }

  confine(edit value, from.value, to.value)
  prove is_between(value, from.value, to.value)
  check_blended(value)
  value
}

// Slopes depend only on the four nearest keys, and are worked out for each read. So there's nothing
// for an edit to keep up to date, and nothing that could remember the order of the edits.
inline fn Table.set_cubic_components(
  self,
  edit value: V,
  segment: Int,
  fraction: F64,
  requested: Interpolation,
) {
  require 0 <= segment < @keys.size - 1

  from = @keys[segment]
  to = @keys[segment + 1]
  before = if from.marks.eased { none } else { @neighbour(segment - 1, segment, requested) }
  after = if to.marks.eased { none } else { @neighbour(segment + 1, segment, requested) }

  var setter = Setter {}
  for component in 0..V.component_count {
    start = from.value.component(component)
    finish = to.value.component(component)

    var start_slope = cubic.lone_slope(from.marks.eased)
    var finish_slope = cubic.lone_slope(to.marks.eased)
    if before is some(other) {
      start_slope = cubic.slope(@keys[segment - 1].value.component(component), start, finish, other)
    }

    if after is some(other) {
      finish_slope =
        cubic.slope(@keys[segment + 2].value.component(component), finish, start, other)
    }

    progress = cubic.progress(fraction, start_slope, finish_slope)
    setter.set(edit value, component, numbers.lerp(start, finish, progress))
  }

  setter.finish(edit value)
}

// A segment as it's seen by the cubic beside it, in the segment `own`. A cut is no more a neighbour
// than the table's end is, so nothing across it is measured or read.
fn Table.neighbour(self, segment: Int, own: Int, requested: Interpolation) -> cubic.Neighbour? {
  require 0 <= own < @keys.size - 1

  claim if succeeds and result is not none { 0 <= segment < @keys.size - 1 }

  if not @has_slope(segment, requested) { return none }
  is_linear = @keys[segment].interpolation_in(requested) == :linear
  cubic.Neighbour { width: @relative_width(segment, own), is_linear }
}

// The width of one segment, divided by that of another.
fn Table.relative_width(self, segment: Int, own: Int) -> F64 {
  require 0 <= segment < @keys.size - 1, 0 <= own < @keys.size - 1

  ratio(
    @keys[segment].position,
    @keys[segment + 1].position,
    @keys[own].position,
    @keys[own + 1].position,
  )
}

fn check_components<V: Value>(interpolation: Interpolation) {
  if interpolation == :cubic and V.component_count == 0 { fail ReadError.no_components }
}

// This comes last, so that it sees the finished value, and any other failure keeps its own reason.
fn check_blended<V: Value>(value: V) {
  if not value.is_valid_in_table() { fail ReadError.invalid_value }
}

fn ratio<P: Position>(start: P, end: P, unit_start: P, unit_end: P) -> F64 {
  distance_ratio(start, end, unit_start, unit_end) else fail ReadError.invalid_distance
}

fn check_key<P: Position, V: Value>(position: P, value: V) fails KeyError {
  if not can_have_key(position) { fail :invalid_position }
  if not can_be_stored(value) { fail :invalid_value }
}

fn can_be_stored<V: Value>(value: V) -> Bool {
  has_finite_components(value) and value.is_valid_in_table()
}

// How many keys come before a position, which is the index that a key there has or would have. The
// binary search is written out, since a proof can't count the steps of `partition_point`.
fn Table.count_before(self, position: P) -> Size {
  claim result <= @keys.size
  claim result == 0 or @keys[result - 1].position < position or position != position
  claim result == @keys.size or not (@keys[result].position < position)
  claim is_before.calls.size == search_steps(@keys.size)

  if @keys.is_empty() { return 0 }

  // The answer is from `start` to `start + size`.
  var start = 0, size = @keys.size
  while size > 1 {
    invariant 0 <= start and 1 <= size and start + size <= @keys.size
    invariant start == 0 or @keys[start].position < position or position != position
    invariant start + size == @keys.size or not (@keys[start + size].position < position)
    invariant is_before.calls.size + search_steps(size) == search_steps(@keys.size)

    proof halving_takes_a_step(size)
    half = size / 2
    if is_before(@keys[start + half].position, position) { start += half }
    size -= half
  }

  if is_before(@keys[start].position, position) { start + 1 } else { start }
}

// One step of a search. It has a name so that claims can count it. It differs from `a < b` only for
// a NaN, and on x86-64 it makes a search of floats up to a fifth faster.
fn is_before<P: Position>(a: P, b: P) -> Bool { not (b <= a) }

fn Table.is_key_at(self, index: Size, position: P) -> Bool {
  index < @keys.size and @keys[index].position == position
}

// The claims above are written in terms of these definitions, which are never compiled.

spec fn is_valid_key<P: Position, V: Value>(position: P, value: V) -> Bool {
  can_have_key(position) and is_valid_value(value)
}

spec fn all_valid<P: Position, V: Value>(keys: [Keyframe<P, V>]) -> Bool {
  keys.all(key => is_valid_key(key.position, key.value))
}

spec fn all_distinct<P: Position, V: Value>(keys: [Keyframe<P, V>]) -> Bool {
  every i in 0..keys.size {
    every j in 0..i { keys[j].position != keys[i].position }
  }
}

spec fn Table.has_key(self, position: P) -> Bool {
  any key in @keys { key.position == position }
}

spec fn Table.has_exact_position(self, position: P) -> Bool {
  any key in @keys { identical(key.position, position) }
}

spec fn Table.has_marks(self, position: P, marks: Marks) -> Bool {
  any key in @keys { key.position == position and key.marks == marks }
}

// The position is in a segment, or beyond an end that extends it.
spec fn Table.is_read_from(self, segment: Int, position: P) -> Bool {
  require 0 <= segment < @keys.size - 1

  from = @keys[segment]
  to = @keys[segment + 1]
  extends_back = @before == :extend and segment == 0 and not from.marks.eased
  extends_on = @after == :extend and segment == @keys.size - 2 and not to.marks.eased
  from.position < position < to.position
    or (extends_back and position < from.position)
    or (extends_on and position > to.position)
}

spec fn Table.has_same_ends(self, other: Table<P, V>) -> Bool {
  @before == other.before and @after == other.after
}

spec fn is_valid_limit<V: Value>(limit: V?) -> Bool {
  if limit is some(value) { is_valid_value(value) } else { true }
}

spec fn are_in_order<V: Value>(floor: V?, ceiling: V?) -> Bool {
  every component in 0..V.component_count {
    if floor is some(low) and ceiling is some(high) {
      low.component(component) <= high.component(component)
    }
  }
}

spec fn Table.is_within_limits(self, value: V) -> Bool {
  if @limits is some(limits) {
    every component in 0..V.component_count { limits.allows(value.component(component), component) }
  } else {
    true
  }
}

spec fn Limits.allows(self, number: F64, component: Int) -> Bool {
  require 0 <= component < V.component_count

  (if @floor is some(floor) { floor.component(component) <= number })
    and (if @ceiling is some(ceiling) { number <= ceiling.component(component) })
}

spec fn Table.has_keys_around(self, gap: Size) -> Bool { 0 < gap < @keys.size }

// If a gap is between two keys, the value is in their range.
spec fn Table.is_in_range_at(self, value: V, gap: Size) -> Bool {
  if @has_keys_around(gap) { is_between(value, @keys[gap - 1].value, @keys[gap].value) }
}

// A gap is beyond an end, or between two keys that are within the limits.
spec fn Table.limits_win_at(self, gap: Size) -> Bool {
  if @has_keys_around(gap) {
    @is_within_limits(@keys[gap - 1].value) and @is_within_limits(@keys[gap].value)
  }
}

// A read in a gap may return this number as a component.
spec fn Table.is_settled(self, number: F64, component: Int, gap: Size) -> Bool {
  require 0 <= component < V.component_count

  number.is_finite()
    and (if @has_keys_around(gap) {
      from = @keys[gap - 1].value.component(component)
      to = @keys[gap].value.component(component)
      from <= number <= to or to <= number <= from
    })
    and (if @limits is some(limits) and @limits_win_at(gap) { limits.allows(number, component) })
}

spec fn Table.are_all_settled(self, value: V, gap: Size) -> Bool {
  every component in 0..V.component_count {
    @is_settled(value.component(component), component, gap)
  }
}

// Every key of one list is in the other, unless it's at the position that was edited.
spec fn keeps_others<P: Position, V: Value>(
  from: [Keyframe<P, V>],
  to: [Keyframe<P, V>],
  edited: P,
) -> Bool {
  every key in from {
    key.position == edited or any other in to { identical(other, key) }
  }
}

// One more than the base-2 logarithm of a table's size, rounded up.
spec fn search_steps(size: Size) -> Int {
  if size == 0 { 0 } else { (size - 1).bit_width() + 1 }
}

proof fn halving_takes_a_step(size: Size) {
  require size > 1

  claim search_steps(size - size / 2) == search_steps(size) - 1
}
