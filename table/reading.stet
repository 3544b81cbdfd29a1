// Reading a table, and the curve between two keys.
//
// The parts of a read that are inline, here and in other files, would slow it by a tenth or more as
// calls.

part of keyframes

// Reads the curve at any position, in O(log n) time. A segment follows `interpolation` unless its
// key has one of its own, but a step read ignores all marks.
//
// A component that would be beyond a limit stops at it. But a key that's outside the limits still
// reads back exactly, as does a step from it to the next key, and a read between two keys stays in
// their range. A read that fails without limits fails in the same way with them, even if it's only
// too large for its type.
pub fn Table.at(self, position: P, interpolation: Interpolation) -> V fails ReadError {
  // This mustn't be inline, or each of a program's reads gets a copy of all of its inline parts.
  // test/build_size.sh checks that.

  // A record that holds a NaN isn't equal to itself, but its other fields can still put it in
  // order.
  spec is_a_place = position == position
  spec is_flat = interpolation == :step or @keys.size == 1

  claim every key in @keys {
    if key.position == position { succeeds and identical(result, key.value) }
  }

  claim every i in 1..@keys.size {
    if is_a_place and @keys[i - 1].position < position < @keys[i].position {
      (if succeeds { is_between(result, @keys[i - 1].value, @keys[i].value) })
        and (if interpolation == :step or @keys[i - 1].marks.interpolation == :step {
          succeeds and identical(result, @keys[i - 1].value)
        })
    }
  }

  claim if @keys.first() is some(first) and is_a_place and position < first.position {
    starts_flat = is_flat or first.marks.eased or first.marks.interpolation == :step
    (if @before == :refuse { fails :before_start })
      and (if @before == :hold or (@before == :extend and starts_flat) {
        if @is_within_limits(first.value) { succeeds and identical(result, first.value) }
      })
  }

  claim if @keys.last() is some(last) and is_a_place and position > last.position {
    ends_flat = is_flat or last.marks.eased or @keys[@keys.size - 2].marks.interpolation == :step
    (if @after == :refuse { fails :after_end })
      and (if @after == :hold or (@after == :extend and ends_flat) {
        if @is_within_limits(last.value) { succeeds and identical(result, last.value) }
      })
  }

  // A read is within the limits, unless it's at or beside a key that isn't.
  claim if succeeds
      and (position < @keys[0].position or position > @keys[@keys.size - 1].position) {
    @is_within_limits(result)
  }

  claim every i in 1..@keys.size {
    if succeeds and @keys[i - 1].position < position < @keys[i].position {
      if @is_within_limits(@keys[i - 1].value) and @is_within_limits(@keys[i].value) {
        @is_within_limits(result)
      }
    }
  }

  // A read is refused for these reasons only when they're true.
  claim (fails :empty) == @keys.is_empty()
  claim (fails :invalid_position) == (not @keys.is_empty() and not is_a_place)
  claim if fails :before_start { @before == :refuse and position < @keys[0].position }
  claim if fails :after_end {
    @after == :refuse and position > @keys[@keys.size - 1].position
  }

  claim if fails :no_components {
    V.component_count == 0 and interpolation != :step and any i in 0..@keys.size - 1 {
      @is_read_from(i, position) and (@keys[i].marks.interpolation else interpolation) == :cubic
    }
  }

  claim if succeeds { is_valid_value(result) }

  // The count is exact, so that a search which went around `is_before` wouldn't meet it.
  claim is_before.calls.size == if is_a_place { search_steps(@keys.size) } else { 0 }

  if @keys.is_empty() { fail :empty }
  if position != position { fail :invalid_position }

  // A position that isn't a key's is in the gap that has this many keys before it.
  gap = @count_before(position)
  if @is_key_at(gap, position) { return @keys[gap].value }

  value = (if gap == 0 {
    @before_start(position, interpolation)
  } else if gap == @keys.size {
    @after_end(position, interpolation)
  } else {
    @between(gap - 1, position, interpolation)
  }) catch Overflow(_) {
    fail :overflow
  }

  // The limits come last, so that they can't hide a failure or steer a blend.
  if @limits is none { return value }
  @limited(value, gap, interpolation) catch Overflow(_) { fail :overflow }
}

// The value at a position that's inside a segment.
inline fn Table.between(self, segment: Int, position: P, requested: Interpolation) -> V {
  require 0 <= segment < @keys.size - 1

  from = @keys[segment]
  to = @keys[segment + 1]
  interpolation = from.interpolation_in(requested)
  if interpolation == :step { return from.value }
  check_components<V>(interpolation)

  // A measure that rounds can put a position a little further away than the next key.
  fraction = min(ratio(from.position, position, from.position, to.position), 1.0)
  var value = from.value.blend(to.value, cubic.ease(fraction, from.marks.eased, to.marks.eased))
  if interpolation == :cubic {
    @set_cubic_components(edit value, segment, fraction, requested)
  }

  confine(edit value, from.value, to.value)
  prove is_between(value, from.value, to.value)
  check_blended(value)
  value
}

// Slopes depend only on the four nearest keys, and are worked out for each read. So there's nothing
// for an edit to keep up to date, and nothing that could remember the order of the edits.
inline fn Table.set_cubic_components(
  self,
  edit value: V,
  segment: Int,
  fraction: F64,
  requested: Interpolation,
) {
  require 0 <= segment < @keys.size - 1

  from = @keys[segment]
  to = @keys[segment + 1]
  before = if from.marks.eased { none } else { @neighbour(segment - 1, segment, requested) }
  after = if to.marks.eased { none } else { @neighbour(segment + 1, segment, requested) }

  var setter = Setter {}
  for component in 0..V.component_count {
    start = from.value.component(component)
    finish = to.value.component(component)

    var start_slope = cubic.lone_slope(from.marks.eased)
    var finish_slope = cubic.lone_slope(to.marks.eased)
    if before is some(other) {
      start_slope = cubic.slope(@keys[segment - 1].value.component(component), start, finish, other)
    }

    if after is some(other) {
      finish_slope =
        cubic.slope(@keys[segment + 2].value.component(component), finish, start, other)
    }

    progress = cubic.progress(fraction, start_slope, finish_slope)
    setter.set(edit value, component, numbers.lerp(start, finish, progress))
  }

  setter.finish(edit value)
}

// A segment as it's seen by the cubic beside it, in the segment `own`. A cut is no more a neighbour
// than the table's end is, so nothing across it is measured or read.
fn Table.neighbour(self, segment: Int, own: Int, requested: Interpolation) -> cubic.Neighbour? {
  require 0 <= own < @keys.size - 1

  claim if succeeds and result is not none { 0 <= segment < @keys.size - 1 }

  if not @has_slope(segment, requested) { return none }
  is_linear = @keys[segment].interpolation_in(requested) == :linear
  cubic.Neighbour { width: @relative_width(segment, own), is_linear }
}

fn check_components<V: Value>(interpolation: Interpolation) {
  if interpolation == :cubic and V.component_count == 0 { fail ReadError.no_components }
}

// This comes last, so that it sees the finished value, and any other failure keeps its own reason.
fn check_blended<V: Value>(value: V) {
  if not value.is_valid_in_table() { fail ReadError.invalid_value }
}
