// The terms that a table's claims are written in. They're never compiled, and are kept apart from
// the code that they check, even where they look alike.

part of keyframes

spec fn is_valid_key<P: Position, V: Value>(position: P, value: V) -> Bool {
  can_have_key(position) and is_valid_value(value)
}

spec fn all_valid<P: Position, V: Value>(keys: [Keyframe<P, V>]) -> Bool {
  keys.all(key => is_valid_key(key.position, key.value))
}

spec fn all_distinct<P: Position, V: Value>(keys: [Keyframe<P, V>]) -> Bool {
  every i in 0..keys.size {
    every j in 0..i { keys[j].position != keys[i].position }
  }
}

spec fn Table.has_key(self, position: P) -> Bool {
  any key in @keys { key.position == position }
}

spec fn Table.has_exact_position(self, position: P) -> Bool {
  any key in @keys { identical(key.position, position) }
}

spec fn Table.has_marks(self, position: P, marks: Marks) -> Bool {
  any key in @keys { key.position == position and key.marks == marks }
}

// The position is in a segment, or beyond an end that extends it.
spec fn Table.is_read_from(self, segment: Int, position: P) -> Bool {
  require 0 <= segment < @keys.size - 1

  from = @keys[segment]
  to = @keys[segment + 1]
  extends_back = @before == :extend and segment == 0 and not from.marks.eased
  extends_on = @after == :extend and segment == @keys.size - 2 and not to.marks.eased
  from.position < position < to.position
    or (extends_back and position < from.position)
    or (extends_on and position > to.position)
}

spec fn Table.has_same_ends(self, other: Table<P, V>) -> Bool {
  @before == other.before and @after == other.after
}

spec fn is_valid_limit<V: Value>(limit: V?) -> Bool {
  if limit is some(value) { is_valid_value(value) } else { true }
}

spec fn are_in_order<V: Value>(floor: V?, ceiling: V?) -> Bool {
  every component in 0..V.component_count {
    if floor is some(low) and ceiling is some(high) {
      low.component(component) <= high.component(component)
    }
  }
}

spec fn Table.is_within_limits(self, value: V) -> Bool {
  if @limits is some(limits) {
    every component in 0..V.component_count { limits.allows(value.component(component), component) }
  } else {
    true
  }
}

spec fn Limits.allows(self, number: F64, component: Int) -> Bool {
  require 0 <= component < V.component_count

  (if @floor is some(floor) { floor.component(component) <= number })
    and (if @ceiling is some(ceiling) { number <= ceiling.component(component) })
}

spec fn Table.has_keys_around(self, gap: Size) -> Bool { 0 < gap < @keys.size }

// If a gap is between two keys, the value is in their range.
spec fn Table.is_in_range_at(self, value: V, gap: Size) -> Bool {
  if @has_keys_around(gap) { is_between(value, @keys[gap - 1].value, @keys[gap].value) }
}

// A gap is beyond an end, or between two keys that are within the limits.
spec fn Table.limits_win_at(self, gap: Size) -> Bool {
  if @has_keys_around(gap) {
    @is_within_limits(@keys[gap - 1].value) and @is_within_limits(@keys[gap].value)
  }
}

// A read in a gap may return this number as a component.
spec fn Table.is_settled(self, number: F64, component: Int, gap: Size) -> Bool {
  require 0 <= component < V.component_count

  number.is_finite()
    and (if @has_keys_around(gap) {
      from = @keys[gap - 1].value.component(component)
      to = @keys[gap].value.component(component)
      from <= number <= to or to <= number <= from
    })
    and (if @limits is some(limits) and @limits_win_at(gap) { limits.allows(number, component) })
}

spec fn Table.are_all_settled(self, value: V, gap: Size) -> Bool {
  every component in 0..V.component_count {
    @is_settled(value.component(component), component, gap)
  }
}

// Every key of one list is in the other, unless it's at the position that was edited.
spec fn keeps_others<P: Position, V: Value>(
  from: [Keyframe<P, V>],
  to: [Keyframe<P, V>],
  edited: P,
) -> Bool {
  every key in from {
    key.position == edited or any other in to { identical(other, key) }
  }
}

// One more than the base-2 logarithm of a table's size, rounded up.
spec fn search_steps(size: Size) -> Int {
  if size == 0 { 0 } else { (size - 1).bit_width() + 1 }
}

proof fn halving_takes_a_step(size: Size) {
  require size > 1

  claim search_steps(size - size / 2) == search_steps(size) - 1
}
