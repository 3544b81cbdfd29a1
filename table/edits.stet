// Making a table, and changing its keys.

part of keyframes

pub fn Table.new(before: Extrapolation = :refuse, after: Extrapolation = :refuse) -> Table<P, V> {
  claim result.keys.is_empty() and result.before == before and result.after == after
  claim result.limits is none

  Table { keys: [], before, after }
}

// Makes a table from keys in any order, in O(n log n) time.
pub fn Table.of(
  take keys: List<Keyframe<P, V>>,
  before: Extrapolation = :refuse,
  after: Extrapolation = :refuse,
) -> Table<P, V> fails KeyError {
  claim succeeds == (all_valid(old keys) and all_distinct(old keys))
  claim if succeeds {
    is_permutation(result.keys, old keys) and result.before == before and result.after == after
  }

  claim if succeeds { result.limits is none }

  // This comes before the sort, which a NaN would confuse.
  for key in keys { check_key(key.position, key.value) }

  var ordered = take keys
  ordered.sort_with((a, b) => a.position < b.position)
  prove all_valid(ordered)
  for i in 1..ordered.size {
    if not (ordered[i - 1].position < ordered[i].position) { fail :duplicate_position }
  }

  Table { keys: ordered, before, after }
}

// Adds a key at a position that has none. The keys after it have to move along, so use `Table.of`
// for a large number that are out of order.
pub fn Table.add(edit self, take position: P, take value: V, marks: Marks = Marks {})
    fails KeyError {
  claim succeeds == (is_valid_key(old position, old value) and not (old self).has_key(old position))
  claim if succeeds {
    added = Keyframe { position: old position, value: old value, marks }
    is_permutation(@keys, old @keys + [added])
  } else {
    identical(self, old self)
  }

  claim @has_same_ends(old self) and identical(@limits, old @limits)

  check_key(position, value)
  index = @count_before(position)
  if @is_key_at(index, position) { fail :duplicate_position }
  @keys.insert(index, Keyframe { position, value, marks })
}

// Adds a key with no marks, or replaces just the value of the one that's already at this position.
pub fn Table.set(edit self, take position: P, take value: V) fails KeyError {
  claim succeeds == is_valid_key(old position, old value)
  claim if succeeds {
    any key in @keys {
      key.position == old position and identical(key.value, old value)
    }
  } else {
    identical(self, old self)
  }

  claim keeps_others(old @keys, @keys, old position)
    and keeps_others(@keys, old @keys, old position)

  // Equal positions can still differ, as 0.0 and -0.0 do, and the one that was there first stays.
  claim every key in old @keys { @has_exact_position(key.position) }
  claim if succeeds and not (old self).has_key(old position) { @has_exact_position(old position) }
  claim every key in old @keys { @has_marks(key.position, key.marks) }
  claim if succeeds and not (old self).has_key(old position) { @has_marks(old position, Marks {}) }
  claim @has_same_ends(old self) and identical(@limits, old @limits)

  check_key(position, value)
  index = @count_before(position)
  if @is_key_at(index, position) {
    @keys[index].value = value
  } else {
    @keys.insert(index, Keyframe { position, value })
  }
}

// Replaces both marks of the key at a position. `Marks {}` clears them.
pub fn Table.set_marks(edit self, position: P, marks: Marks) fails MarkError {
  claim succeeds == (old self).has_key(position)
  claim if fails { identical(self, old self) }
  claim @keys.size == (old @keys).size and every i, key in old @keys {
    identical(@keys[i], if key.position == position { Keyframe { ..key, marks } } else { key })
  }

  claim @has_same_ends(old self) and identical(@limits, old @limits)

  index = @count_before(position)
  if not @is_key_at(index, position) { fail :no_key }
  @keys[index].marks = marks
}

// Removes the key at a position and returns its value, or returns none if there's no key there.
pub fn Table.remove(edit self, position: P) -> V? {
  claim (result is not none) == (old self).has_key(position)
  claim every key in old @keys {
    if key.position == position { result is some(value) and identical(value, key.value) }
  }

  claim not @has_key(position)
  claim keeps_others(old @keys, @keys, position) and keeps_others(@keys, old @keys, position)
  claim @has_same_ends(old self) and identical(@limits, old @limits)

  index = @count_before(position)
  if not @is_key_at(index, position) { return none }
  @keys.remove(index).value
}

fn check_key<P: Position, V: Value>(position: P, value: V) fails KeyError {
  if not can_have_key(position) { fail :invalid_position }
  if not can_be_stored(value) { fail :invalid_value }
}
