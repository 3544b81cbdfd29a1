// The terms that the proofs share. They don't use the table's own code or spec functions.

part of proved

// The position is between the key at `index` and the next one.
spec fn is_in_segment<P: Position, V: Value>(curve: Table<P, V>, index: Size, position: P) -> Bool {
  index + 1 < curve.keys.size
    and curve.keys[index].position < position < curve.keys[index + 1].position
}

// The position is between the first key and the last.
spec fn is_inside<P: Position, V: Value>(curve: Table<P, V>, position: P) -> Bool {
  curve.keys.first() is some(first)
    and curve.keys.last() is some(last)
    and first.position < position < last.position
}

spec fn is_before_start<P: Position, V: Value>(curve: Table<P, V>, position: P) -> Bool {
  curve.keys.first() is some(first) and position < first.position
}

spec fn is_after_end<P: Position, V: Value>(curve: Table<P, V>, position: P) -> Bool {
  curve.keys.last() is some(last) and position > last.position
}

spec fn is_beyond_an_end<P: Position, V: Value>(curve: Table<P, V>, position: P) -> Bool {
  is_before_start(curve, position) or is_after_end(curve, position)
}

spec fn in_range(number: F64, a: F64, b: F64) -> Bool { a <= number <= b or b <= number <= a }

// The number is within the table's limits.
spec fn is_allowed<P: Position>(curve: Table<P, Wild>, number: F64) -> Bool {
  (if curve.floor() is some(floor) { floor.number <= number })
    and (if curve.ceiling() is some(ceiling) { number <= ceiling.number })
}
