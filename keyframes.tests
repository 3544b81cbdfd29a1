const not_finite: List<F64> = [F64.nan(), F64.infinity(), -F64.infinity()]

fn keys_of(pairs: [(F64, F64)]) -> List<Keyframe<F64, F64>> {
  pairs.map(((position, value)) => Keyframe { position, value })
}

test "keys are kept in order of position" {
  var curve = Table<F64, F64>.new()
  curve.add(2.0, 20.0)
  curve.add(-1.0, 5.0)
  curve.add(0.5, 7.0)
  expect curve.keys == keys_of([(-1.0, 5.0), (0.5, 7.0), (2.0, 20.0)])
  expect Table.of(keys_of([(2.0, 20.0), (-1.0, 5.0), (0.5, 7.0)])).keys == curve.keys
}

test "only set replaces a key, and 0 and -0 are one position" {
  var curve = Table.of(keys_of([(0.0, 1.0)]))
  zero = each(0.0, -0.0)
  expect curve.add(zero, 2.0) fails :duplicate_position
  expect Table.of(keys_of([(0.0, 1.0), (5.0, 1.0), (zero, 1.0)])) fails :duplicate_position
  expect curve.keys == keys_of([(0.0, 1.0)])
  curve.set(zero, 2.0)
  expect curve.keys == keys_of([(0.0, 2.0)])
}

test "a key that isn't finite is refused, and changes nothing" {
  var curve = Table.of(keys_of([(0.0, 1.0)]))
  bad = each(not_finite)
  expect curve.add(bad, 1.0) fails :invalid_position
  expect curve.set(bad, 1.0) fails :invalid_position
  expect Table.of(keys_of([(0.0, 1.0), (bad, 1.0)])) fails :invalid_position
  expect curve.add(1.0, bad) fails :invalid_value
  expect curve.set(0.0, bad) fails :invalid_value
  expect Table.of(keys_of([(0.0, 1.0), (1.0, bad)])) fails :invalid_value
  expect curve.remove(bad) is none
  expect curve.keys == keys_of([(0.0, 1.0)])
}

// With so few positions, steps often meet at the same one.
type Frame = Int where -3 <= it <= 3
type Edit = add(Frame, i8) | set(Frame, i8) | remove(Frame)

test "edits agree with a Map" (edits: List<Edit>) {
  var curve = Table<Int, F64>.new(), model = Map<Int, F64>()
  for step in edits {
    match step {
      :add(frame, value) if model.has(frame) => {
        expect curve.add(frame, F64(value)) fails :duplicate_position
      }
      :add(frame, value) => {
        curve.add(frame, F64(value))
        model[frame] = F64(value)
      }
      :set(frame, value) => {
        curve.set(frame, F64(value))
        model[frame] = F64(value)
      }
      :remove(frame) => expect curve.remove(frame) == model.swap_remove(frame)
    }

    expect curve.keys.map(key => key.position) == model.keys().sorted()
    expect curve.keys.all(key => model.get(key.position) == key.value)
  }
}
