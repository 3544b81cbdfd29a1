// Ways to make a table, for the tests in this folder.
import keyframes { Keyframe, Marks, Position, Table, Value }

pub const eased = Marks { eased: true }

pub fn key<P: Position, V: Value>(
  take position: P,
  take value: V,
  marks: Marks = Marks {},
) -> Keyframe<P, V> {
  Keyframe { position, value, marks }
}

// A table whose ends both extend.
pub fn extending<P: Position, V: Value>(take keys: List<Keyframe<P, V>>) -> Table<P, V> {
  Table.of(keys, before: :extend, after: :extend)
}

// The same, with a key at 0 and at each multiple of `spacing`, until the values run out.
pub fn spaced<V: Value, P: Position + Number>(values: [V], spacing: P) -> Table<P, V> {
  var curve = extending<P, V>([]), position = spacing - spacing
  for value in values {
    curve.add(position, value)
    position += spacing
  }

  curve
}
