// No value on one side of a cut's jump affects a read on the other side.

part of proved

// A table can only look at a value through its type's methods. None of them changes a Wild's
// `banned`, so here it's a tag, which is on just the values across the jump at the key `jump`.
pub fn read_beside_cut(
  curve: Table<Unruly, Wild>,
  jump: Size,
  tag: F64,
  position: Unruly,
  interpolation: Interpolation,
) -> Wild {
  proved require 0 < jump < curve.keys.size, curve.keys[jump - 1].marks.interpolation == :step
  proved require every i, key in curve.keys {
    is_across = (i < jump) != (position < curve.keys[jump].position)
    is_across == (key.value.banned == tag)
  }

  // A limit isn't on either side.
  proved require if curve.floor() is some(floor) { floor.banned != tag }
  proved require if curve.ceiling() is some(ceiling) { ceiling.banned != tag }

  claim before Wild.blend(from, to, _) { from.banned != tag and to.banned != tag }
  claim before Wild.component(value, _) { value.banned != tag }
  claim before Wild.set_component(value, _, _) { value.banned != tag }
  claim before Wild.is_valid_in_table(value) { value.banned != tag }
  claim if succeeds { result.banned != tag }

  curve.at(position, interpolation)
}
