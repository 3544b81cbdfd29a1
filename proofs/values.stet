// The claims on `Table.at` see a value through its `component` method. These compare the value's
// own numbers, so they would catch a mistake in that too.

part of proved

fn read_number<V: Value + Number>(
  curve: Table<F64, V>,
  index: Size,
  position: F64,
  interpolation: Interpolation,
) -> V {
  claim if succeeds and is_in_segment(curve, index, position) {
    in_range(F64(result), F64(curve.keys[index].value), F64(curve.keys[index + 1].value))
  }

  curve.at(position, interpolation)
}

pub fn read_numbers(position: F64) {
  _ = read_number(Table<F64, F64>.new(), 0, position, :cubic)
  _ = read_number(Table<F64, F32>.new(), 0, position, :cubic)
  _ = read_number(Table<F64, u8>.new(), 0, position, :cubic)
}

// This compares whole numbers, so it doesn't rely on their being exact as F64s.
pub fn read_whole_number(
  curve: Table<Int, SafeInt>,
  index: Size,
  frame: Int,
  interpolation: Interpolation,
) -> SafeInt {
  proved require is_in_segment(curve, index, frame)

  spec from = curve.keys[index].value
  spec to = curve.keys[index + 1].value

  claim if succeeds { from <= result <= to or to <= result <= from }

  value = curve.at(frame, interpolation)
  proof same_order_as_floats(from, value, to)
  proof same_order_as_floats(to, value, from)
  value
}

proof fn same_order_as_floats(low: SafeInt, middle: SafeInt, high: SafeInt) {
  claim if F64(low) <= F64(middle) <= F64(high) { low <= middle <= high }
}

pub fn read_vec2(
  curve: Table<Int, Vec2<F32>>,
  index: Size,
  frame: Int,
  interpolation: Interpolation,
) -> Vec2<F32> {
  proved require is_in_segment(curve, index, frame)

  spec from = curve.keys[index].value
  spec to = curve.keys[index + 1].value

  claim if succeeds {
    in_range(F64(result.x), F64(from.x), F64(to.x))
      and in_range(F64(result.y), F64(from.y), F64(to.y))
  }

  curve.at(frame, interpolation)
}

pub fn read_vec3(
  curve: Table<Int, Vec3<F64>>,
  index: Size,
  frame: Int,
  interpolation: Interpolation,
) -> Vec3<F64> {
  proved require is_in_segment(curve, index, frame)

  spec from = curve.keys[index].value
  spec to = curve.keys[index + 1].value

  claim if succeeds {
    in_range(result.x, from.x, to.x)
      and in_range(result.y, from.y, to.y)
      and in_range(result.z, from.z, to.z)
  }

  curve.at(frame, interpolation)
}

pub fn read_vec4(
  curve: Table<Int, Vec4<F64>>,
  index: Size,
  frame: Int,
  interpolation: Interpolation,
) -> Vec4<F64> {
  proved require is_in_segment(curve, index, frame)

  spec from = curve.keys[index].value
  spec to = curve.keys[index + 1].value

  claim if succeeds {
    in_range(result.x, from.x, to.x)
      and in_range(result.y, from.y, to.y)
      and in_range(result.z, from.z, to.z)
      and in_range(result.w, from.w, to.w)
  }

  curve.at(frame, interpolation)
}

pub fn read_array(
  curve: Table<Int, [F64; 3]>,
  index: Size,
  frame: Int,
  interpolation: Interpolation,
) -> [F64; 3] {
  proved require is_in_segment(curve, index, frame)

  spec from = curve.keys[index].value
  spec to = curve.keys[index + 1].value

  claim if succeeds {
    every i in 0..3 { in_range(result[i], from[i], to[i]) }
  }

  curve.at(frame, interpolation)
}
