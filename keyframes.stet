// A table of values at ordered positions, which supplies the values in between.

pub module

// The errors, and the traits that a user's own types need.
part errors, position, value

// The table's methods.
part table/edits, table/reading, table/ends, table/limits, table/segments, table/search, table/specs

// The standard values, and the table's work on the components of any value.
part values/standard, values/components, values/specs

import type_parts { Array }
import vectors { Vec2, Vec3, Vec4 }
import ./cubic
import ./numbers

pub data Keyframe<P: Position, V: Value> { position: P, value: V, marks: Marks = Marks {} }

// What a key says about the curve beside it. A step read ignores both marks.
pub data Marks {
  interpolation: Interpolation? = none,  // From this key to the next. With none, it's the read's.
  eased: Bool = false,                   // The curve comes to rest at this key, on both sides.
}

// How a curve gets from one key to the next.
pub type Interpolation =
  | step    // Keeps a key's value until the next key.
  | linear  // Blends the two values, in proportion to the distance covered.
  | cubic   // Takes each numeric component along a smooth curve that never overshoots.

// What a curve does beyond one of its ends.
pub type Extrapolation =
  | hold    // Keeps the end key's value.
  | extend  // Continues the curve's slope. A step, an eased key and a lone key have none, so hold.
  | refuse  // Fails with `:before_start` or `:after_end`.

// The numbers that a curve's components stop at. The rest of a limit's value has no effect.
pub data Limits<V: Value> { floor: V?, ceiling: V? }

pub type Table<P: Position, V: Value> {
  pub readonly keys: List<Keyframe<P, V>>,
  pub before: Extrapolation,
  pub after: Extrapolation,

  // This is none if there's neither limit. It's boxed so that a value can hold a table of its own
  // type.
  pub readonly limits: Box<Limits<V>>? = none,
}
  // The keys are in order of position, with no two at the same one.
  claim every i in 0..@keys.size {
    every j in 0..i { @keys[j].position < @keys[i].position }
  }
  claim all_valid(@keys)
  claim if @limits is some(limits) {
    (limits.floor is not none or limits.ceiling is not none)
      and is_valid_limit(limits.floor)
      and is_valid_limit(limits.ceiling)
      and are_in_order(limits.floor, limits.ceiling)
  }
