// What a table needs of its positions, and the types that can be positions as they are.

part of keyframes

// A place along a curve, such as a time, a frame number or a sensor's reading. Keys are kept in the
// order of the type's `<`.
pub trait Position: Ordered + Copy + Owned {
  // How far it is from here to a position that isn't earlier. The unit is yours to choose, since a
  // table only divides one distance by another. A key can be at any position that's 0 from itself,
  // even an infinite one.
  distance_to(self, later: Self) -> F64 uses nothing

  // Half of that, which is only asked for when a distance is infinite. A type needs its own only if
  // its positions can be further apart than the largest F64.
  half_distance_to(self, later: Self) -> F64 uses nothing { @distance_to(later) / 2.0 }
}

F64 is Position {
  fn distance_to(self, later: F64) -> F64 { later - self }
  fn half_distance_to(self, later: F64) -> F64 { later / 2.0 - self / 2.0 }
}

F32 is Position {
  fn distance_to(self, later: F32) -> F64 { F64(later) - F64(self) }
}

// Subtracting before converting keeps large neighbours, such as times in nanoseconds, apart.
Int is Position {
  fn distance_to(self, later: Int) -> F64 { F64(i128(later) - i128(self)) }
}

Duration is Position {
  fn distance_to(self, later: Duration) -> F64 { F64(later.micros() - @micros()) }
}

Moment is Position {
  fn distance_to(self, later: Moment) -> F64 { F64(later.micros() - @micros()) }
}

// A key needs a position that can be ordered and measured from. That rules out NaN, and whatever
// the type's own measure doesn't cover, such as a plain infinity, or 0 on a logarithmic scale.
fn can_have_key<P: Position>(position: P) -> Bool {
  position == position and position.distance_to(position) == 0.0
}

// Divides the distance from `start` to `end` by that from `unit_start` to `unit_end`. It returns
// none if either is negative or can't be measured, or if the second is 0.
fn distance_ratio<P: Position>(start: P, end: P, unit_start: P, unit_end: P) -> F64? {
  claim if result is some(quotient) { quotient >= 0.0 }

  length = start.distance_to(end)
  unit = unit_start.distance_to(unit_end)
  if not (length >= 0.0 and unit > 0.0) { return none }
  if length.is_finite() and unit.is_finite() { return length / unit }

  half_length = start.half_distance_to(end)
  half_unit = unit_start.half_distance_to(unit_end)
  if not (half_length >= 0.0 and half_unit > 0.0) { return none }
  if half_length.is_finite() and half_unit.is_finite() { half_length / half_unit } else { none }
}
