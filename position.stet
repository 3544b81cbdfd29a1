// What a table needs of its positions, and the types that can be positions as they are.

// A place along a curve, such as a time, a frame number or a sensor's reading. Keys are kept in the
// order of the type's `<`.
pub trait Position: Ordered + Copy + Owned {
  // How far it is from here to a position that isn't earlier. The unit is yours to choose, since a
  // table only divides one distance by another.
  distance_to(self, later: Self) -> F64 uses nothing
}

F64 is Position {
  fn distance_to(self, later: F64) -> F64 { later - self }
}

// Subtracting before converting keeps large neighbours, such as times in nanoseconds, apart.
Int is Position {
  fn distance_to(self, later: Int) -> F64 { F64(i128(later) - i128(self)) }
}

// A key needs a position that can be ordered and measured from. That rules out NaN and the
// infinities, and whatever a type's own measure doesn't cover, such as 0 on a logarithmic scale.
pub fn can_have_key<P: Position>(position: P) -> Bool {
  position == position and position.distance_to(position) == 0.0
}
