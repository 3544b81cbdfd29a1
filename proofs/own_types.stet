// Proofs about tables of a user's own types.

part of proved

// A position with the worst possible measure. Each one holds the bits of its distance from any
// other, and a proof covers every table, so each distance that a read asks for can be any F64.
pub data Unruly { place: Int, distance: u64, half: u64 }
Unruly is Ordered

Unruly is Position {
  fn distance_to(self, later: Unruly) -> F64 {
    if self == later { 0.0 } else { F64.from_bits(later.distance) }
  }

  fn half_distance_to(self, later: Unruly) -> F64 { F64.from_bits(later.half) }
}

// A value with the worst possible blend, which returns whatever number the key says.
pub data Wild { number: F64, answer: F64 }

Wild is Value {
  component_count = 1

  fn blend(self, _to: Wild, _fraction: F64) -> Wild { Wild { ..self, number: @answer } }
  fn component(self, _index: Int) -> F64 { @number }
  fn set_component(edit self, _index: Int, number: F64) { @number = number }
}

// Whatever the measure says, a blend gets a fraction from 0 to 1 between keys, and beyond an end
// it gets a finite one that isn't positive.
pub fn read_by_any_measure(
  curve: Table<Unruly, Wild>,
  position: Unruly,
  interpolation: Interpolation,
) -> Wild {
  claim before Wild.blend(_, _, fraction) {
    if is_inside(curve, position) {
      0.0 <= fraction <= 1.0
    } else {
      fraction <= 0.0 and fraction.is_finite()
    }
  }

  curve.at(position, interpolation)
}

spec fn is_inside<P: Position, V: Value>(curve: Table<P, V>, position: P) -> Bool {
  curve.keys.first() is some(first)
    and curve.keys.last() is some(last)
    and first.position < position < last.position
}
