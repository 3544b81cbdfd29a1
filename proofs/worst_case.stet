// Types that behave as badly as a user's own could, so that a proof about them covers much more.

part of proved

// A position with the worst possible measure. Each one holds the bits of its distance from any
// other, and a proof covers every table, so each distance that a read asks for can be any F64.
pub data Unruly { place: Int, distance: u64, half: u64 }
Unruly is Ordered

Unruly is Position {
  fn distance_to(self, later: Unruly) -> F64 {
    if self == later { 0.0 } else { F64.from_bits(later.distance) }
  }

  fn half_distance_to(self, later: Unruly) -> F64 { F64.from_bits(later.half) }
}

// A value with the worst possible blend, which returns whatever number the key says. Each key also
// names a number that its check refuses, so any step of a read can be the one that's invalid.
pub data Wild { number: F64, answer: F64, banned: F64 }

Wild is Value {
  component_count = 1

  fn blend(self, _to: Wild, _fraction: F64) -> Wild { Wild { ..self, number: @answer } }
  fn is_valid_in_table(self) -> Bool { @number != @banned }
  fn component(self, _index: Int) -> F64 { @number }
  fn set_component(edit self, _index: Int, number: F64) { @number = number }
}

// A value with the worst possible `set_component`, which leaves both components as whatever numbers
// the key says. Its blend is as wild.
pub data Tangled { numbers: [F64; 2], once_set: [F64; 2], once_blended: [F64; 2] }

Tangled is Value {
  component_count = 2

  fn blend(self, _to: Tangled, _fraction: F64) -> Tangled {
    Tangled { ..self, numbers: @once_blended }
  }

  fn component(self, index: Int) -> F64 { @numbers[index] }
  fn set_component(edit self, _index: Int, _number: F64) { @numbers = @once_set }
}

// The same for `with_tied_components`, which may also refuse.
pub data Knotted { numbers: [F64; 2], once_set: [F64; 2]?, once_blended: [F64; 2] }

Knotted is Value {
  component_count = 2
  has_tied_components = true

  fn blend(self, _to: Knotted, _fraction: F64) -> Knotted {
    Knotted { ..self, numbers: @once_blended }
  }

  fn component(self, index: Int) -> F64 { @numbers[index] }

  fn with_tied_components(self, _numbers: [F64]) -> Knotted? {
    Knotted { ..self, numbers: try @once_set }
  }
}
