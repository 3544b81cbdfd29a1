// Proofs about values whose components depend on each other.

part of proved

// A value with the worst possible `set_component`, which leaves both components as whatever numbers
// the key says. Its blend is as wild.
pub data Tangled { numbers: [F64; 2], once_set: [F64; 2], once_blended: [F64; 2] }

Tangled is Value {
  component_count = 2

  fn blend(self, _to: Tangled, _fraction: F64) -> Tangled {
    Tangled { ..self, numbers: @once_blended }
  }

  fn component(self, index: Int) -> F64 { @numbers[index] }
  fn set_component(edit self, _index: Int, _number: F64) { @numbers = @once_set }
}

// The same for `with_tied_components`, which may also refuse.
pub data Knotted { numbers: [F64; 2], once_set: [F64; 2]?, once_blended: [F64; 2] }

Knotted is Value {
  component_count = 2
  has_tied_components = true

  fn blend(self, _to: Knotted, _fraction: F64) -> Knotted {
    Knotted { ..self, numbers: @once_blended }
  }

  fn component(self, index: Int) -> F64 { @numbers[index] }

  fn with_tied_components(self, _numbers: [F64]) -> Knotted? {
    Knotted { ..self, numbers: try @once_set }
  }
}

// Every claim on `Table` is proved for these too.
pub fn use_tied_types(tangled: Tangled, knotted: Knotted) {
  use_in_every_way(0.0, tangled)
  use_in_every_way(0.0, knotted)
}

// Band has no `set_component`, so a call of that would panic, as breaking its `where` would.
pub fn read_band(curve: Table<F64, Band>, position: F64, interpolation: Interpolation) -> Band {
  claim never panics

  curve.at(position, interpolation)
}

pub fn read_bands(
  curve: Table<F64, [Band; 2]>,
  position: F64,
  interpolation: Interpolation,
) -> [Band; 2] {
  claim never panics

  curve.at(position, interpolation)
}
