// Proofs about values whose components depend on each other.

part of proved

// Every claim on `Table` is proved for these too.
pub fn use_tied_types(tangled: Tangled, knotted: Knotted) {
  use_in_every_way(0.0, tangled)
  use_in_every_way(0.0, knotted)
}

// Band has no `set_component`, so a call of that would panic, as breaking its `where` would.
pub fn read_band(curve: Table<F64, Band>, position: F64, interpolation: Interpolation) -> Band {
  claim never panics

  curve.at(position, interpolation)
}

pub fn read_bands(
  curve: Table<F64, [Band; 2]>,
  position: F64,
  interpolation: Interpolation,
) -> [Band; 2] {
  claim never panics

  curve.at(position, interpolation)
}
