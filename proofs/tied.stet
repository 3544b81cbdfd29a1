// Proofs about values whose components depend on each other.

part of proved

// A value with the worst possible `set_component`, which leaves both components as whatever numbers
// the key says. Its blend is as wild.
pub data Tangled { numbers: [F64; 2], once_set: [F64; 2], once_blended: [F64; 2] }

Tangled is Value {
  component_count = 2

  fn blend(self, _to: Tangled, _fraction: F64) -> Tangled {
    Tangled { ..self, numbers: @once_blended }
  }

  fn component(self, index: Int) -> F64 { @numbers[index] }
  fn set_component(edit self, _index: Int, _number: F64) { @numbers = @once_set }
}

// Every claim on `Table` is proved for these too.
pub fn use_tied_types(tangled: Tangled) { use_in_every_way(0.0, tangled) }
