// This file is only here for its proofs, and the package's users can't import it.
import vectors { Vec3 }
import ./keyframes { Keyframe, Position, Table, Value }

// Two tables that hold the same keys, in any order, are the same in every bit. A read depends on
// nothing else, so they give the same curve.
proof fn same_keys_same_table<P: Position, V: Value>(a: Table<P, V>, b: Table<P, V>) {
  require is_permutation(a.keys, b.keys), a.before == b.before, a.after == b.after

  claim identical(a, b)

  permutation_sorted(a.keys, b.keys, (x, y) => x.position < y.position)
}

// Adding keys one at a time makes the same table as `Table.of` does from any shuffle of them.
fn order_is_forgotten<P: Position, V: Value>(
  keys: [Keyframe<P, V>],
  shuffled: [Keyframe<P, V>],
) -> ProofOnly<Bool> {
  proved require is_permutation(keys, shuffled)

  claim if succeeds { result }

  var one_by_one = Table<P, V>.new()
  for done, key in keys {
    invariant is_permutation(one_by_one.keys, keys[..done])
    invariant one_by_one.before == :refuse and one_by_one.after == :refuse

    one_by_one.add(key.position, key.value)
  }

  at_once = Table.of(shuffled)
  proof same_keys_same_table(one_by_one, at_once)
  proof_only(identical(one_by_one, at_once))
}

// A generic function's claims are proved for the types that it's called with.
fn edit_in_every_way<P: Position, V: Value>(position: P, value: V) {
  var curve = Table<P, V>.new()
  curve.add(position, value)
  curve.set(position, value)
  _ = curve.remove(position)
  _ = order_is_forgotten(curve.keys, curve.keys)
}

pub fn with_numbers(position: F64, value: F64) { edit_in_every_way(position, value) }
pub fn with_vectors(position: Int, value: Vec3<F64>) { edit_in_every_way(position, value) }
