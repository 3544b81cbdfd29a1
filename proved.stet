// This file is only here for its proofs, and the package's users can't import it.

// What the proofs share.
part proofs/terms, proofs/worst_case

// The proofs, by subject.
part proofs/cuts, proofs/limits, proofs/own_types, proofs/positions, proofs/success
part proofs/tied, proofs/values

import vectors { Vec2, Vec3, Vec4 }
import ./cubic
import ./demo/camera { Camera }
import ./demo/readme_types { Band, Hertz, Phase }
import ./keyframes { Interpolation, Keyframe, Marks, Position, ReadError, Table, Value }

// Two tables that hold the same keys, in any order, and have the same ends and limits, are the same
// in every bit. A read depends on nothing else, so they give the same curve.
proof fn same_keys_same_table<P: Position, V: Value>(a: Table<P, V>, b: Table<P, V>) {
  require is_permutation(a.keys, b.keys), a.before == b.before, a.after == b.after
  require identical(a.limits, b.limits)

  claim identical(a, b)

  permutation_sorted(a.keys, b.keys, (x, y) => x.position < y.position)
}

// Adding keys one at a time makes the same table as `Table.of` does from any shuffle of them.
fn order_is_forgotten<P: Position, V: Value>(
  keys: [Keyframe<P, V>],
  shuffled: [Keyframe<P, V>],
) -> ProofOnly<Bool> {
  proved require is_permutation(keys, shuffled)

  claim if succeeds { result }

  var one_by_one = Table<P, V>.new()
  for done, key in keys {
    invariant is_permutation(one_by_one.keys, keys[..done])

    one_by_one.add(key.position, key.value, key.marks)
  }

  at_once = Table.of(shuffled)
  proof same_keys_same_table(one_by_one, at_once)
  proof_only(identical(one_by_one, at_once))
}

// A generic function's claims are proved for the types that it's called with.
fn use_in_every_way<P: Position, V: Value>(position: P, value: V) {
  var curve = Table<P, V>.new()
  curve.add(position, value)
  curve.set(position, value)
  curve.set_marks(position, Marks { eased: true })
  curve.set_limits(value, value)
  _ = curve.at(position, :cubic)
  _ = curve.remove(position)
  _ = order_is_forgotten(curve.keys, curve.keys)
}

// Between them, these have each kind of position and value that the package supports.
pub fn use_standard_types(time: Duration, moment: Moment) {
  use_in_every_way(0.0, 0.0)
  use_in_every_way(F32(0.0), F32(0.0))
  use_in_every_way(time, u8(0))
  use_in_every_way(moment, 0.0)
  use_in_every_way<Int, SafeInt>(0, 0)
  use_in_every_way(0, Vec2<F32>.zero())
  use_in_every_way(0.0, Vec3<F64>.zero())
  use_in_every_way(0, Vec4<F64>.zero())
  use_in_every_way(0, [0.0; 3])
  use_in_every_way(0, true)
  use_in_every_way<Int, Text>(0, "")
}

fn read_safely<V: Value>(curve: Table<F64, V>, position: F64, interpolation: Interpolation) -> V {
  claim never panics
  claim never fails :invalid_value  // These types have no check.

  curve.at(position, interpolation)
}

pub fn read_numbers_and_vectors(position: F64) {
  _ = read_safely(Table<F64, F64>.new(), position, :cubic)
  _ = read_safely(Table<F64, Vec3<F64>>.new(), position, :cubic)
}
