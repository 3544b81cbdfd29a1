// Proofs about the types that can be positions as they are.

part of proved

// A distance is the exact difference, rounded once, so no digit is lost to a coarser unit or to
// converting before subtracting. And however close two positions are, they aren't 0 apart.
pub proof fn durations_are_measured_exactly(a: Duration, b: Duration) {
  claim a.distance_to(b) == F64(b.micros() - a.micros())
  claim if a < b { a.distance_to(b) > 0.0 }
}

pub proof fn moments_are_measured_exactly(a: Moment, b: Moment) {
  claim a.distance_to(b) == F64(b.micros() - a.micros())
  claim if a < b { a.distance_to(b) > 0.0 }
}

// The prover can't follow a wider i128 into an F64, so larger Ints are left to tests.
pub proof fn ints_are_measured_exactly(a: SafeInt, b: SafeInt) {
  claim Int(a).distance_to(b) == F64(Int(b - a))
  claim if a < b { Int(a).distance_to(b) > 0.0 }
}

// The claims on `Table` share their test of a position with the code. These spell it out.
pub fn first_key(position: F64, value: F64) -> Table<F64, F64> {
  claim succeeds == (position.is_finite() and value.is_finite())

  var curve = Table<F64, F64>.new()
  curve.add(position, value)
  curve
}

pub fn first_f32_key(position: F32, value: F32) -> Table<F32, F32> {
  claim succeeds == (position.is_finite() and value.is_finite())

  var curve = Table<F32, F32>.new()
  curve.add(position, value)
  curve
}

pub fn first_whole_keys(frame: Int, time: Duration, moment: Moment) {
  claim succeeds

  _ = Table.of([Keyframe { position: frame, value: true }])
  _ = Table.of([Keyframe { position: time, value: true }])
  _ = Table.of([Keyframe { position: moment, value: true }])
}
