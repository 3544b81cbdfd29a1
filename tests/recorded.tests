// Tables have to go on giving the answers that were recorded here, bit for bit. A digest that
// changes means that some user's curve has changed too, so don't just record the new one.
import keyframes { Interpolation, Marks, Table }
import random
import vectors { Vec3, vec3 }

fn mix(mixed: u64, bits: u64) -> u64 { (mixed ^ (mixed >> 29) ^ bits) *% 0x9e37_79b9_7f4a_7c15 }

// Mixes the bits of many answers, from tables of up to 8 keys, within their ends and beyond them.
fn digest_of_unmarked_numbers(interpolation: Interpolation, scale: F64) -> u64 {
  var rng = random.new(14), mixed = u64(0)
  for round in 0..200 {
    var curve = Table<F64, F64>.new(before: :extend, after: :extend)
    for _ in 0..=round % 8 { curve.set(rng.float() * 10.0, (rng.float() - 0.5) * scale) }
    for _ in 0..50 {
      bits = curve.at(rng.float() * 12.0 - 1.0, interpolation).bits() catch :overflow { 1 }
      mixed = mix(mixed, bits)
    }
  }

  mixed
}

test digest_of_unmarked_numbers {
  :step, 1e-310    => 15213704187796040125
  :step, 100.0     => 16116526160397608979
  :step, 1.7e308   => 5015986106040804044
  :linear, 1e-310  => 5991216189433959917
  :linear, 100.0   => 7296006809409674255
  :linear, 1.7e308 => 3974863849748494618
  :cubic, 1e-310   => 18410691618074332095
  :cubic, 100.0    => 16577780321494615289
  :cubic, 1.7e308  => 18090957152669728783
}

// Mixes the bits of many answers, from tables of marked vectors, within their ends and beyond them.
fn digest_of_marked_vectors(interpolation: Interpolation) -> u64 {
  var rng = random.new(17), mixed = u64(0)
  for round in 0..200 {
    var curve = Table<F64, Vec3<F64>>.new(before: :extend, after: :extend)
    for _ in 0..=round % 8 {
      marks = Marks { interpolation: Interpolation.all.get(rng.below(6)), eased: rng.below(3) == 0 }
      curve.add(rng.float() * 10.0, vec3(rng.float(), -rng.float(), rng.float() * 1e9), marks)
    }

    for _ in 0..50 {
      value = curve.at(rng.float() * 12.0 - 1.0, interpolation)
      for number in [value.x, value.y, value.z] { mixed = mix(mixed, number.bits()) }
    }
  }

  mixed
}

test digest_of_marked_vectors {
  :step   => 15439376215173173330
  :linear => 17402325243944134064
  :cubic  => 5020865243610028087
}
