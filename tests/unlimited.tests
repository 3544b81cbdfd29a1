// A table with no limits has to give the answers that it gave before there were limits.
import keyframes { Interpolation, Marks, Table }
import random
import vectors { Vec3, vec3 }

// Mixes the bits of many answers, from tables of marked vectors, within their ends and beyond them.
fn digest(interpolation: Interpolation) -> u64 {
  var rng = random.new(17), mixed = u64(0)
  for round in 0..200 {
    var curve = Table<F64, Vec3<F64>>.new(before: :extend, after: :extend)
    for _ in 0..=round % 8 {
      marks = Marks { interpolation: Interpolation.all.get(rng.below(6)), eased: rng.below(3) == 0 }
      curve.add(rng.float() * 10.0, vec3(rng.float(), -rng.float(), rng.float() * 1e9), marks)
    }

    for _ in 0..50 {
      value = curve.at(rng.float() * 12.0 - 1.0, interpolation)
      for number in [value.x, value.y, value.z] {
        mixed = (mixed ^ (mixed >> 29) ^ number.bits()) *% 0x9e37_79b9_7f4a_7c15
      }
    }
  }

  mixed
}

// These were recorded from the last version that had no limits.
test digest {
  :step   => 15439376215173173330
  :linear => 17402325243944134064
  :cubic  => 5020865243610028087
}
