// A table with no marks has to give the answers that it gave before there were marks.
import keyframes { Interpolation, Table }
import random

// Mixes the bits of many answers, from tables of up to 8 keys, within their ends and beyond them.
fn digest(interpolation: Interpolation, scale: F64) -> u64 {
  var rng = random.new(14), mixed = u64(0)
  for round in 0..200 {
    var curve = Table<F64, F64>.new(before: :extend, after: :extend)
    for _ in 0..=round % 8 { curve.set(rng.float() * 10.0, (rng.float() - 0.5) * scale) }
    for _ in 0..50 {
      bits = curve.at(rng.float() * 12.0 - 1.0, interpolation).bits() catch :overflow { 1 }
      mixed = (mixed ^ (mixed >> 29) ^ bits) *% 0x9e37_79b9_7f4a_7c15
    }
  }

  mixed
}

// These were recorded from the last version that had no marks.
test digest {
  :step, 1e-310    => 15213704187796040125
  :step, 100.0     => 16116526160397608979
  :step, 1.7e308   => 5015986106040804044
  :linear, 1e-310  => 5991216189433959917
  :linear, 100.0   => 7296006809409674255
  :linear, 1.7e308 => 3974863849748494618
  :cubic, 1e-310   => 18410691618074332095
  :cubic, 100.0    => 16577780321494615289
  :cubic, 1.7e308  => 18090957152669728783
}
