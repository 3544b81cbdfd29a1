// Times reads at random positions, in tables of growing size.
import keyframes { Interpolation, Keyframe, Table }
import random

const reads = 1_000_000

fn main() {
  var rng = random.new(1)
  for size in [10, 1_000, 100_000, 10_000_000] {
    var keys = List.filled_by(size, i => Keyframe { position: F64(i), value: rng.float() })
    rng.shuffle(edit keys)
    building = Clock.monotonic()
    curve = Table.of(keys)
    Console.print("{size.with_commas()} keys, built in {Clock.monotonic() - building}")

    places = List.filled_by(reads, _ => rng.float() * F64(size - 1))
    for interpolation in Interpolation.all {
      reading = Clock.monotonic()
      var total = 0.0
      for place in places { total += curve.at(place, interpolation) }
      nanoseconds = (Clock.monotonic() - reading).micros() * 1000 / reads

      // Printing the mean keeps the reads from being optimized away.
      mean = total / F64(reads)
      Console.print("  {interpolation}: {nanoseconds} ns a read (mean {mean.to_fixed(3)})")
    }
  }
}
