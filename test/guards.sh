#!/bin/sh
# Adding the package, or proving a program that uses it, warns of no guard in it.
. test/new_project.sh

if grep 'could panic' add_report; then exit 1; fi

{
  echo 'import local/keyframes { Table }'
  echo 'fn main() {'
  echo '  var curve = Table<F64, F64>.new(before: :extend, after: :extend), total = 0.0'
  for n in 0 1 2 3; do echo "  curve.add($((n * 6)).0, $((n * n)).0)"; done
  for n in $(seq 20); do echo "  total += curve.at($n.5, :cubic)"; done
  echo '  Console.print("{total}")'
  echo '}'
} > numbers.stet

cat > every_call.stet <<'END'
import local/keyframes { Interpolation, Keyframe, Marks, Position, Table, Value }
import vectors { Vec2, Vec3, Vec4 }

fn use_every_call<P: Position, V: Value>(places: [P], value: V) {
  var curve = Table.of(places.map(position => Keyframe { position, value }), :extend, :extend)
  curve.set_limits(value, curve.floor() else curve.ceiling())
  for place in places {
    _ = curve.remove(place)
    for interpolation in Interpolation.all { _ = curve.at(place, interpolation) }
    curve.add(place, value)
    curve.set(place, value)
    curve.set_marks(place, Marks { eased: true })
  }
}

fn main() {
  use_every_call([0.0, 1.0], 0.0)
  use_every_call([F32(0.0), F32(1.0)], Vec2<F32>.zero())
  use_every_call([0s, 1s], u8(0))
  use_every_call([Moment.epoch()], [Vec3<F64>.zero(); 4])
  use_every_call([0, 1], Vec4<F64>.zero())
  use_every_call<Int, SafeInt>([0, 1], 0)
  use_every_call<Int, Text>([0, 1], "")
  use_every_call([0, 1], [true, false])
}
END

for program in numbers.stet every_call.stet; do
  stet prove "$program" > report 2>&1 || { cat report; exit 1; }
  if grep 'could panic' report; then exit 1; fi
done
