#!/bin/sh
# A program with many calls of the package stays small, and so is quick to build.
. test/new_project.sh

# Prints the size of a program that repeats a statement 100 times, with N counting up.
size_with() {
  {
    echo 'import local/keyframes { Table }'
    echo 'import vectors { Vec3, vec3 }'
    echo 'fn main() {'
    echo '  var curve = Table<F64, [Vec3<F64>; 4]>.new(:extend, :extend), total = 0.0'
    for n in 0 1 2 3; do echo "  curve.add($((n * 30)).0, [vec3($((n * n)).0, 1.0, 2.0); 4])"; done
    for n in $(seq 100); do echo "  $1" | sed "s/N/$n/g"; done
    echo '  total += curve.at(0.25, :cubic)[0].x'
    echo '  Console.print("{total}")'
    echo '}'
  } > main.stet

  stet build main.stet -o program >&2 && wc -c < program
}

for statement in \
  'total += curve.at(N.5, :cubic)[N % 4].x' \
  'total += curve.at(N.5, :linear)[N % 4].x' \
  'total += curve.at(N.5, :step)[N % 4].x' \
  'curve.add(N.5, [vec3(N.0, 1.0, 2.0); 4])' \
  'curve.set(N.5, [vec3(N.0, 1.0, 2.0); 4])' \
  'curve.set_marks(N.0, keyframes.Marks { eased: true })' \
  'curve.set_limits([vec3(N.0, 1.0, 2.0); 4])' \
  '_ = curve.remove(N.0)'
do
  size=$(size_with "$statement")
  echo "$size bytes: $statement"
  [ "$size" -lt 300000 ]
done
