#!/bin/sh
# A program with many reads stays small, and so is quick to build.
. test/new_project.sh

{
  echo 'import local/keyframes { Table }'
  echo 'import vectors { Vec3, vec3 }'
  echo 'fn main() {'
  echo '  var curve = Table<F64, [Vec3<F64>; 4]>.new(before: :extend, after: :extend), total = 0.0'
  for n in 0 1 2 3; do echo "  curve.add($((n * 30)).0, [vec3($((n * n)).0, 1.0, 2.0); 4])"; done
  for n in $(seq 100); do echo "  total += curve.at($n.5, :cubic)[$((n % 4))].x"; done
  echo '  Console.print("{total}")'
  echo '}'
} > main.stet

stet build main.stet -o program
size=$(wc -c < program)
echo "100 cubic reads take $size bytes"
[ "$size" -lt 300000 ]
