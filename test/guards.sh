#!/bin/sh
# Proving a program that uses the package warns of no guard in it.
. test/new_project.sh

{
  echo 'import local/keyframes { Table }'
  echo 'fn main() {'
  echo '  var curve = Table<F64, F64>.new(before: :extend, after: :extend), total = 0.0'
  for n in 0 1 2 3; do echo "  curve.add($((n * 6)).0, $((n * n)).0)"; done
  for n in $(seq 20); do echo "  total += curve.at($n.5, :cubic)"; done
  echo '  Console.print("{total}")'
  echo '}'
} > main.stet

stet prove main.stet > report 2>&1 || { cat report; exit 1; }
cat report
if grep -q 'could panic' report; then exit 1; fi
