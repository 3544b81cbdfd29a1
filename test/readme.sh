#!/bin/sh
# Each whole program in README.md runs, and prints what the comments beside its prints say.
. test/new_project.sh

awk '/^```stet/ { file = "example_" ++n ".stet"; next } /^```/ { file = "" } file { print > file }' \
  "$package/README.md"

programs=$(grep -l '^fn main' example_*.stet)
for program in $programs; do
  # A comment may go on to give a reason, as in "0, since the start holds".
  sed -n 's|.*Console\.print.*// ||p' "$program" | sed -E 's/, (since|and not) .*//' > expected
  stet run "$program" > printed
  diff expected printed
done
