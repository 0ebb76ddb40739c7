#!/bin/sh
# A link to the plan is still the plan, so the picture mustn't be saved through one.
set -eu

cp "$(dirname "$0")/../examples/maple-street.txt" plan.txt
ln -s plan.txt soft.svg
ln plan.txt hard.svg
cp plan.txt before.txt
for link in soft.svg hard.svg; do
  code=0
  "$PROGRAM" plan.txt --out "$link" 2> error || code=$?
  test "$code" = 2
  cmp plan.txt before.txt
done
