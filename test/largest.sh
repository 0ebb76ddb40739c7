#!/bin/sh
# Runs the largest grid, of 4,000,000 cells, with 20 obstacles, under the midnight sun.
set -eu

{
  printf 'latitude 70\ndate 2027-06-21\nground 500x500\n'
  for n in $(seq 1 10); do
    echo "tree Tree $n: at $((n * 97 % 490)),$((n * 53 % 490)) radius 5 height 14"
    echo "building House $n: at $((n * 71 % 480)),$((n * 131 % 480)) size 12x9 height 8"
  done
} > plan.txt

"$PROGRAM" plan.txt --out day.svg --bench 4x3 --hours 10-16 > report
grep -q 'up all day (1,440 minutes)' report
grep -q '^5\. ' report
python3 -c 'import xml.etree.ElementTree as tree; tree.parse("day.svg")'
