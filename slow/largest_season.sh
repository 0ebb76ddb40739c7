#!/bin/sh
# Runs a summer of 21 dates on the largest grid, with 20 obstacles. It takes about a minute, so the
# gate leaves it out. Run it in an empty folder, with $PROGRAM set to the built program.
set -eu

{
  printf 'latitude 70\ndate 2027-06-21\nground 500x500\n'
  for n in $(seq 1 10); do
    echo "tree Tree $n: at $((n * 97 % 490)),$((n * 53 % 490)) radius 5 height 14"
    echo "building House $n: at $((n * 71 % 480)),$((n * 131 % 480)) size 12x9 height 8"
  done
} > plan.txt

"$PROGRAM" plan.txt --out day.svg --bench 4x3 --hours 10-16 --season 2027-05-01..2027-09-15 > report
grep -q 'on 21 dates' report
grep -q '^5\. ' report
python3 -c 'import xml.etree.ElementTree as tree; tree.parse("day.svg")'
