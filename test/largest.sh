#!/bin/sh
# Runs one day on the largest grid.
set -eu

cp "$(dirname "$0")/largest_plan.txt" plan.txt
"$PROGRAM" plan.txt --out day.svg --bench 4x3 --hours 10-16 > report
grep -q 'up all day (1,440 minutes)' report
grep -q '^5\. ' report
python3 -c 'import xml.etree.ElementTree as tree; tree.parse("day.svg")'
