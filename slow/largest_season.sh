#!/bin/sh
# Runs a summer of 21 dates on the largest grid, with 20 obstacles. It takes about a minute, so the
# gate leaves it out. Run it in an empty folder, with $PROGRAM set to the built program.
set -eu

cp "$(dirname "$0")/../test/largest_plan.txt" plan.txt
"$PROGRAM" plan.txt --out day.svg --bench 4x3 --hours 10-16 --season 2027-05-01..2027-09-15 > report
grep -q 'on 21 dates' report
grep -q '^5\. ' report
python3 -c 'import xml.etree.ElementTree as tree; tree.parse("day.svg")'
