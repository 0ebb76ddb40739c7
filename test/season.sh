#!/bin/sh
# Runs the example over the longest season, and checks that its picture is well-formed XML.
set -eu

"$PROGRAM" "$(dirname "$0")/../examples/maple-street.txt" --out year.svg --bench 2.5x2.5 \
  --hours 0-24 --cell 0.5 --season 2027-06-10..2028-06-09 --every 1 > report
grep -q '^Season: 10 June 2027 to 9 June 2028, on 366 dates\.$' report
test "$(grep -c '^   By month: June .*, June ' report)" = 5
python3 -c 'import xml.etree.ElementTree as tree; tree.parse("year.svg")'

# With leaves, the oak that's this yard's only shade gives it in just their months.
cat > oak.txt <<'PLAN'
latitude 51.5
date 2027-03-15
ground 8x8
tree Old oak: at 4,0 radius 4.5 height 11 leaves 05-01..10-31
PLAN
"$PROGRAM" oak.txt --out bare.svg --bench 2.5x2.5 --hours 11-17 --spots 1 \
  --season 2028-01-01..2028-12-31 --every 1 > report
test "$(grep -o '[A-Z][a-z]* 0%' report | tr '\n' ' ')" \
  = 'January 0% February 0% March 0% April 0% November 0% December 0% '
grep -q '>Old oak (bare)<' bare.svg
python3 -c 'import xml.etree.ElementTree as tree; tree.parse("bare.svg")'
