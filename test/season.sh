#!/bin/sh
# Runs the example over the longest season, and checks that its picture is well-formed XML.
set -eu

"$PROGRAM" "$(dirname "$0")/../examples/maple-street.txt" --out year.svg --bench 2.5x2.5 \
  --hours 0-24 --cell 0.5 --season 2027-06-10..2028-06-09 --every 1 > report
grep -q '^Season: 10 June 2027 to 9 June 2028, on 366 dates\.$' report
test "$(grep -c '^   By month: June .*, June ' report)" = 5
python3 -c 'import xml.etree.ElementTree as tree; tree.parse("year.svg")'
