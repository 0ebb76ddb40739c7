#!/bin/sh
# Runs the built program, $PROGRAM, on the example, and checks that its picture is well-formed XML.
set -eu

cp "$(dirname "$0")/../examples/maple-street.txt" plan.txt
"$PROGRAM" plan.txt --out day.svg --bench 2.5x2.5 --hours 11-17 > report
grep -q '984 minutes' report
grep -q '^     Old oak: ' report
python3 -c 'import xml.etree.ElementTree as tree; tree.parse("day.svg")'

# The other tests read the picture for what it shows. This guards every byte of one report and one
# picture, so that a change to their wording, layout or style can't go unnoticed. If you meant to
# change them, look at the new picture before you write its checksum here.
test "$(cat report day.svg | cksum)" = '482931952 1670902'
