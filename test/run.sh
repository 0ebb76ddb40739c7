#!/bin/sh
# Runs the built program, $PROGRAM, on the example, and checks that its picture is well-formed XML.
set -eu

cp "$(dirname "$0")/../examples/maple-street.txt" plan.txt
"$PROGRAM" plan.txt --out day.svg --bench 2.5x2.5 --hours 11-17 > report
grep -q '984 minutes' report
grep -q '^     Old oak: ' report
python3 -c 'import xml.etree.ElementTree as tree; tree.parse("day.svg")'

# The example has no leaves, so its report and picture are as they were before trees could have any.
test "$(cat report day.svg | cksum)" = '482931952 1670902'

# Cells of 0.05 m would be too many for this ground, so the shares come with a warning.
cat > wide.txt <<'PLAN'
title Yard
latitude 40
date 2027-06-21
noon 12:00
north 0
ground 60x60
wall Fence: from -5000,-0.1 to 5000,-0.1 height 1.8 thickness 0.2
PLAN
"$PROGRAM" wide.txt --bench 1.8x0.6 --hours 11-14 --spots 1 > report
diff - report <<'REPORT'
Yard, 21 June 2027, 40° north
The sun is up from 04:35 to 19:25 (890 minutes), and reaches 73°.
The sunniest ground has 890 minutes of sun and 0 of shade.

Shadiest spots for 1.8 × 0.6 m, from 11:00 to 14:00 (180 minutes of daylight):
1. 82.2% shade at x 0 to 1.8, y 0 to 0.6
     Fence: 82.2%, within 11:00 to 14:00
Shade is measured on the ground. Behind anything under 2 m high, a seated child may get much less.
These shares are rough: the bench is under 10 cells of 0.1 m across. A smaller --cell gives finer ones.
REPORT

# A link to the plan is still the plan.
ln -s plan.txt soft.svg
ln plan.txt hard.svg
cp plan.txt before.txt
for link in soft.svg hard.svg; do
  code=0
  "$PROGRAM" plan.txt --out "$link" 2> error || code=$?
  test "$code" = 2
  cmp plan.txt before.txt
done

# A report that can't be written ends with 3.
if [ -c /dev/full ]; then
  code=0
  "$PROGRAM" plan.txt > /dev/full 2> error || code=$?
  test "$code" = 3
fi

# A picture that's sent down a pipe is all that's in the pipe.
"$PROGRAM" plan.txt --out /dev/stdout 2> report | cat > piped.svg
python3 -c 'import xml.etree.ElementTree as tree; tree.parse("piped.svg")'
grep -q '984 minutes' report

# The warning goes wherever the report does.
"$PROGRAM" plan.txt --out /dev/stdout --bench 1x1 --hours 11-17 --cell 1 2> report > piped.svg
tail -n 1 report | grep -q '^These shares are rough: .* finer ones\.$'

# Wherever the picture and the report are sent, both arrive whole.
"$PROGRAM" plan.txt --out plain.svg > plain.txt
ln -s /dev/stdout output.svg
for out in /dev/stdout /dev/fd/1 output.svg sent.svg other.svg; do
  "$PROGRAM" plan.txt --out "$out" > sent.svg 2> report
  if [ "$out" = other.svg ]; then
    cmp other.svg plain.svg
    cmp sent.svg plain.txt
    test ! -s report
  else
    cmp sent.svg plain.svg
    cmp report plain.txt
  fi
done

# A report that's lost on standard error ends with 3, and the picture is still whole.
loses_report() {
  code=0
  sh -c "\"\$0\" plan.txt $1" "$PROGRAM" || code=$?
  test "$code" = 3 || { echo "$1 ended with $code" >&2; exit 1; }
  cmp sent.svg plain.svg
}

if [ -c /dev/full ]; then loses_report '--out /dev/stdout > sent.svg 2> /dev/full'; fi
loses_report '--out /dev/stdout > sent.svg 2>&-'

# Here standard error is the file that the picture replaces.
loses_report '--out sent.svg > sent.svg 2>&1'
