#!/bin/sh
# Checks which stream gets the picture and which the report. lost_output.sh has those that fail.
set -eu

cp "$(dirname "$0")/../examples/maple-street.txt" plan.txt

# A picture that's sent down a pipe is all that's in the pipe.
"$PROGRAM" plan.txt --out /dev/stdout 2> report | cat > piped.svg
python3 -c 'import xml.etree.ElementTree as tree; tree.parse("piped.svg")'
grep -q '984 minutes' report

# The warning goes wherever the report does.
"$PROGRAM" plan.txt --out /dev/stdout --bench 1x1 --hours 11-17 --cell 1 2> report > piped.svg
tail -n 1 report | grep -q '^These shares are rough: .* finer ones\.$'

# Wherever the picture and the report are sent, both arrive whole.
"$PROGRAM" plan.txt --out plain.svg > plain.txt
ln -s /dev/stdout output.svg
for out in /dev/stdout /dev/fd/1 output.svg sent.svg other.svg; do
  "$PROGRAM" plan.txt --out "$out" > sent.svg 2> report
  if [ "$out" = other.svg ]; then
    cmp other.svg plain.svg
    cmp sent.svg plain.txt
    test ! -s report
  else
    cmp sent.svg plain.svg
    cmp report plain.txt
  fi
done
