#!/bin/sh
# Runs the built program, $PROGRAM, in an empty folder.
set -eu

cp "$(dirname "$0")/../examples/maple-street.txt" plan.txt
"$PROGRAM" plan.txt | grep -q '984 minutes'
