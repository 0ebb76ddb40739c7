#!/bin/sh
# Runs the built program, $PROGRAM, in an empty folder.
set -eu

"$PROGRAM" --latitude 51.5 --date 2027-06-21 | grep -q '984 minutes'
