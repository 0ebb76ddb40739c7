#!/bin/sh
# Cells of 0.05 m would be too many for this ground, so the shares come with a warning.
set -eu

cat > wide.txt <<'PLAN'
title Yard
latitude 40
date 2027-06-21
noon 12:00
north 0
ground 60x60
wall Fence: from -5000,-0.1 to 5000,-0.1 height 1.8 thickness 0.2
PLAN
"$PROGRAM" wide.txt --bench 1.8x0.6 --hours 11-14 --spots 1 > report
diff - report <<'REPORT'
Yard, 21 June 2027, 40° north
The sun is up from 04:35 to 19:25 (890 minutes), and reaches 73°.
The sunniest ground has 890 minutes of sun and 0 of shade.

Shadiest spots for 1.8 × 0.6 m, from 11:00 to 14:00 (180 minutes of daylight):
1. 82.2% shade at x 0 to 1.8, y 0 to 0.6
     Fence: 82.2%, within 11:00 to 14:00
Shade is measured on the ground. Behind anything under 2 m high, a seated child may get much less.
These shares are rough: the bench is under 10 cells of 0.1 m across. A smaller --cell gives finer ones.
REPORT
