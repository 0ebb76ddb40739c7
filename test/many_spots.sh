#!/bin/sh
# A long list of spots mustn't take much longer than a short one. This compares processor times, so
# it doesn't depend on how fast or how busy the machine is.
set -eu

python3 - "$PROGRAM" <<'END'
import os, subprocess, sys

is_slow = False

def seconds(spots):
    before = os.times().children_user
    question = f"--bench 0.5x0.5 --hours 9-15 --cell 0.1 --apart 0 --spots {spots}"
    report = subprocess.check_output([sys.argv[1], "plan.txt", *question.split()])
    assert report.count(b" shade at ") == spots
    return os.times().children_user - before

# The winter sun stretches each of these shadows across the ground.
for obstacle in [
    "tree Tree: at {x},{y} radius 3 height 12",
    "building Tower: at {x},{y} size 2x2 height 12",
    "wall Screen: from {x},{y} to {x}.9,{y}.9 height 12",
]:
    with open("plan.txt", "w") as plan:
        print("latitude 51.5\ndate 2027-12-21\nground 40x40", file=plan)
        for n in range(30):
            print(obstacle.format(x=n * 17 % 40, y=n * 7 % 40), file=plan)

    one, hundred = seconds(1), seconds(100)
    print(f"{obstacle.split()[0]}s: 1 spot took {one:.1f} s, and 100 took {hundred:.1f} s")
    is_slow = is_slow or hundred > 8 * one

sys.exit(is_slow)
END
