#!/bin/sh
# Sends the picture and both streams to every kind of place. A run has to end with 0 if the whole
# report and any picture can then be found in some file, and with 3 if not.
set -eu

python3 - "$PROGRAM" <<'END'
import itertools, os, subprocess, sys
from pathlib import Path

Path("plan.txt").write_text("latitude 66\ndate 2027-12-21\nground 1x1\n")
files = [Path(name) for name in ["out", "error", "day.svg"]]

def run(arguments):
    for file in files:
        file.write_bytes(b"")

    command = f'"$0" plan.txt --bench 1x1 --hours 11-13 {arguments}'
    code = subprocess.call(["sh", "-c", command, sys.argv[1]])
    return code, [file.read_bytes() for file in files]

code, (report, _, picture) = run("--out day.svg > out")
assert code == 0 and report and picture

broken = ["&-", "/dev/full"] if os.path.exists("/dev/full") else ["&-"]
is_wrong = False
for out, stdout, stderr in itertools.product(
    ["", "--out day.svg", "--out out", "--out /dev/stdout", "--out /dev/stderr"],
    ["out", *broken],
    ["error", "&1", *broken],
):
    # The shell can't copy a stream that's closed.
    if (stdout, stderr) == ("&-", "&1"):
        continue

    arguments = f"{out} >{stdout} 2>{stderr}"
    code, written = run(arguments)
    wanted = [report, picture] if out else [report]
    has_arrived = all(any(part in text for text in written) for part in wanted)
    if code != (0 if has_arrived else 3):
        print(f"{arguments} ended with {code}")
        is_wrong = True

# The picture is written first, so it's whole even if the report is then lost on standard error. In
# the last case, that's the file that the picture replaces.
for arguments in [f"--out /dev/stdout >out 2>{place}" for place in broken] + ["--out out >out 2>&1"]:
    code, (sent, _, _) = run(arguments)
    if code != 3 or sent != picture:
        print(f"{arguments} ended with {code}, and sent {len(sent)} of {len(picture)} bytes")
        is_wrong = True

sys.exit(is_wrong)
END
