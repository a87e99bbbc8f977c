#!/bin/sh
# Runs the hub and the largest floor with detours, which takes over a minute on four cores:
# PROGRAM=tmp/hallflow slow/detours.sh
set -eu

folder=$(mktemp -d)
trap 'rm -r "$folder"' EXIT

# The owner will wait two minutes for this.
python3 "$(dirname "$0")/../test/hub.py" > "$folder/plan"
timeout 120 "$PROGRAM" "$folder/plan" --detours > "$folder/report" 2> /dev/null
grep -q '^Without detours, 1866.9 would' "$folder/report"
grep -q ' 9470.000 are at a gate' "$folder/report"

# The entrance is jammed throughout, so the whole floor gets new signs at every look.
python3 > "$folder/plan" <<'END'
print("gate G at A closes 0:02\nwave W at a from 0:00 to 0:00 G=1000\nfloor")
print("a" * 6 + "." * 3994 + "\n" + "#" * 8 + "." * 3992)
print(("." * 4000 + "\n") * 3997 + "." * 3999 + "A")
END
"$PROGRAM" "$folder/plan" --detours > "$folder/report"
grep -q '^Jam at' "$folder/report"
