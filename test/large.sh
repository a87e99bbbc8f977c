#!/bin/sh
# Runs a bank of flights through a large terminal, with the built program's vector code.
set -eu

python3 "$(dirname "$0")/terminal.py" 400 200 12 16 2 > plan
"$PROGRAM" plan > planned
grep -q '^At the end, 0.000 are waiting to enter, 0.000 are walking and 2024.000 are at a gate' planned

# The same plan gives the same report, and a door's trial gives the map of a run with it open.
"$PROGRAM" plan | cmp - planned
STET_CORES=2 "$PROGRAM" plan | cmp - planned  # The three runs take turns on two cores.
"$PROGRAM" plan --open D1 > opened
sed -n '/^Peak crowding with door D1 open/,/^People per/p' planned | tail -n +2 > trial_map
sed -n '/^Peak crowding, /,/^People per/p' opened | tail -n +2 > opened_map
test -s trial_map
cmp trial_map opened_map

# With D1 marked open, shutting it gives the map of the plan as it was, on any number of cores.
sed 's/^door D1 .*/& open/' plan > marked
"$PROGRAM" marked > tried
STET_CORES=2 "$PROGRAM" marked | cmp - tried
sed -n '/^Peak crowding with door D1 shut/,/^People per/p' tried | tail -n +2 > trial_map
sed -n '/^Peak crowding, /,/^People per/p' planned | tail -n +2 > planned_map
test -s trial_map
cmp trial_map planned_map

# The cores don't matter with detours either, which work out their signs on whichever are idle.
python3 "$(dirname "$0")/terminal.py" 130 130 20 24 2 > plan
"$PROGRAM" plan --detours --svg planned.svg > planned
grep -q '^Jam at' planned
for cores in 1 2 3; do
  STET_CORES=$cores "$PROGRAM" plan --detours --svg other.svg | cmp - planned
  cmp other.svg planned.svg
done
