#!/bin/sh
# Runs a hub's morning through the built program. The sums only change if the model or the layout of
# the output does.
# It takes seconds on the build that --thorough makes, but a development build has no vectors.
set -eu

python3 "$(dirname "$0")/hub.py" > plan
"$PROGRAM" plan --svg maps.svg > report
sha256sum --check --quiet <<'END'
3d7376bf7e45a9679f25a2bfb05aef03ab85364a6eef82810ed97066c9cd2214  report
459eeb9b8d6af91fa4e014b823b2e9e1171ec496e9da1df268c7d3b75755cbd1  maps.svg
END
