#!/bin/sh
# Runs a hub's morning through the built program. The sums are of what it wrote before it was tuned,
# so they only change if the model or the layout of the output does.
# It takes seconds on the build that --thorough makes, but a development build has no vectors.
set -eu

python3 "$(dirname "$0")/hub.py" > plan
"$PROGRAM" plan --svg maps.svg > report
sha256sum --check --quiet <<'END'
c6b016287e87b9a2536e5edcb268be4cef20096ef801f223049e18c82738aa64  report
a17dd85160d43001d6a62571a880e89dff8b05af5abb9f0a9ca572941d925f74  maps.svg
END
