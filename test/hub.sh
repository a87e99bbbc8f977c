#!/bin/sh
# Runs a hub's morning through the built program. The sums only change if the model or the layout of
# the output does.
# It takes seconds on the build that --thorough makes, but a development build has no vectors.
set -eu

python3 "$(dirname "$0")/hub.py" > plan
"$PROGRAM" plan --svg maps.svg > report
sha256sum --check --quiet <<'END'
d515f1f3da458ec7ac39defe32bb608f3a095bb1ab7c3ff170364f75b8aa8054  report
2d0514b9509b5bac924b9fa1650d36e70b3e4676b326375af7e702b32f0f0c77  maps.svg
END
