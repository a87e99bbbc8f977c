#!/bin/sh
# Tests the output and exit codes of the built program, $PROGRAM. It runs in an empty folder.
set -eu

# Runs a command, saves what it prints in the files out and err, and checks its exit code.
expect_exit() {
  expected_code=$1
  shift
  code=0
  "$@" > out 2> err || code=$?
  if [ "$code" != "$expected_code" ]; then
    echo "$*: expected exit code $expected_code, but got $code: $(cat err)"
    exit 1
  fi
}

expect_text() {
  grep -qF -- "$2" "$1" || { echo "expected '$2' in $1, but got: $(cat "$1")"; exit 1; }
}

cat > plan <<'END'
gate B1 at A closes 10:05
wave UA12 at a from 10:00 to 10:01 B1=20
floor
a......A
END

expect_exit 0 "$PROGRAM" plan
expect_text out '0 of 20 passengers miss'

expect_exit 0 "$PROGRAM" "$(dirname "$0")/../examples/morning.plan" --at 10:10 --svg maps.svg
python3 -c 'import xml.dom.minidom as dom; dom.parse("maps.svg")'

expect_exit 2 "$PROGRAM" missing
expect_text err 'no such file or folder'

expect_exit 0 "$PROGRAM" --help
expect_text out usage

# A report that can't be written doesn't cost the picture.
expect_exit 3 sh -c '"$PROGRAM" plan --svg kept.svg > /dev/full'
expect_text err 'the output is incomplete'
expect_text kept.svg '</svg>'

expect_exit 3 sh -c '"$PROGRAM" plan --svg missing/maps.svg > /dev/full'
expect_text err 'the output is incomplete'
expect_text err "the picture wasn't saved"

# A warning that can't be written changes neither the report nor the exit code.
sed 's/closes 10:05/closes 10:00/' plan > closed
expect_exit 0 "$PROGRAM" closed
expect_text err 'warning: gate B1 closes at 10:00'
mv out warned
expect_exit 0 sh -c '"$PROGRAM" closed 2> /dev/full'
cmp out warned
python3 > out <<'END'
import os, subprocess
reader, writer = os.pipe()
os.close(reader)
subprocess.run([os.environ["PROGRAM"], "closed"], stderr=writer, check=True)
END
cmp out warned
