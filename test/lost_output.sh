#!/bin/sh
set -e
# The built program exits with 3 when it can't write, to a full disk or to a closed pipe.

example="$(dirname "$0")/../examples/engine.json"

# This sweep prints more than a pipe holds, so it can't finish before its reader has left.
sed 's/"angle_step_deg": 0.75/"angle_step_deg": 0.01/' "$example" > fine.json

record() {
  code=0
  "$PROGRAM" "$@" 2> message || code=$?
  echo "$code" > code
}

check_loss_was_reported() {
  test "$(cat code)" = 3
  grep -q "^sparkmap: the output is incomplete: " message
}

record build "$example" > /dev/full
check_loss_was_reported

record sweep fine.json --rpm 2000 --kpa 110 | true
check_loss_was_reported
