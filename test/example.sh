#!/bin/sh
# Plans the example mission with the built program, $PROGRAM, and checks its exit codes.
set -eu
examples=$(dirname "$0")/../examples

"$PROGRAM" "$examples/sol.json" > plan
diff "$examples/sol.txt" plan

expect_exit() {
  expected=$1
  shift
  code=0
  "$@" 2> err || code=$?
  [ "$code" = "$expected" ] || { echo "$*: exit code $code, not $expected: $(cat err)"; exit 1; }
}

echo '{}' > empty.json
expect_exit 1 "$PROGRAM" empty.json
expect_exit 2 "$PROGRAM" missing.json
if [ -e /dev/full ]; then expect_exit 3 "$PROGRAM" "$examples/sol.json" > /dev/full; fi
