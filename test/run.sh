#!/bin/sh
# Tries the built program's exit codes. It runs in an empty folder.
set -eu

expect_exit() {
  expected_code=$1
  shift
  code=0
  "$@" > out 2> err || code=$?
  if [ "$code" != "$expected_code" ]; then
    echo "$*: expected exit code $expected_code, but got $code: $(cat err)"
    exit 1
  fi
}

cp "$(dirname "$0")/../examples/harbor.txt" harbor.txt
expect_exit 0 "$PROGRAM" harbor.txt --rounds 3 --plans 100
grep -q '^Best of 300 plans for 06:30 to 09:30$' out

# The same seed gives the same report, however the cores share the work.
mv out first
expect_exit 0 "$PROGRAM" harbor.txt --rounds 3 --plans 100
cmp first out

expect_exit 0 "$PROGRAM" harbor.txt --timings "$(dirname "$0")/../examples/harbor-today.txt"
grep -qx 'Delay: 613.6 vehicle-hours' out

printf '\377' > binary
expect_exit 1 "$PROGRAM" binary
expect_exit 2 "$PROGRAM" missing
expect_exit 1 "$PROGRAM" harbor.txt --timings binary
expect_exit 2 "$PROGRAM" harbor.txt --before missing
