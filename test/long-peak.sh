#!/bin/sh
# Runs a few rounds on the long avenue, where every lane of a batch has its own plan and queues.
# The expected timings and delays came from the first SIMD version, which worked on every cell in
# every second.
set -eu

"$PROGRAM" "$(dirname "$0")/../examples/long-peak.txt" --rounds 4 --quiet > out
grep -qx 'Delay: 7,684.0 vehicle-hours, against 11,104.1 after the first round' out
test "$(cksum < out)" = '2417147086 29796'
