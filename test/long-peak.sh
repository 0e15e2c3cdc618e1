#!/bin/sh
# Runs a few rounds on the long avenue, where every lane of a batch has its own plan and queues.
# The expected timings and delays came from a build whose Trials.delays made a plain run of every
# plan, with no SIMD lanes.
set -eu

"$PROGRAM" "$(dirname "$0")/../examples/long-peak.txt" --rounds 4 --quiet > out
grep -qx 'Delay: 1,670.3 vehicle-hours, against 2,335.1 after the first round' out
test "$(cksum < out)" = '3056757292 30605'
