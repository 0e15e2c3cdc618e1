#!/bin/sh
# Runs README.md's before and after, and gives its report back. It takes minutes without optimizing,
# so it isn't in test/. Run it as `slow/harbor.sh tmp/greenwave`.
set -eu

examples=$(dirname "$0")/../examples
report=$("$1" "$examples/harbor.txt" --before "$examples/harbor-today.txt" --quiet)
echo "$report" | grep -qx 'Delay: 186.5 vehicle-hours, against 613.6 before'
echo "$report" | grep -qx 'Whole avenue  *613.6  186.5  -427.1'

# A short search can't beat those timings.
kept=$(echo "$report" | "$1" "$examples/harbor.txt" --before - --rounds 2 --quiet)
echo "$kept" | grep -qx 'Timings kept for 06:30 to 09:30: the search found none better'
echo "$kept" | grep -qx 'Delay: 186.5 vehicle-hours, against 186.5 before'
