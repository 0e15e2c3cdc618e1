#!/bin/sh
# Runs a whole day at the highest arrival rate, on the widest and the longest roads. The program
# panics if its SIMD lanes and its plain run disagree, so this fails if a narrow integer wraps.
set -eu

describe() {
  printf 'speed 45\nlanes 8\nsaturation 2400\ncycle 40 600\ntimes 0:00 24:00\n'
  count=0
  for block in 43 30 5000 200 43 last; do
    count=$((count + 1))
    from_west=''
    from_east=''
    if [ "$count" = 1 ]; then from_west='arrivals 40000'; fi
    if [ "$block" = last ]; then from_east='arrivals 40000'; fi
    echo "intersection Number $count"
    echo 'crossing avenue 30 street 30'
    echo "eastbound left 1 right 2 $from_west"
    echo "westbound $from_east"
    echo 'northbound lanes 8 left 5 right 5 arrivals 40000'
    echo 'southbound lanes 8 left 100 arrivals 40000'
    if [ "$block" != last ]; then echo "block $block"; fi
  done
}

describe | "$PROGRAM" - --rounds 2 --plans 64 --quiet > out

# There are 14 entrances, and each gets 40,000 vehicles an hour.
grep -q '^Vehicles: 13,440,000.0 arrived' out
grep -q 'XXXXXXXXXX' out

# That report reads back, and compares as equal with itself.
describe | "$PROGRAM" - --timings out --before out > again
grep -q '^Whole avenue .* 0\.0$' again
sed '1,2d' out > expected
sed '1,2d; /^BEFORE AND AFTER$/,/^QUEUES$/{/^QUEUES$/!d;}' again | cmp expected -

# It can be scaled to the longest cycle, but not to the shortest.
describe | "$PROGRAM" - --timings out --cycle 600 --before out > longest
grep -q '^All the lights share a cycle of 600 s' longest
grep -q '^Vehicles: 13,440,000.0 arrived' longest
code=0
describe | "$PROGRAM" - --timings out --cycle 1 > shortest 2> faults || code=$?
test "$code" = 1
test ! -s shortest
grep -q 'Number 6: .* (scaled from [0-9]* s to 1 s)$' faults
