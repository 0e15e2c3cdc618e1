#!/bin/sh
# Runs the default search on a T junction that only carries its traffic if a right turn goes with
# the other road's left turn. The office's timings for the first have 20.2 vehicle-hours.
set -eu

# The headings are the right turn's, the left turn's, the one that goes straight on, and the missing
# side's. The crossing times, the seed and the rounds follow.
expect_flowing() {
  "$PROGRAM" - --quiet --seed "$6" --rounds "${7:-100}" > out <<END
times 7:00 8:00
intersection A
crossing $5
$1 lanes 1 right 100 arrivals 600
$2 lanes 2 left 50 arrivals 1200
$3 lanes 2 arrivals 900
$4 none
END
  tenths=$(sed -n 's/^Delay: \([0-9,]*\)\.\([0-9]\) .*/\1\2/p' out | tr -d ,)
  if ! [ "$tenths" -le 202 ]; then
    echo "$1 right with $2 left: $(sed -n 2p out)"
    exit 1
  fi
}

expect_flowing northbound westbound eastbound southbound 'avenue 18 street 10' 1
expect_flowing southbound eastbound westbound northbound 'avenue 18 street 10' 2
expect_flowing eastbound northbound southbound westbound 'avenue 10 street 18' 3
expect_flowing westbound southbound northbound eastbound 'avenue 10 street 18' 4

# A right turn doesn't meet the other road's other left turn either. These take fewer rounds.
expect_flowing northbound eastbound westbound southbound 'avenue 18 street 10' 5 25
expect_flowing southbound westbound eastbound northbound 'avenue 18 street 10' 6 25
expect_flowing eastbound southbound northbound westbound 'avenue 10 street 18' 7 25
expect_flowing westbound northbound southbound eastbound 'avenue 10 street 18' 8 25
