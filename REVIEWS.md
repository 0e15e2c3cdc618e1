# Reviews

## 2027-01-09, at 9fe5d92
Three bugs, all away from ordinary input. None makes timings unsafe or loses a vehicle, and none is
in `--cycle`.

### Bugs
**1. A side with no vehicles still takes `min-green` from the avenue.** This is a crossing between
blocks:

    min-green 20
    cycle 60 60
    times 7:00 8:00
    intersection School
    crossing avenue 10 street 1
    eastbound arrivals 2200
    westbound none
    northbound none
    southbound none

- Right: `min-green` is for vehicles, so the walk needs 10 s, and the avenue can have 42 s. Given by
  `--timings`, that plan (`0-42`, with the walk at `46-56`) is accepted, and has 4.2 vehicle-hours.
- Seen: the search holds the walk for 20 s and gives the avenue 32 s. Its best has **143.4
  vehicle-hours**, on all six seeds tried. With `min-green 10` it finds the 4.2. With the default
  range of cycles, the loss is smaller: 3.3 against 1.4.
- With `cycle 40 40`, the avenue is refused, even with `--timings`: "its crossings and turns need a
  cycle of 48 s". They need 38 s. `0-22` with the walk at `26-36` is safe in 40 s, and is run once
  the range is raised. README.md's limit only refuses crossings that don't fit.

**2. A fraction of a vehicle waiting to enter makes a whole flowing approach a queue.**

    lanes 1
    times 7:00 7:01 7:10
    intersection A
    crossing avenue 8 street 8
    eastbound bay 300 arrivals 1810 0
    westbound none
    northbound none
    southbound none

- Right: about 1 m. The burst meets a green, so nothing stands on the road, and a sixth of a vehicle
  waits outside. NOTES.md says that a queue runs to the farthest cell that's held up, and that
  waiting traffic "adds its own length". With `arrivals 1800 0`, the report says 0 m.
- Seen: a longest queue of **334 m**, and `▇` in the chart, beside a delay of 0.0. All 30 vehicles
  of the run would stand in 211 m. With the default bay it's 71 m.

**3. The first round runs repeats.** It only costs time, and takes a large `--plans` to notice.

- Input: `examples/long-peak.txt --rounds 1 --plans 1000000`.
- Right: about as long as `--plans 512`, which takes 0.2 s, and gives the same report but for the
  count. NOTES.md says that "a repeat isn't run again", and README.md says so too.
- Seen: **101 s**. The harbor with `cycle 120 120` takes 25 s for the report that `--plans 3` gives.

### For the owner to decide
These are as README.md or NOTES.md says, but could hurt.

- **`--cycle` can hardly ever shorten a cycle.** Of the cycles from 60 s up, harbor-today.txt (120 s)
  only goes down to 119 s, and the harbor's own report (121 s) goes to none. The ticket asks for
  "longer or shorter". This is the open question in NOTES.md.
- **A slow road loses capacity with no warning.** 1,500 vehicles an hour in one lane, with 104 s of
  green in 120, has 2.6 vehicle-hours of delay at `speed 30`, and 129.1 at `speed 20`. Should the
  report say when `saturation` can't be reached?
- **A search that ends in a peak isn't charged for its last queues.** The harbor's winner for
  `--to 8:00` has 256.6 vehicle-hours over the whole morning, against 232.5.

### Tried, with nothing found
- 7,700 generated avenues, with extreme speeds, lanes, bays, shares and cycles: under up to 32 random
  plans each, every SIMD lane matched the plain run. 50,000 short searches had no panic.
- 12,000 sets of searched, trimmed and damaged timings, against a separate model of conflicts,
  clearances and scaling. The numbers of faults and the scaled greens all agreed, no longer cycle was
  refused, and every report read back to the same figures.
- 4,000 odd names, such as headings, `TIMINGS`, control characters and invisible ones. Each that was
  accepted read back.
- Odd values of `--cycle`, a BOM, CR LF, tabs, UTF-16, an empty or doubled file, a folder, the
  program piped into itself, a full disk, and the 14 given cases.
- A light that's green for over nine tenths of its cycle. I didn't get it to hide a backed-up block.
- Size: a day at 20 intersections takes 23 s, or 40 s with 1,440 periods. An hour at 400 takes 33 s.

## 2027-01-09, second review, at ab5353a
The code is as it was for the review above, so its bugs are still open. There are two more, both on
ordinary input. Neither makes timings unsafe or loses a vehicle. Both use this T junction:

    times 7:00 8:00
    intersection A
    crossing avenue 18 street 10
    eastbound arrivals 900
    westbound left 50 arrivals 1200
    northbound right 100 arrivals 600
    southbound none

### Bugs
**4. The search never lets a right turn go with the other road's left turn.** Their paths don't
meet, and a junction with heavy turns can depend on it.

- Right: about 20 vehicle-hours or less. `--timings` accepts this plan, typed by hand, and gives it
  20.2, with no queue over 99 m:

      TIMINGS
      All the lights share a cycle of 120 s.
      Intersection  Approach    Left   Through  Right  Crosswalk   Walk
      A             eastbound   -      0-40     -      south side  0-40
                    westbound   44-94  0-94     -      north side  0-94
                    northbound  -      -        44-94  east side   98-116
                    southbound  -      -        -      west side   98-116

- Seen: the search's best has **128.0 vehicle-hours** and a queue of 1,376 m, as if the junction
  couldn't carry its traffic. Three more seeds with `--rounds 1000` all give 128.0 too. README.md
  says that "another `--seed` shows how much is left to gain", and its limits don't have this.
- The harbor with `cycle 90 90` gets 585.7. Retyping only Market in this way gives 507.4.

**5. An avenue is refused as needing a longer cycle than it does,** even with `--timings`. Unlike in
bug 1, this doesn't take a side with no vehicles or a long `min-green`.

- Input: the junction above with `cycle 40 50`, and that plan cut to 45 s: `0-10`, `14-19`, `0-19`
  and `23-41` in place of `0-40`, `44-94`, `0-94` and `98-116`.
- Right: a report. The plan is safe and within the range, and it's run with `cycle 40 60`. README.md
  says that "any safe timings are run as written", and only refuses crossings that don't fit.
- Seen: exit code 1, and "its crossings and turns need a cycle of 54 s".
- The harbor with `cycle 60 80` is refused too, since Market is said to need 82 s. A four-way
  junction with its crossing times and all twelve movements has a plan of 70 s that's accepted.

### For the owner to decide
These are as README.md or NOTES.md says, but could hurt.

- **`--from` drops the queues that had built up.** harbor-today.txt with `--from 8:00` has 217.1
  vehicle-hours and 386 m at Cannery. The same times within the whole morning have 397.4 and 977 m.
  Only NOTES.md says that a run starts empty, and README.md's own example starts at 7:30.
- **A wider `cycle` range often gives a worse plan.** Over 20 seeds, the harbor gets 232 to 238 with
  its own range, up to 269 with the default, and over 262 on 14 seeds with `cycle 40 600`.
  `--rounds 1000` mostly mends that.
- **A file with two reports is read as its first, with no warning.** With the harbor's plans for
  `--to 7:00` and `--from 7:30` saved in one file, `--timings FILE --from 7:30` gives 1,574.7
  vehicle-hours, where the second report has 175.8.
- **A one-way avenue can't be described as such.** Its inner westbound lines can't be `none`, so
  given timings are refused unless they have a green for that traffic, which doesn't exist.

### Tried, with nothing found
- 7,500 generated avenues, with up to 40 periods, cycles up to 600 s and bays up to 900 m. No search
  panicked. `--from` and `--to` gave the same report as a file that was cut and split by hand, and
  the avenue turned half round, with its timings, had the same table of delays.
- The harbor and harbor-today.txt cut short at every byte. All were refused, except where the cut
  was in or after the last number of the description, or took just the timings' last line end.
- Odd numbers, the largest and smallest seeds, closed or full streams, a link and pipes.
- The harbor's report is the same on one to four cores.
- The examples with slow roads, 3 km blocks, 2 km bays or a 600 s cycle. The longest took 23 s.
