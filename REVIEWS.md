# Reviews

## 2027-01-09, at 9fe5d92
Three bugs, all away from ordinary input. None makes timings unsafe or loses a vehicle, and none is
in `--cycle`.

### Bugs
**1. A side with no vehicles still takes `min-green` from the avenue.** This is a crossing between
blocks:

    min-green 20
    cycle 60 60
    times 7:00 8:00
    intersection School
    crossing avenue 10 street 1
    eastbound arrivals 2200
    westbound none
    northbound none
    southbound none

- Right: `min-green` is for vehicles, so the walk needs 10 s, and the avenue can have 42 s. Given by
  `--timings`, that plan (`0-42`, with the walk at `46-56`) is accepted, and has 4.2 vehicle-hours.
- Seen: the search holds the walk for 20 s and gives the avenue 32 s. Its best has **143.4
  vehicle-hours**, on all six seeds tried. With `min-green 10` it finds the 4.2. With the default
  range of cycles, the loss is smaller: 3.3 against 1.4.
- With `cycle 40 40`, the avenue is refused, even with `--timings`: "its crossings and turns need a
  cycle of 48 s". They need 38 s. `0-22` with the walk at `26-36` is safe in 40 s, and is run once
  the range is raised. README.md's limit only refuses crossings that don't fit.

**2. A fraction of a vehicle waiting to enter makes a whole flowing approach a queue.**

    lanes 1
    times 7:00 7:01 7:10
    intersection A
    crossing avenue 8 street 8
    eastbound bay 300 arrivals 1810 0
    westbound none
    northbound none
    southbound none

- Right: about 1 m. The burst meets a green, so nothing stands on the road, and a sixth of a vehicle
  waits outside. NOTES.md says that a queue runs to the farthest cell that's held up, and that
  waiting traffic "adds its own length". With `arrivals 1800 0`, the report says 0 m.
- Seen: a longest queue of **334 m**, and `▇` in the chart, beside a delay of 0.0. All 30 vehicles
  of the run would stand in 211 m. With the default bay it's 71 m.

**3. The first round runs repeats.** It only costs time, and takes a large `--plans` to notice.

- Input: `examples/long-peak.txt --rounds 1 --plans 1000000`.
- Right: about as long as `--plans 512`, which takes 0.2 s, and gives the same report but for the
  count. NOTES.md says that "a repeat isn't run again", and README.md says so too.
- Seen: **101 s**. The harbor with `cycle 120 120` takes 25 s for the report that `--plans 3` gives.

### For the owner to decide
These are as README.md or NOTES.md says, but could hurt.

- **`--cycle` can hardly ever shorten a cycle.** Of the cycles from 60 s up, harbor-today.txt (120 s)
  only goes down to 119 s, and the harbor's own report (121 s) goes to none. The ticket asks for
  "longer or shorter". This is the open question in NOTES.md.
- **A slow road loses capacity with no warning.** 1,500 vehicles an hour in one lane, with 104 s of
  green in 120, has 2.6 vehicle-hours of delay at `speed 30`, and 129.1 at `speed 20`. Should the
  report say when `saturation` can't be reached?
- **A search that ends in a peak isn't charged for its last queues.** The harbor's winner for
  `--to 8:00` has 256.6 vehicle-hours over the whole morning, against 232.5.

### Tried, with nothing found
- 7,700 generated avenues, with extreme speeds, lanes, bays, shares and cycles: under up to 32 random
  plans each, every SIMD lane matched the plain run. 50,000 short searches had no panic.
- 12,000 sets of searched, trimmed and damaged timings, against a separate model of conflicts,
  clearances and scaling. The numbers of faults and the scaled greens all agreed, no longer cycle was
  refused, and every report read back to the same figures.
- 4,000 odd names, such as headings, `TIMINGS`, control characters and invisible ones. Each that was
  accepted read back.
- Odd values of `--cycle`, a BOM, CR LF, tabs, UTF-16, an empty or doubled file, a folder, the
  program piped into itself, a full disk, and the 14 given cases.
- A light that's green for over nine tenths of its cycle. I didn't get it to hide a backed-up block.
- Size: a day at 20 intersections takes 23 s, or 40 s with 1,440 periods. An hour at 400 takes 33 s.
