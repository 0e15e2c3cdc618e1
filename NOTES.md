# Notes

## Open questions
None.

## Rules that must always hold
1. Conflicting movements are never green together, and that includes people on foot. No timings
   that break this are run or printed, whoever wrote them, and whether or not they were scaled.
2. Every crossing gets its full walking time, in every cycle, whoever wrote or scaled the timings.
3. Vehicles never appear or vanish.
4. Traffic only moves forward when there's room, so a full block holds up the intersection behind it.
5. Traffic that's waiting to enter the avenue counts toward a plan's delay.
6. The delay that a plan was chosen for is the delay that's printed for it.
7. Within one search, another round never makes the best plan worse.
8. A queue is only shown where traffic is held up. A block that turns traffic away, and takes in
   less than four fifths of its full flow, is shown as backed up.
9. Given timings are run and printed exactly as written, unless `--cycle` scales those of `--timings`
   to another cycle. Any report, given back by `--timings` with the same avenue and times, gets the
   same figures and chart.
10. The search never replaces timings that could be kept with ones that have as much delay or more.
    They could be kept if they came from `--before`, and their cycle is in the avenue's range.
11. `--cycle` scales every intersection alike, so greens that started together still do, all along
    the avenue. A green that comes to no time or to the whole cycle no longer has a start.
12. A file that's refused without `--cycle` is refused in the same way with it.

## Other rules
- Delay is the time that traffic spends not moving at full speed, on the road or waiting to enter.
  Side streets count as much as the avenue. The time that people wait to cross doesn't count.
- A run starts with an empty road, at second 0 of the cycle.
- Arrivals are even within a period, with no random bunching.
- The search gives no green to a turn with a share of 0, or to a side that's `none`. A side whose
  arrivals are all 0 still needs its greens. Every intersection has all four crosswalks.
- A right turn meets neither of the other road's left turns, so the search lets it go with either.
- No traffic moves during the clearance, and it moves at the full rate from a green's first second.
  The clearance also follows each crossing time.
- A stopped vehicle takes up 7 m. A block has at least three cells, and a bay is rounded to whole
  cells, with at least one. Two of a block's cells are always behind its bays.
- A bay that overflows ends up blocking every lane behind it.
- A queue runs from the stop line to the farthest cell where the traffic that couldn't move on in
  that second fills more than a tenth of it. So a crawl counts, and a length is in whole cells,
  usually rounded up. Traffic that's waiting to enter adds just its own length to that stretch,
  which may be none.
- An approach's Vehicles are all those that reached it, even if they hadn't left by the end.
- The report's count of plans includes any repeats, though a repeat isn't run again.
- The same file, options and seed always give the same report.
- A search that can't fit the `cycle` range is refused at the line of the intersection that needs
  the most, the first if several do. Any other mistake in the description is reported in its place.
- A `cycle` line that's badly written, or has its longest first, is a mistake even with `--timings`.
- A green for a movement with no share conflicts like any other.
- Every fault is listed, with one line for each pair of signals, at the row of the first of them. A
  file with any other mistake gets just its first. If both files are wrong, both are reported.
- Scaled timings that are unsafe are refused, and never repaired.
- A fault that comes from scaling is given at its row of the file, with the scaled seconds. It counts
  as that file being wrong, so it's listed along with any problems in `--before`'s file.
- If a green's START and END are scaled to the same second of the cycle, it comes to the whole cycle
  if it was nearly always green, and to no time if it was brief, even across the cycle's end.
- The line about the cycle comes straight after `TIMINGS`, with no blank line between. Only an
  intersection's eastbound row has its name.
- A name in given timings matches if a report would print it the same way. Bytes that aren't UTF-8
  don't matter in the text that's ignored.
