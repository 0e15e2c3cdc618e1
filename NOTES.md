# Notes

## Open questions
- **May a turn be green while people cross its path, if drivers give way?** The spec says that
  conflicting movements are never green together, so no. Every turn has its own bay and signal, and
  a right turn waits until the crossing beside it has ended. This needs longer cycles than many
  real signals use.
- **Is there one plan for the day, or one for each time of day?** A run finds one fixed-time plan
  for all the arrivals that it covers. For a morning plan and an evening plan, run it twice, with
  `--from` and `--to`.
- **How slow does traffic have to be to count as a queue?** It counts once a cell's flow is about a
  tenth below its full flow. So if a light is green for over nine tenths of its cycle, a long crawl
  behind it can be shown as a short queue that never backed up. A smaller margin would catch that,
  but would also mark more blocks that barely slow anyone.
- **Should a slow road be refused if it can't carry `saturation`?** It's run at what it can carry,
  with no warning. At 20 km/h that's about 1,430 vehicles an hour in a lane, and not 1,800.
- **Should delay go on counting until the road has cleared?** It stops when the run ends, so a plan
  isn't charged for clearing the queues that it leaves. That matters most if `--to` is in a peak.

## Rules that must always hold
1. Conflicting movements are never green together, and that includes people on foot.
2. Every crossing gets its full walking time, in every cycle.
3. Vehicles never appear or vanish.
4. Traffic only moves forward when there's room, so a full block holds up the intersection behind it.
5. Traffic that's waiting to enter the avenue counts toward a plan's delay.
6. The delay that a plan was chosen for is the delay that's printed for it.
7. Within one search, another round never makes the best plan worse.
8. A queue is only shown where traffic is held up. A block that turns traffic away, and takes in
   less than four fifths of its full flow, is shown as backed up.

## Other rules
- Delay is the time that traffic spends not moving at full speed, on the road or waiting to enter.
  Side streets count as much as the avenue. The time that people wait to cross doesn't count.
- A run starts with an empty road, at second 0 of the cycle. Delay stops counting when the run ends,
  so the times should go on until the peak's queues have cleared.
- Arrivals are even within a period, with no random bunching.
- A turn with a share of 0 gets no green, and nor does a side that's `none`. A side whose arrivals
  are all 0 still gets its greens. Every intersection has all four crosswalks.
- No traffic moves during the clearance, and it moves at the full rate from a green's first second.
  The clearance also follows each crossing time.
- A stopped vehicle takes up 7 m. A block has at least three cells, and a bay is rounded to whole
  cells, with at least one. Two of a block's cells are always behind its bays.
- A turn's traffic is rounded in each second, and the rest goes straight on. So a turn may get about
  one vehicle an hour less than its share: 5 percent of 100 an hour is 4, and 2 percent of 40 is 0.
- A bay that overflows ends up blocking every lane behind it.
- A road can't carry more than half of a jammed cell in each second. So below about 30 km/h, or in
  a very short block, it may carry less than `saturation`.
- A queue runs from the stop line to the farthest cell where the traffic that couldn't move on in
  that second fills more than a tenth of it. So a crawl counts, and a length is in whole cells,
  usually rounded up. Traffic that's waiting to enter adds its own length.
- An approach's Vehicles are all those that reached it, even if they hadn't left by the end.
- An avenue whose crossings don't fit in the longest cycle is refused.
- The report's count of plans includes any repeats, though a repeat isn't run again.
- The same file, options and seed always give the same report.
