# Notes

## Open questions
None.

## Rules that must always hold
1. Conflicting movements are never green together, and that includes people on foot. Every crossing
   gets its full walking time in every cycle. Timings that break either rule are never run, printed
   or repaired, whoever wrote or scaled them.
2. Vehicles never appear or vanish.
3. Traffic only moves forward when there's room. So a bay that overflows ends up blocking every lane
   behind it, and a full block holds up the intersection behind it.
4. Traffic that's waiting to enter the avenue counts toward a plan's delay.
5. The delay that a plan was chosen for is the delay that's printed for it.
6. A search never gives up a better plan for a worse one. Another round never makes its best plan
   worse, and it only replaces `--before`'s timings if it has less delay, or their cycle is outside
   the avenue's range.
7. A queue is only shown where traffic is held up. A block that turns traffic away, and takes in
   less than four fifths of its full flow, is shown as backed up.
8. Given timings are run and printed exactly as written, unless `--cycle` scales those of `--timings`
   to another cycle. Any report, given back by `--timings` with the same avenue and times, gets the
   same figures and chart.
9. `--cycle` scales every intersection alike, so greens that started together still do, all along
   the avenue. A green that comes to no time or to the whole cycle no longer has a start.
10. A file that's refused without `--cycle` is refused in the same way with it.

## Other rules
The traffic
- Arrivals are even within a period, with no random bunching.
- Traffic moves at the full rate from a green's first second, and not at all in the clearance.
- A stopped vehicle takes up 7 m. A block has at least three cells, and a bay is rounded to whole
  cells, with at least one. Two of a block's cells are always behind its bays.

The lights
- Every intersection has all four crosswalks, and the clearance follows each crossing time too.
- The search gives no green to a turn with a share of 0, or to a side that's `none`. If given timings
  have one, it conflicts like any other. A side whose arrivals are all 0 still needs its greens.
- If `--cycle` brings a green's START and END to the same second, it comes to the whole cycle if it
  was nearly always green, and to no time if it was brief, even across the cycle's end.

The report
- The same file, options and seed always give the same report.
- Its count of plans includes any repeats, whether or not they were run.
- An approach's Vehicles are all those that reached it, even if they hadn't left by the end.
- A queue runs from the stop line to the farthest cell where the traffic that couldn't move on in
  that second fills more than a tenth of it. So a crawl counts, and a length is in whole cells,
  usually rounded up. Traffic that's waiting to enter adds just its own length to that stretch,
  which may be none.

Mistakes in the files
- A search that can't fit the `cycle` range is refused at the line of the intersection that needs
  the most, the first if several do. Any other mistake in the description is reported in its place.
- Unsafe timings get one line for each pair of signals that clash, at the row of the first of them.
  A fault that comes from scaling has the scaled seconds, and counts as a problem in its file. If
  the files of `--timings` and `--before` both have problems, both are reported.
- In given timings, the line about the cycle comes straight after `TIMINGS`, and only an
  intersection's eastbound row has its name. A name matches if a report would print it the same way.
  Bytes that aren't UTF-8 don't matter in the text that's ignored.
