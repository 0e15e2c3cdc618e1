# Notes

## Open questions
- **May a turn be green while people cross its path, if drivers give way?** The spec says that
  conflicting movements are never green together, so no. Every turn has its own bay and signal, and
  a right turn waits until the crossing beside it has ended. This needs longer cycles than many
  real signals use.
- **Is there one plan for the day, or one for each time of day?** A run finds one fixed-time plan
  for all the arrivals that it's given. For a morning plan and an evening plan, run it twice.

## Rules that must always hold
1. Conflicting movements are never green together, and that includes people on foot.
2. Every crossing gets its full walking time, in every cycle.
3. Vehicles never appear or vanish.
4. Traffic only moves forward when there's room, so a full block holds up the intersection behind it.
5. Traffic that's waiting to enter the avenue counts toward a plan's delay.
6. The delay that a plan was chosen for is the delay that's printed for it.
7. Another round never makes the best plan worse.
