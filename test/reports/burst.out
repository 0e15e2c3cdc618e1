Given timings for 07:00 to 07:10
Delay: 0.0 vehicle-hours
Vehicles: 30.2 arrived and 30.2 left
At the end: 0.0 on the road and 0.0 waiting to enter

TIMINGS
All the lights share a cycle of 101 s. Each green is shown as its start and end in that
cycle, then its length. It's followed by 4 s of yellow and all-red.

Intersection  Approach    Left  Through    Right  Crosswalk   Walk
A             eastbound   -     0-85 (85)  -      south side  0-85 (85)
              westbound   -     -          -      north side  0-85 (85)
              northbound  -     -          -      east side   89-97 (8)
              southbound  -     -          -      west side   89-97 (8)

DELAYS BY APPROACH
Delay is in vehicle-hours. Outside is the part of it that was spent waiting to enter.
Backed up is how long the queue reached the previous intersection.

Intersection  Approach   Vehicles  Delay  Outside  s/vehicle  Longest queue  Backed up
A             eastbound      30.2    0.0      0.0        0.2            1 m          -
Whole avenue                 30.2    0.0      0.0        0.2

QUEUES
Each column shows the longest queue in 1 minute.
Up to ▁ 15  ▂ 30  ▃ 50  ▄ 80  ▅ 120  ▆ 200  ▇ 400 meters, and █ is longer.
X means that it backed up into the previous intersection.

eastbound   07:00
  A        |▁         |
