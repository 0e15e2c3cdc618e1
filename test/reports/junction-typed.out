Given timings for 07:00 to 08:00
Delay: 20.2 vehicle-hours
Vehicles: 2,700.0 arrived and 2,663.3 left
At the end: 35.3 on the road and 1.4 waiting to enter

TIMINGS
All the lights share a cycle of 120 s. Each green is shown as its start and end in that
cycle, then its length. It's followed by 4 s of yellow and all-red.

Intersection  Approach    Left        Through    Right       Crosswalk   Walk
A             eastbound   -           0-40 (40)  -           south side  0-40 (40)
              westbound   44-94 (50)  0-94 (94)  -           north side  0-94 (94)
              northbound  -           -          44-94 (50)  east side   98-116 (18)
              southbound  -           -          -           west side   98-116 (18)

DELAYS BY APPROACH
Delay is in vehicle-hours. Outside is the part of it that was spent waiting to enter.
Backed up is how long the queue reached the previous intersection.

Intersection  Approach    Vehicles  Delay  Outside  s/vehicle  Longest queue  Backed up
A             eastbound      900.0    8.8      0.5       35.3           82 m          -
A             westbound    1,200.0    6.4      0.8       19.2           87 m          -
A             northbound     600.0    5.0      0.9       30.0           99 m          -
Whole avenue               2,700.0   20.2      2.1       27.0

QUEUES
Each column shows the longest queue in 1 minute.
Up to ▁ 15  ▂ 30  ▃ 50  ▄ 80  ▅ 120  ▆ 200  ▇ 400 meters, and █ is longer.
X means that it backed up into the previous intersection.

eastbound    07:00     07:10     07:20     07:30     07:40     07:50
  A         |▂▄▅▄▅▄▅▄▅▄▅▄▅▄▅▄▅▄▅▄▅▄▅▄▅▄▅▄▅▄▅▄▅▄▅▄▅▄▅▄▅▄▅▄▅▄▅▄▅▄▅▄▅▄▅▄▅▄▅▄|

westbound    07:00     07:10     07:20     07:30     07:40     07:50
  A         |▄▃▅▅▅▅▅▅▅▅▅▅▅▅▅▅▅▅▅▅▅▅▅▅▅▅▅▅▅▅▅▅▅▅▅▅▅▅▅▅▅▅▅▅▅▅▅▅▅▅▅▅▅▅▅▅▅▅▅▅|

northbound   07:00     07:10     07:20     07:30     07:40     07:50
  A         |▄▃▅▅▅▅▅▅▅▅▅▅▅▅▅▅▅▅▅▅▅▅▅▅▅▅▅▅▅▅▅▅▅▅▅▅▅▅▅▅▅▅▅▅▅▅▅▅▅▅▅▅▅▅▅▅▅▅▅▅|
