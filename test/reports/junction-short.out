Given timings for 07:00 to 08:00
Delay: 644.2 vehicle-hours
Vehicles: 2,700.0 arrived and 1,398.6 left
At the end: 45.5 on the road and 1,255.9 waiting to enter

TIMINGS
All the lights share a cycle of 45 s. Each green is shown as its start and end in that
cycle, then its length. It's followed by 4 s of yellow and all-red.

Intersection  Approach    Left       Through    Right      Crosswalk   Walk
A             eastbound   -          0-10 (10)  -          south side  0-10 (10)
              westbound   14-19 (5)  0-19 (19)  -          north side  0-19 (19)
              northbound  -          -          14-19 (5)  east side   23-41 (18)
              southbound  -          -          -          west side   23-41 (18)

DELAYS BY APPROACH
Delay is in vehicle-hours. Outside is the part of it that was spent waiting to enter.
Backed up is how long the queue reached the previous intersection.

Intersection  Approach    Vehicles  Delay  Outside  s/vehicle  Longest queue  Backed up
A             eastbound      900.0   53.7     39.0      215.0          384 m          -
A             westbound    1,200.0  390.9    378.1    1,172.7        2,788 m          -
A             northbound     600.0  199.6    190.9    1,197.6        2,802 m          -
Whole avenue               2,700.0  644.2    608.1      859.0

QUEUES
Each column shows the longest queue in 1 minute.
Up to ▁ 15  ▂ 30  ▃ 50  ▄ 80  ▅ 120  ▆ 200  ▇ 400 meters, and █ is longer.
X means that it backed up into the previous intersection.

eastbound    07:00     07:10     07:20     07:30     07:40     07:50
  A         |▃▃▄▄▄▄▄▅▅▅▅▅▅▅▆▆▆▆▆▆▆▆▆▆▆▆▆▆▇▇▇▇▇▇▇▇▇▇▇▇▇▇▇▇▇▇▇▇▇▇▇▇▇▇▇▇▇▇▇▇|

westbound    07:00     07:10     07:20     07:30     07:40     07:50
  A         |▄▅▆▆▇▇▇▇████████████████████████████████████████████████████|

northbound   07:00     07:10     07:20     07:30     07:40     07:50
  A         |▄▅▆▆▇▇▇▇████████████████████████████████████████████████████|
