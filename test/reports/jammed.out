Best of 6 plans for 08:00 to 08:04
Delay: 2.7 vehicle-hours, against 2.8 after the first round
Vehicles: 118.0 arrived and 46.9 left
At the end: 17.3 on the road and 53.8 waiting to enter

TIMINGS
All the lights share a cycle of 60 s. Each green is shown as its start and end in that
cycle, then its length. It's followed by 4 s of yellow and all-red.

Intersection  Approach    Left       Through     Right      Crosswalk   Walk
Mill          eastbound   -          48-21 (33)  2-21 (19)  south side  48-58 (10)
              westbound   -          48-21 (33)  -          north side  48-21 (33)
              northbound  -          -           -          east side   34-44 (10)
              southbound  25-30 (5)  -           -          west side   25-44 (19)
Oak           eastbound   -          17-29 (12)  -          south side  17-29 (12)
              westbound   -          -           -          north side  17-29 (12)
              northbound  -          33-13 (40)  -          east side   33-13 (40)
              southbound  -          -           -          west side   33-13 (40)

DELAYS BY APPROACH
Delay is in vehicle-hours. Outside is the part of it that was spent waiting to enter.
Backed up is how long the queue reached the previous intersection.

Intersection  Approach    Vehicles  Delay  Outside  s/vehicle  Longest queue  Backed up
Mill          eastbound       90.0    2.3      1.8       90.1          437 m          -
Mill          westbound        0.0    0.0        -          -            0 m        0 s
Mill          southbound       8.0    0.1      0.0       51.1           30 m          -
Oak           eastbound       32.4    0.3        -       33.2           60 m      114 s
Oak           northbound      20.0    0.0      0.0        4.0           20 m          -
Whole avenue                 118.0    2.7      1.8       82.0

QUEUES
Each column shows the longest queue in 1 minute.
Up to ▁ 15  ▂ 30  ▃ 50  ▄ 80  ▅ 120  ▆ 200  ▇ 400 meters, and █ is longer.
X means that it backed up into the previous intersection.

eastbound    08:00
  Mill      |▆▇▇█|
  Oak       |XXXX|

westbound    08:00
  Mill      |    |

northbound   08:00
  Oak       |▂▂▂▂|

southbound   08:00
  Mill      |▁▂▂▂|
