Best of 1,280 plans for 07:00 to 07:12
Delay: 1.5 vehicle-hours, against 1.7 after the first round
Vehicles: 291.0 arrived and 278.9 left
At the end: 12.1 on the road and 0.0 waiting to enter

TIMINGS
All the lights share a cycle of 62 s. Each green is shown as its start and end in that
cycle, then its length. It's followed by 4 s of yellow and all-red.

Intersection  Approach    Left       Through     Right       Crosswalk   Walk
Mill Street   eastbound   31-36 (5)  3-27 (24)   15-27 (12)  south side  3-11 (8)
              westbound   31-36 (5)  3-27 (24)   -           north side  3-27 (24)
              northbound  40-45 (5)  40-61 (21)  56-61 (5)   east side   40-52 (12)
              southbound  -          49-61 (12)  -           west side   49-61 (12)
Oak           eastbound   -          9-33 (24)   21-33 (12)  south side  9-17 (8)
              westbound   0-5 (5)    0-33 (33)   -           north side  0-33 (33)
              northbound  53-58 (5)  -           53-58 (5)   east side   37-49 (12)
              southbound  -          -           -           west side   37-49 (12)

DELAYS BY APPROACH
Delay is in vehicle-hours. Outside is the part of it that was spent waiting to enter.
Backed up is how long the queue reached the previous intersection.

Intersection  Approach    Vehicles  Delay  Outside  s/vehicle  Longest queue  Backed up
Mill Street   eastbound      125.0    0.6      0.0       17.0           69 m          -
Mill Street   westbound       91.3    0.2        -        8.2           45 m        0 s
Mill Street   northbound      30.0    0.2      0.0       19.0           14 m          -
Mill Street   southbound      21.0    0.1      0.0       20.9           14 m          -
Oak           eastbound      102.9    0.0        -        1.2           15 m        0 s
Oak           westbound       90.0    0.3      0.0       10.1           42 m          -
Oak           northbound      25.0    0.2      0.0       26.3           14 m          -
Whole avenue                 291.0    1.5      0.0       19.1

QUEUES
Each column shows the longest queue in 1 minute.
Up to ▁ 15  ▂ 30  ▃ 50  ▄ 80  ▅ 120  ▆ 200  ▇ 400 meters, and █ is longer.
X means that it backed up into the previous intersection.

eastbound       07:00     07:10
  Mill Street  |▂▃▃▃▃▃▄▄▄▄▄▄|
  Oak          | ▁▁▁▁▁▁▁▁▁▁▁|

westbound       07:00     07:10
  Oak          |▂▂▂▂▂▂▂▃▃▃▃▃|
  Mill Street  |▁▁▁▁▁▁▁▃▃▃▃▃|

northbound      07:00     07:10
  Mill Street  |▁▁▁▁▁▁▁▁▁▁▁▁|
  Oak          |▁▁▁▁▁▁▁▁▁▁▁▁|

southbound      07:00     07:10
  Mill Street  |▁▁▁▁▁▁▁▁▁▁▁▁|
