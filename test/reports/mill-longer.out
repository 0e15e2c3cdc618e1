Given timings for 07:00 to 07:12, scaled from 100 s to 130 s
Delay: 5.8 vehicle-hours
Vehicles: 291.0 arrived and 230.2 left
At the end: 50.0 on the road and 10.8 waiting to enter

TIMINGS
All the lights share a cycle of 130 s. Each green is shown as its start and end in that
cycle, then its length. It's followed by 4 s of yellow and all-red.

Intersection  Approach    Left        Through      Right        Crosswalk   Walk
Mill Street   eastbound   0-10 (10)   16-65 (49)   16-65 (49)   south side  109-125 (16)
              westbound   0-10 (10)   16-65 (49)   -            north side  109-125 (16)
              northbound  70-86 (16)  70-86 (16)   70-86 (16)   east side   109-125 (16)
              southbound  -           91-104 (13)  -            west side   109-125 (16)
Oak           eastbound   -           91-26 (65)   107-26 (49)  south side  91-101 (10)
              westbound   31-39 (8)   91-39 (78)   31-39 (8)    north side  91-26 (65)
              northbound  65-86 (21)  -            65-86 (21)   east side   44-60 (16)
              southbound  -           -            -            west side   44-60 (16)

DELAYS BY APPROACH
Delay is in vehicle-hours. Outside is the part of it that was spent waiting to enter.
Backed up is how long the queue reached the previous intersection.

Intersection  Approach    Vehicles  Delay  Outside  s/vehicle  Longest queue  Backed up
Mill Street   eastbound      125.0    1.9      0.7       53.9          210 m          -
Mill Street   westbound       83.6    1.0        -       42.6           90 m      209 s
Mill Street   northbound      30.0    0.5      0.0       65.7           28 m          -
Mill Street   southbound      21.0    0.3      0.0       52.5           28 m          -
Oak           eastbound       85.2    1.1        -       47.5           90 m      260 s
Oak           westbound       90.0    0.6      0.0       24.9           79 m          -
Oak           northbound      25.0    0.3      0.0       45.6           28 m          -
Whole avenue                 291.0    5.8      0.7       71.5

QUEUES
Each column shows the longest queue in 1 minute.
Up to ▁ 15  ▂ 30  ▃ 50  ▄ 80  ▅ 120  ▆ 200  ▇ 400 meters, and █ is longer.
X means that it backed up into the previous intersection.

eastbound       07:00     07:10
  Mill Street  |▁▄▄▃▄▃▅▅▆▆▆▇|
  Oak          |▂▃▄X▄XXXXXXX|

westbound       07:00     07:10
  Oak          |▂▃▁▃▁▃▃▄▄▄▄▄|
  Mill Street  |▁▄X▄X▃XXXXXX|

northbound      07:00     07:10
  Mill Street  |▁▁▁▂▁▂▁▂▁▂▂▂|
  Oak          |▁▁▁▁▁▁▁▁▁▂▁▂|

southbound      07:00     07:10
  Mill Street  |▁▂▁▂▁▂▁▂▂▂▂▂|
