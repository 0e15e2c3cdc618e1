Given timings for 07:04 to 07:11
Delay: 2.6 vehicle-hours
Vehicles: 182.0 arrived and 145.3 left
At the end: 27.7 on the road and 9.0 waiting to enter

TIMINGS
All the lights share a cycle of 100 s. Each green is shown as its start and end in that
cycle, then its length. It's followed by 4 s of yellow and all-red.

Intersection  Approach    Left        Through     Right       Crosswalk   Walk
Mill Street   eastbound   0-8 (8)     12-50 (38)  12-50 (38)  south side  84-96 (12)
              westbound   0-8 (8)     12-50 (38)  -           north side  84-96 (12)
              northbound  54-66 (12)  54-66 (12)  54-66 (12)  east side   84-96 (12)
              southbound  -           70-80 (10)  -           west side   84-96 (12)
Oak           eastbound   -           70-20 (50)  82-20 (38)  south side  70-78 (8)
              westbound   24-30 (6)   70-30 (60)  24-30 (6)   north side  70-20 (50)
              northbound  50-66 (16)  -           50-66 (16)  east side   34-46 (12)
              southbound  -           -           -           west side   34-46 (12)

DELAYS BY APPROACH
Delay is in vehicle-hours. Outside is the part of it that was spent waiting to enter.
Backed up is how long the queue reached the previous intersection.

Intersection  Approach    Vehicles  Delay  Outside  s/vehicle  Longest queue  Backed up
Mill Street   eastbound       79.2    0.8      0.1       36.2          133 m          -
Mill Street   westbound       55.6    0.5        -       31.5           90 m       56 s
Mill Street   northbound      19.0    0.2      0.0       43.9           28 m          -
Mill Street   southbound      13.0    0.1      0.0       37.7           28 m          -
Oak           eastbound       52.3    0.6        -       39.1           90 m      135 s
Oak           westbound       55.0    0.2      0.0       13.4           42 m          -
Oak           northbound      15.8    0.1      0.0       31.8           14 m          -
Whole avenue                 182.0    2.6      0.1       50.7

QUEUES
Each column shows the longest queue in 1 minute.
Up to ▁ 15  ▂ 30  ▃ 50  ▄ 80  ▅ 120  ▆ 200  ▇ 400 meters, and █ is longer.
X means that it backed up into the previous intersection.

eastbound       07:04
  Mill Street  |▁▄▄▅▅▅▆|
  Oak          |▂▂XXXXX|

westbound       07:04
  Oak          |▂▃▃▁▃▂▃|
  Mill Street  |▁▄▄X▄XX|

northbound      07:04
  Mill Street  |▁▁▁▂▂▂▁|
  Oak          |▁▁▁▁▁▁▁|

southbound      07:04
  Mill Street  |▁▁▂▁▂▂▂|
