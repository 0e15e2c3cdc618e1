Given timings for 07:04 to 07:11, scaled from 200 s to 80 s
Delay: 2.3 vehicle-hours
Vehicles: 182.0 arrived and 149.9 left
At the end: 24.6 on the road and 7.4 waiting to enter

TIMINGS
All the lights share a cycle of 80 s. Each green is shown as its start and end in that
cycle, then its length. It's followed by 4 s of yellow and all-red.

Intersection  Approach    Left        Through     Right       Crosswalk   Walk
Mill Street   eastbound   0-6 (6)     11-36 (25)  11-36 (25)  south side  63-75 (12)
              westbound   0-6 (6)     11-36 (25)  -           north side  63-75 (12)
              northbound  41-49 (8)   41-49 (8)   41-49 (8)   east side   63-75 (12)
              southbound  -           53-59 (6)   -           west side   63-75 (12)
Oak           eastbound   -           52-80 (28)  66-80 (14)  south side  52-61 (9)
              westbound   5-13 (8)    52-13 (41)  -           north side  0-80 (80)
              northbound  35-47 (12)  -           35-47 (12)  east side   18-31 (13)
              southbound  -           -           -           west side   18-31 (13)

DELAYS BY APPROACH
Delay is in vehicle-hours. Outside is the part of it that was spent waiting to enter.
Backed up is how long the queue reached the previous intersection.

Intersection  Approach    Vehicles  Delay  Outside  s/vehicle  Longest queue  Backed up
Mill Street   eastbound       79.2    0.8      0.1       35.2          122 m          -
Mill Street   westbound       54.7    0.5        -       31.3           75 m        0 s
Mill Street   northbound      19.0    0.2      0.0       30.8           28 m          -
Mill Street   southbound      13.0    0.1      0.0       32.7           28 m          -
Oak           eastbound       55.6    0.5        -       30.6           90 m      108 s
Oak           westbound       55.0    0.2      0.0       13.6           42 m          -
Oak           northbound      15.8    0.1      0.0       27.8           14 m          -
Whole avenue                 182.0    2.3      0.1       46.2

QUEUES
Each column shows the longest queue in 1 minute.
Up to ▁ 15  ▂ 30  ▃ 50  ▄ 80  ▅ 120  ▆ 200  ▇ 400 meters, and █ is longer.
X means that it backed up into the previous intersection.

eastbound       07:04
  Mill Street  |▂▄▅▅▅▅▆|
  Oak          |▂▄▄XXXX|

westbound       07:04
  Oak          |▃▂▃▃▃▃▃|
  Mill Street  |▂▄▄▄▄▄▄|

northbound      07:04
  Mill Street  |▁▁▁▂▂▁▂|
  Oak          |▁▁▁▁▁▁▁|

southbound      07:04
  Mill Street  |▁▁▁▂▂▁▂|
