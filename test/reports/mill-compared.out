Given timings for 07:00 to 07:12
Delay: 4.3 vehicle-hours, against 1.5 before
Vehicles: 291.0 arrived and 251.9 left
At the end: 28.4 on the road and 10.7 waiting to enter

TIMINGS
All the lights share a cycle of 100 s. Each green is shown as its start and end in that
cycle, then its length. It's followed by 4 s of yellow and all-red.

Intersection  Approach    Left        Through     Right       Crosswalk   Walk
Mill Street   eastbound   0-8 (8)     12-50 (38)  12-50 (38)  south side  84-96 (12)
              westbound   0-8 (8)     12-50 (38)  -           north side  84-96 (12)
              northbound  54-66 (12)  54-66 (12)  54-66 (12)  east side   84-96 (12)
              southbound  -           70-80 (10)  -           west side   84-96 (12)
Oak           eastbound   -           70-20 (50)  82-20 (38)  south side  70-78 (8)
              westbound   24-30 (6)   70-30 (60)  -           north side  0-100 (100)
              northbound  50-66 (16)  -           50-66 (16)  east side   34-46 (12)
              southbound  -           -           -           west side   34-46 (12)

DELAYS BY APPROACH
Delay is in vehicle-hours. Outside is the part of it that was spent waiting to enter.
Backed up is how long the queue reached the previous intersection.

Intersection  Approach    Vehicles  Delay  Outside  s/vehicle  Longest queue  Backed up
Mill Street   eastbound      125.0    1.3      0.2       36.6          144 m          -
Mill Street   westbound       91.6    0.8        -       31.7           90 m       62 s
Mill Street   northbound      30.0    0.4      0.0       49.8           28 m          -
Mill Street   southbound      21.0    0.2      0.0       39.9           28 m          -
Oak           eastbound       89.1    1.0        -       40.8           90 m      162 s
Oak           westbound       90.0    0.3      0.0       13.3           42 m          -
Oak           northbound      25.0    0.2      0.0       34.2           14 m          -
Whole avenue                 291.0    4.3      0.2       53.2

BEFORE AND AFTER
Delay is in vehicle-hours, and each queue is the longest.

Intersection  Approach    Before  After  Change  Queue before  Queue after  Backed up before  Backed up after
Mill Street   eastbound      0.6    1.3    +0.7          69 m        144 m                 -                -
Mill Street   westbound      0.2    0.8    +0.6          45 m         90 m               0 s             62 s
Mill Street   northbound     0.2    0.4    +0.2          14 m         28 m                 -                -
Mill Street   southbound     0.1    0.2    +0.1          14 m         28 m                 -                -
Oak           eastbound      0.0    1.0    +1.0          15 m         90 m               0 s            162 s
Oak           westbound      0.3    0.3     0.0          42 m         42 m                 -                -
Oak           northbound     0.2    0.2     0.0          14 m         14 m                 -                -
Whole avenue                 1.5    4.3    +2.8

QUEUES
Each column shows the longest queue in 1 minute.
Up to ▁ 15  ▂ 30  ▃ 50  ▄ 80  ▅ 120  ▆ 200  ▇ 400 meters, and █ is longer.
X means that it backed up into the previous intersection.

eastbound       07:00     07:10
  Mill Street  |▁▄▄▄▃▄▅▅▅▅▆▆|
  Oak          |▂▂▄▄▄▄▄XXXXX|

westbound       07:00     07:10
  Oak          |▂▃▃▁▃▂▃▃▁▃▂▃|
  Mill Street  |▁▄▄▄▄▄▄XX▄XX|

northbound      07:00     07:10
  Mill Street  |▁▁▁▁▁▁▁▂▂▂▂▂|
  Oak          |▁▁▁▁▁▁▁▁▁▁▁▁|

southbound      07:00     07:10
  Mill Street  |▁▁▂▁▂▁▂▂▁▂▂▂|
