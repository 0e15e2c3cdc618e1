Given timings for 07:00 to 07:12, scaled from 62 s to 93 s
Delay: 2.4 vehicle-hours, against 1.5 before
Vehicles: 291.0 arrived and 272.0 left
At the end: 19.0 on the road and 0.0 waiting to enter

TIMINGS
All the lights share a cycle of 93 s. Each green is shown as its start and end in that
cycle, then its length. It's followed by 4 s of yellow and all-red.

Intersection  Approach    Left       Through     Right       Crosswalk   Walk
Mill Street   eastbound   47-54 (7)  5-41 (36)   23-41 (18)  south side  5-17 (12)
              westbound   47-54 (7)  5-41 (36)   -           north side  5-41 (36)
              northbound  60-68 (8)  60-92 (32)  84-92 (8)   east side   60-78 (18)
              southbound  -          74-92 (18)  -           west side   74-92 (18)
Oak           eastbound   -          14-50 (36)  32-50 (18)  south side  14-26 (12)
              westbound   0-8 (8)    0-50 (50)   -           north side  0-50 (50)
              northbound  80-87 (7)  -           80-87 (7)   east side   56-74 (18)
              southbound  -          -           -           west side   56-74 (18)

DELAYS BY APPROACH
Delay is in vehicle-hours. Outside is the part of it that was spent waiting to enter.
Backed up is how long the queue reached the previous intersection.

Intersection  Approach    Vehicles  Delay  Outside  s/vehicle  Longest queue  Backed up
Mill Street   eastbound      125.0    0.9      0.0       24.9           91 m          -
Mill Street   westbound       88.8    0.3        -       13.0           90 m       15 s
Mill Street   northbound      30.0    0.2      0.0       28.1           14 m          -
Mill Street   southbound      21.0    0.2      0.0       31.9           28 m          -
Oak           eastbound       99.8    0.1        -        4.0           90 m       36 s
Oak           westbound       90.0    0.4      0.0       14.4           56 m          -
Oak           northbound      25.0    0.3      0.0       40.0           14 m          -
Whole avenue                 291.0    2.4      0.0       29.1

BEFORE AND AFTER
Delay is in vehicle-hours, and each queue is the longest.

Intersection  Approach    Before  After  Change  Queue before  Queue after  Backed up before  Backed up after
Mill Street   eastbound      0.6    0.9    +0.3          69 m         91 m                 -                -
Mill Street   westbound      0.2    0.3    +0.1          45 m         90 m               0 s             15 s
Mill Street   northbound     0.2    0.2     0.0          14 m         14 m                 -                -
Mill Street   southbound     0.1    0.2    +0.1          14 m         28 m                 -                -
Oak           eastbound      0.0    0.1    +0.1          15 m         90 m               0 s             36 s
Oak           westbound      0.3    0.4    +0.1          42 m         56 m                 -                -
Oak           northbound     0.2    0.3    +0.1          14 m         14 m                 -                -
Whole avenue                 1.5    2.4    +0.9

QUEUES
Each column shows the longest queue in 1 minute.
Up to ▁ 15  ▂ 30  ▃ 50  ▄ 80  ▅ 120  ▆ 200  ▇ 400 meters, and █ is longer.
X means that it backed up into the previous intersection.

eastbound       07:00     07:10
  Mill Street  |▂▄▃▄▄▃▄▅▅▅▅▅|
  Oak          |▁▄▁▄▄▄X▃XX▁X|

westbound       07:00     07:10
  Oak          |▁▃▂▃▃▂▃▄▂▄▄▃|
  Mill Street  |▁▄▂▄▄▁▄XXX▄X|

northbound      07:00     07:10
  Mill Street  |▁▁▁▁▁▁▁▁▁▁▁▁|
  Oak          |▁▁▁▁▁▁▁▁▁▁▁▁|

southbound      07:00     07:10
  Mill Street  |▁▁▁▁▁▁▁▂▂▂▂▂|
