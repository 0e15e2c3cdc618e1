Best of 5,120 plans for 07:00 to 07:12
Delay: 0.9 vehicle-hours, against 1.7 before
Vehicles: 337.0 arrived and 329.8 left
At the end: 7.2 on the road and 0.0 waiting to enter

TIMINGS
All the lights share a cycle of 50 s. Each green is shown as its start and end in that
cycle, then its length. It's followed by 4 s of yellow and all-red.

Intersection  Approach    Left  Through     Right  Crosswalk   Walk
Elm           eastbound   -     47-27 (30)  -      south side  47-27 (30)
              westbound   -     47-27 (30)  -      north side  47-27 (30)
              northbound  -     31-43 (12)  -      east side   31-43 (12)
              southbound  -     31-43 (12)  -      west side   31-43 (12)

DELAYS BY APPROACH
Delay is in vehicle-hours. Outside is the part of it that was spent waiting to enter.
Backed up is how long the queue reached the previous intersection.

Intersection  Approach    Vehicles  Delay  Outside  s/vehicle  Longest queue  Backed up
Elm           eastbound      145.0    0.3      0.0        6.7           56 m          -
Elm           westbound       90.0    0.1      0.0        5.2           28 m          -
Elm           northbound      60.0    0.3      0.0       16.7           42 m          -
Elm           southbound      42.0    0.2      0.0       15.8           28 m          -
Whole avenue                 337.0    0.9      0.0        9.2

BEFORE AND AFTER
Delay is in vehicle-hours, and each queue is the longest.

Intersection  Approach    Before  After  Change  Queue before  Queue after  Backed up before  Backed up after
Elm           eastbound      1.1    0.3    -0.8         151 m         56 m                 -                -
Elm           westbound      0.3    0.1    -0.2          42 m         28 m                 -                -
Elm           northbound     0.2    0.3    +0.1          28 m         42 m                 -                -
Elm           southbound     0.1    0.2    +0.1          14 m         28 m                 -                -
Whole avenue                 1.7    0.9    -0.8

QUEUES
Each column shows the longest queue in 1 minute.
Up to ▁ 15  ▂ 30  ▃ 50  ▄ 80  ▅ 120  ▆ 200  ▇ 400 meters, and █ is longer.
X means that it backed up into the previous intersection.

eastbound    07:00     07:10
  Elm       |▃▃▃▃▃▃▄▄▄▄▄▄|

westbound    07:00     07:10
  Elm       |▂▂▂▂▂▂▂▂▂▂▂▂|

northbound   07:00     07:10
  Elm       |▁▂▂▂▂▂▂▃▃▃▃▃|

southbound   07:00     07:10
  Elm       |▁▁▁▁▁▁▂▂▂▂▂▂|
