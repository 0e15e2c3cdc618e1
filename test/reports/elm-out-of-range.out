Best of 5,120 plans for 07:00 to 07:12
Delay: 1.2 vehicle-hours, against 0.9 before
Vehicles: 337.0 arrived and 327.5 left
At the end: 9.5 on the road and 0.0 waiting to enter

TIMINGS
All the lights share a cycle of 80 s. Each green is shown as its start and end in that
cycle, then its length. It's followed by 4 s of yellow and all-red.

Intersection  Approach    Left  Through     Right  Crosswalk   Walk
Elm           eastbound   -     43-19 (56)  -      south side  43-19 (56)
              westbound   -     43-19 (56)  -      north side  43-19 (56)
              northbound  -     23-39 (16)  -      east side   23-39 (16)
              southbound  -     23-39 (16)  -      west side   23-39 (16)

DELAYS BY APPROACH
Delay is in vehicle-hours. Outside is the part of it that was spent waiting to enter.
Backed up is how long the queue reached the previous intersection.

Intersection  Approach    Vehicles  Delay  Outside  s/vehicle  Longest queue  Backed up
Elm           eastbound      145.0    0.2      0.0        6.1           69 m          -
Elm           westbound       90.0    0.1      0.0        4.8           28 m          -
Elm           northbound      60.0    0.5      0.0       29.0           56 m          -
Elm           southbound      42.0    0.3      0.0       27.3           42 m          -
Whole avenue                 337.0    1.2      0.0       12.4

BEFORE AND AFTER
Delay is in vehicle-hours, and each queue is the longest.

Intersection  Approach    Before  After  Change  Queue before  Queue after  Backed up before  Backed up after
Elm           eastbound      0.3    0.2    -0.1          56 m         69 m                 -                -
Elm           westbound      0.1    0.1     0.0          28 m         28 m                 -                -
Elm           northbound     0.3    0.5    +0.2          42 m         56 m                 -                -
Elm           southbound     0.2    0.3    +0.1          28 m         42 m                 -                -
Whole avenue                 0.9    1.2    +0.3

QUEUES
Each column shows the longest queue in 1 minute.
Up to ▁ 15  ▂ 30  ▃ 50  ▄ 80  ▅ 120  ▆ 200  ▇ 400 meters, and █ is longer.
X means that it backed up into the previous intersection.

eastbound    07:00     07:10
  Elm       |▃▂▃▃▃▂▃▄▄▃▄▄|

westbound    07:00     07:10
  Elm       |▂▂▂▂▂▂▂▂▂▂▂▂|

northbound   07:00     07:10
  Elm       |▁▃▃▃▃▃▄▄▄▄▄▄|

southbound   07:00     07:10
  Elm       |▁▂▂▂▂▂▂▃▃▃▃▃|
