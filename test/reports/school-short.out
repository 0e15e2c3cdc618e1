Best of 5,120 plans for 07:00 to 07:10
Delay: 0.5 vehicle-hours, against 0.9 before
Vehicles: 250.0 arrived and 246.7 left
At the end: 3.3 on the road and 0.0 waiting to enter

TIMINGS
All the lights share a cycle of 38 s. Each green is shown as its start and end in that
cycle, then its length. It's followed by 4 s of yellow and all-red.

Intersection  Approach    Left  Through    Right  Crosswalk   Walk
School        eastbound   -     7-27 (20)  -      south side  7-27 (20)
              westbound   -     -          -      north side  7-27 (20)
              northbound  -     -          -      east side   31-3 (10)
              southbound  -     -          -      west side   31-3 (10)

DELAYS BY APPROACH
Delay is in vehicle-hours. Outside is the part of it that was spent waiting to enter.
Backed up is how long the queue reached the previous intersection.

Intersection  Approach   Vehicles  Delay  Outside  s/vehicle  Longest queue  Backed up
School        eastbound     250.0    0.5      0.0        7.0           42 m          -
Whole avenue                250.0    0.5      0.0        7.0

BEFORE AND AFTER
Delay is in vehicle-hours, and each queue is the longest.

Intersection  Approach   Before  After  Change  Queue before  Queue after  Backed up before  Backed up after
School        eastbound     0.9    0.5    -0.4          69 m         42 m                 -                -
Whole avenue                0.9    0.5    -0.4

QUEUES
Each column shows the longest queue in 1 minute.
Up to ▁ 15  ▂ 30  ▃ 50  ▄ 80  ▅ 120  ▆ 200  ▇ 400 meters, and █ is longer.
X means that it backed up into the previous intersection.

eastbound   07:00
  School   |▃▃▃▃▃▃▃▃▃▃|
