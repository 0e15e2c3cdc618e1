Given timings for 07:00 to 07:10, scaled from 45 s to 90 s
Delay: 17.8 vehicle-hours, against 3.1 before
Vehicles: 450.0 arrived and 233.8 left
At the end: 46.9 on the road and 169.3 waiting to enter

TIMINGS
All the lights share a cycle of 90 s. Each green is shown as its start and end in that
cycle, then its length. It's followed by 4 s of yellow and all-red.

Intersection  Approach    Left        Through    Right       Crosswalk   Walk
A             eastbound   -           0-20 (20)  -           south side  0-20 (20)
              westbound   28-38 (10)  0-38 (38)  -           north side  0-38 (38)
              northbound  -           -          28-38 (10)  east side   46-82 (36)
              southbound  -           -          -           west side   46-82 (36)

DELAYS BY APPROACH
Delay is in vehicle-hours. Outside is the part of it that was spent waiting to enter.
Backed up is how long the queue reached the previous intersection.

Intersection  Approach    Vehicles  Delay  Outside  s/vehicle  Longest queue  Backed up
A             eastbound      150.0    2.5      0.4       60.9          117 m          -
A             westbound      200.0    9.8      7.6      176.7          452 m          -
A             northbound     100.0    5.4      4.1      194.3          464 m          -
Whole avenue                 450.0   17.8     12.1      142.0

BEFORE AND AFTER
Delay is in vehicle-hours, and each queue is the longest.

Intersection  Approach    Before  After  Change  Queue before  Queue after  Backed up before  Backed up after
A             eastbound      1.4    2.5    +1.1          82 m        117 m                 -                -
A             westbound      1.0    9.8    +8.8          87 m        452 m                 -                -
A             northbound     0.8    5.4    +4.6          99 m        464 m                 -                -
Whole avenue                 3.1   17.8   +14.7

QUEUES
Each column shows the longest queue in 1 minute.
Up to ▁ 15  ▂ 30  ▃ 50  ▄ 80  ▅ 120  ▆ 200  ▇ 400 meters, and █ is longer.
X means that it backed up into the previous intersection.

eastbound    07:00
  A         |▃▄▄▅▅▅▅▅▅▅|

westbound    07:00
  A         |▃▅▆▆▇▇▇▇██|

northbound   07:00
  A         |▃▅▆▆▇▇▇▇██|
