Best of 5,120 plans for 07:00 to 08:00
Delay: 4.2 vehicle-hours, against 143.4 before
Vehicles: 2,200.0 arrived and 2,191.4 left
At the end: 8.6 on the road and 0.0 waiting to enter

TIMINGS
All the lights share a cycle of 60 s. Each green is shown as its start and end in that
cycle, then its length. It's followed by 4 s of yellow and all-red.

Intersection  Approach    Left  Through    Right  Crosswalk   Walk
School        eastbound   -     9-51 (42)  -      south side  9-51 (42)
              westbound   -     -          -      north side  9-51 (42)
              northbound  -     -          -      east side   55-5 (10)
              southbound  -     -          -      west side   55-5 (10)

DELAYS BY APPROACH
Delay is in vehicle-hours. Outside is the part of it that was spent waiting to enter.
Backed up is how long the queue reached the previous intersection.

Intersection  Approach   Vehicles  Delay  Outside  s/vehicle  Longest queue  Backed up
School        eastbound   2,200.0    4.2      0.2        6.8           74 m          -
Whole avenue              2,200.0    4.2      0.2        6.8

BEFORE AND AFTER
Delay is in vehicle-hours, and each queue is the longest.

Intersection  Approach   Before  After  Change  Queue before  Queue after  Backed up before  Backed up after
School        eastbound   143.4    4.2  -139.2       1,042 m         74 m                 -                -
Whole avenue              143.4    4.2  -139.2

QUEUES
Each column shows the longest queue in 1 minute.
Up to ▁ 15  ▂ 30  ▃ 50  ▄ 80  ▅ 120  ▆ 200  ▇ 400 meters, and █ is longer.
X means that it backed up into the previous intersection.

eastbound   07:00     07:10     07:20     07:30     07:40     07:50
  School   |▂▄▄▄▄▄▄▄▄▄▄▄▄▄▄▄▄▄▄▄▄▄▄▄▄▄▄▄▄▄▄▄▄▄▄▄▄▄▄▄▄▄▄▄▄▄▄▄▄▄▄▄▄▄▄▄▄▄▄▄|
