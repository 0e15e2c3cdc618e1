Best of 1,280 plans for 07:00 to 07:20
Delay: 5.0 vehicle-hours, against 9.5 after the first round
Vehicles: 745.0 arrived and 719.3 left
At the end: 25.6 on the road and 0.1 waiting to enter

TIMINGS
All the lights share a cycle of 95 s. Each green is shown as its start and end in that
cycle, then its length. It's followed by 4 s of yellow and all-red.

Intersection  Approach    Left        Through     Right       Crosswalk   Walk
Quay          eastbound   33-45 (12)  71-45 (69)  83-45 (57)  south side  71-79 (8)
              westbound   -           71-29 (53)  83-29 (41)  north side  71-79 (8)
              northbound  -           49-67 (18)  -           east side   49-67 (18)
              southbound  -           -           -           west side   49-67 (18)
Ferry         eastbound   41-62 (21)  82-15 (28)  -           south side  82-15 (28)
              westbound   -           66-15 (44)  -           north side  66-15 (44)
              northbound  -           -           41-78 (37)  east side   19-37 (18)
              southbound  -           -           -           west side   19-37 (18)

DELAYS BY APPROACH
Delay is in vehicle-hours. Outside is the part of it that was spent waiting to enter.
Backed up is how long the queue reached the previous intersection.

Intersection  Approach    Vehicles  Delay  Outside  s/vehicle  Longest queue  Backed up
Quay          eastbound      266.7    0.6      0.0        7.8           28 m          -
Quay          westbound      254.2    0.0        -        0.0           14 m        0 s
Quay          northbound      45.0    0.4      0.0       32.9           28 m          -
Ferry         eastbound      209.3    1.6        -       26.9           55 m        0 s
Ferry         westbound      266.7    1.3      0.0       17.6           56 m          -
Ferry         northbound     166.7    1.1      0.0       24.1           77 m          -
Whole avenue                 745.0    5.0      0.0       24.0

QUEUES
Each column shows the longest queue in 1 minute.
Up to ▁ 15  ▂ 30  ▃ 50  ▄ 80  ▅ 120  ▆ 200  ▇ 400 meters, and █ is longer.
X means that it backed up into the previous intersection.

eastbound    07:00     07:10
  Quay      |▁▂▂▁▂▂▁▂▁▂▂▁▂▂▁▂▂▂▂▁|
  Ferry     |▁▃▃▃▂▃▃▃▃▃▃▄▃▄▄▄▄▃▄▄|

westbound    07:00     07:10
  Ferry     |▃▃▃▂▃▃▂▃▃▃▄▃▄▄▂▄▄▄▄▃|
  Quay      | ▁▁ ▁ ▁▁ ▁▁ ▁ ▁▁ ▁▁ |

northbound   07:00     07:10
  Quay      |▁▁▂▂▂▂▂▂▂▁▂▂▁▂▂▂▂▂▂▂|
  Ferry     |▃▃▄▄▄▄▄▄▄▄▄▄▄▄▄▄▄▄▄▄|
