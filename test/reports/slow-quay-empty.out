Given timings for 16:30 to 16:35
Delay: 0.0 vehicle-hours, against 0.0 before
Vehicles: 0.0 arrived and 0.0 left
At the end: 0.0 on the road and 0.0 waiting to enter

TIMINGS
All the lights share a cycle of 70 s. Each green is shown as its start and end in that
cycle, then its length. It's followed by 3 s of yellow and all-red.

Intersection  Approach    Left       Through     Right  Crosswalk   Walk
Quay          eastbound   -          0-48 (48)   -      south side  0-48 (48)
              westbound   -          0-48 (48)   -      north side  0-48 (48)
              northbound  -          51-67 (16)  -      east side   51-67 (16)
              southbound  -          -           -      west side   51-67 (16)
Ferry         eastbound   14-21 (7)  14-66 (52)  -      south side  14-66 (52)
              westbound   -          24-66 (42)  -      north side  24-66 (42)
              northbound  -          -           -      east side   69-11 (12)
              southbound  -          -           -      west side   69-11 (12)

DELAYS BY APPROACH
Delay is in vehicle-hours. Outside is the part of it that was spent waiting to enter.
Backed up is how long the queue reached the previous intersection.

Intersection  Approach    Vehicles  Delay  Outside  s/vehicle  Longest queue  Backed up
Quay          eastbound        0.0    0.0      0.0          -            0 m          -
Quay          westbound        0.0    0.0        -          -            0 m        0 s
Quay          northbound       0.0    0.0      0.0          -            0 m          -
Ferry         eastbound        0.0    0.0        -          -            0 m        0 s
Ferry         westbound        0.0    0.0      0.0          -            0 m          -
Whole avenue                   0.0    0.0      0.0          -

BEFORE AND AFTER
Delay is in vehicle-hours, and each queue is the longest.

Intersection  Approach    Before  After  Change  Queue before  Queue after  Backed up before  Backed up after
Quay          eastbound      0.0    0.0     0.0           0 m          0 m                 -                -
Quay          westbound      0.0    0.0     0.0           0 m          0 m               0 s              0 s
Quay          northbound     0.0    0.0     0.0           0 m          0 m                 -                -
Ferry         eastbound      0.0    0.0     0.0           0 m          0 m               0 s              0 s
Ferry         westbound      0.0    0.0     0.0           0 m          0 m                 -                -
Whole avenue                 0.0    0.0     0.0

QUEUES
Each column shows the longest queue in 1 minute.
Up to ▁ 15  ▂ 30  ▃ 50  ▄ 80  ▅ 120  ▆ 200  ▇ 400 meters, and █ is longer.
X means that it backed up into the previous intersection.

eastbound    16:30
  Quay      |     |
  Ferry     |     |

westbound    16:30
  Ferry     |     |
  Quay      |     |

northbound   16:30
  Quay      |     |
