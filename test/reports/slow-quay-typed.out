Given timings for 16:00 to 17:10
Delay: 70.8 vehicle-hours
Vehicles: 1,433.3 arrived and 1,425.5 left
At the end: 7.9 on the road and 0.0 waiting to enter

TIMINGS
All the lights share a cycle of 70 s. Each green is shown as its start and end in that
cycle, then its length. It's followed by 3 s of yellow and all-red.

Intersection  Approach    Left       Through     Right  Crosswalk   Walk
Quay          eastbound   -          0-48 (48)   -      south side  0-48 (48)
              westbound   -          0-48 (48)   -      north side  0-48 (48)
              northbound  -          51-67 (16)  -      east side   51-67 (16)
              southbound  -          -           -      west side   51-67 (16)
Ferry         eastbound   14-21 (7)  14-66 (52)  -      south side  14-66 (52)
              westbound   -          24-66 (42)  -      north side  24-66 (42)
              northbound  -          -           -      east side   69-11 (12)
              southbound  -          -           -      west side   69-11 (12)

DELAYS BY APPROACH
Delay is in vehicle-hours. Outside is the part of it that was spent waiting to enter.
Backed up is how long the queue reached the previous intersection.

Intersection  Approach    Vehicles  Delay  Outside  s/vehicle  Longest queue  Backed up
Quay          eastbound      650.0   61.2     57.4      338.8          976 m          -
Quay          westbound      448.9    0.9        -        7.1           40 m        0 s
Quay          northbound     333.3    2.2      0.0       23.2           28 m          -
Ferry         eastbound      647.4    5.7        -       31.4           80 m      882 s
Ferry         westbound      450.0    1.0      0.0        7.7           44 m          -
Whole avenue               1,433.3   70.8     57.4      177.9

QUEUES
Each column shows the longest queue in 2 minutes.
Up to ▁ 15  ▂ 30  ▃ 50  ▄ 80  ▅ 120  ▆ 200  ▇ 400 meters, and █ is longer.
X means that it backed up into the previous intersection.

eastbound    16:00     16:20     16:40     17:00
  Quay      |▄▅▆▇▇▇█████████████████▇▇▇▆▅▂▂▂▂▂▂▂|
  Ferry     |XXXXXXXXXXXXXXXXXXXXXXXXXXXXX▁▁▁▁▁▁|

westbound    16:00     16:20     16:40     17:00
  Ferry     |▃▃▃▃▃▃▃▃▃▃▃▃▃▃▃▂▂▂▂▂▂▂▂▂▂▂▂▂▂▂▂▂▂▂▂|
  Quay      |▃▃▃▃▃▃▃▃▃▃▃▃▃▃▃▃▂▂▂▂▂▂▂▂▂▂▂▂▂▂▂▂▂▂▂|

northbound   16:00     16:20     16:40     17:00
  Quay      |▂▂▂▂▂▂▂▂▂▂▂▂▂▂▂▂▁▁▁▁▁▁▁▁▁▁▁▁▁▁▁▁▁▁▁|
