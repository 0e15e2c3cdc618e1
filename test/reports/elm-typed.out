Given timings for 07:00 to 07:06
Delay: 0.4 vehicle-hours
Vehicles: 142.0 arrived and 136.7 left
At the end: 5.3 on the road and 0.0 waiting to enter

TIMINGS
All the lights share a cycle of 50 s. Each green is shown as its start and end in that
cycle, then its length. It's followed by 4 s of yellow and all-red.

Intersection  Approach    Left  Through     Right  Crosswalk   Walk
Elm           eastbound   -     0-20 (20)   -      south side  0-20 (20)
              westbound   -     0-20 (20)   -      north side  0-20 (20)
              northbound  -     24-46 (22)  -      east side   24-46 (22)
              southbound  -     24-46 (22)  -      west side   24-46 (22)

DELAYS BY APPROACH
Delay is in vehicle-hours. Outside is the part of it that was spent waiting to enter.
Backed up is how long the queue reached the previous intersection.

Intersection  Approach    Vehicles  Delay  Outside  s/vehicle  Longest queue  Backed up
Elm           eastbound       60.0    0.2      0.0       13.1           56 m          -
Elm           westbound       40.0    0.1      0.0       11.3           28 m          -
Elm           northbound      24.0    0.1      0.0        8.4           14 m          -
Elm           southbound      18.0    0.0      0.0        8.1           14 m          -
Whole avenue                 142.0    0.4      0.0       11.2

QUEUES
Each column shows the longest queue in 1 minute.
Up to ▁ 15  ▂ 30  ▃ 50  ▄ 80  ▅ 120  ▆ 200  ▇ 400 meters, and █ is longer.
X means that it backed up into the previous intersection.

eastbound    07:00
  Elm       |▄▄▄▄▄▄|

westbound    07:00
  Elm       |▂▂▂▂▂▂|

northbound   07:00
  Elm       |▁▁▁▁▁▁|

southbound   07:00
  Elm       |▁▁▁▁▁▁|
