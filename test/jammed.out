Best of 6 plans for 08:00 to 08:04
Delay: 2.7 vehicle-hours, against 2.8 after the first round
Vehicles: 118.0 arrived and 46.9 left
At the end: 17.3 on the road and 53.8 waiting to enter

TIMINGS
All the lights share a cycle of 60 s. Each green is shown as its start and end in that
cycle, then its length. It's followed by 4 s of yellow and all-red.

Intersection  Approach    Left       Through     Right      Crosswalk   Walk
Mill          eastbound   -          48-21 (33)  2-21 (19)  south side  48-58 (10)
              westbound   -          48-21 (33)  -          north side  48-21 (33)
              northbound  -          -           -          east side   34-44 (10)
              southbound  25-30 (5)  -           -          west side   25-44 (19)
Oak           eastbound   -          17-29 (12)  -          south side  17-29 (12)
              westbound   -          -           -          north side  17-29 (12)
              northbound  -          33-13 (40)  -          east side   33-13 (40)
              southbound  -          -           -          west side   33-13 (40)

DELAYS BY APPROACH
Delay is in vehicle-hours. Outside is the part of it that was spent waiting to enter.

Intersection  Approach    Vehicles  Delay  Outside  s/vehicle
Mill          eastbound       90.0    2.3      1.8       90.1
Mill          westbound        0.0    0.0        -          -
Mill          southbound       8.0    0.1      0.0       51.1
Oak           eastbound       32.4    0.3        -       33.2
Oak           northbound      20.0    0.0      0.0        4.0
Whole avenue                 118.0    2.7      1.8       82.0
