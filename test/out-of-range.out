Best of 1,280 plans for 07:00 to 07:12
Delay: 2.5 vehicle-hours, against 1.5 before
Vehicles: 291.0 arrived and 270.6 left
At the end: 20.4 on the road and 0.0 waiting to enter

TIMINGS
All the lights share a cycle of 170 s. Each green is shown as its start and end in that
cycle, then its length. It's followed by 4 s of yellow and all-red.

Intersection  Approach    Left         Through        Right         Crosswalk   Walk
Mill Street   eastbound   88-99 (11)   128-83 (125)   140-83 (113)  south side  128-136 (8)
              westbound   87-99 (12)   128-84 (126)   -             north side  128-84 (126)
              northbound  119-124 (5)  103-124 (21)   119-124 (5)   east side   103-115 (12)
              southbound  -            103-115 (12)   -             west side   103-115 (12)
Oak           eastbound   -            136-88 (122)   148-88 (110)  south side  136-144 (8)
              westbound   92-105 (13)  136-105 (139)  -             north side  136-105 (139)
              northbound  125-132 (7)  -              125-132 (7)   east side   109-121 (12)
              southbound  -            -              -             west side   109-121 (12)

DELAYS BY APPROACH
Delay is in vehicle-hours. Outside is the part of it that was spent waiting to enter.
Backed up is how long the queue reached the previous intersection.

Intersection  Approach    Vehicles  Delay  Outside  s/vehicle  Longest queue  Backed up
Mill Street   eastbound      125.0    0.5      0.0       14.0           74 m          -
Mill Street   westbound       91.1    0.3        -       11.0           45 m        0 s
Mill Street   northbound      30.0    0.5      0.0       63.5           42 m          -
Mill Street   southbound      21.0    0.4      0.0       67.3           42 m          -
Oak           eastbound      104.3    0.1        -        2.2           90 m       20 s
Oak           westbound       90.0    0.2      0.0        9.6           42 m          -
Oak           northbound      25.0    0.5      0.0       70.2           28 m          -
Whole avenue                 291.0    2.5      0.0       30.7

BEFORE AND AFTER
Delay is in vehicle-hours, and each queue is the longest.

Intersection  Approach    Before  After  Change  Queue before  Queue after  Backed up before  Backed up after
Mill Street   eastbound      0.6    0.5    -0.1          69 m         74 m                 -                -
Mill Street   westbound      0.2    0.3    +0.1          45 m         45 m               0 s              0 s
Mill Street   northbound     0.2    0.5    +0.3          14 m         42 m                 -                -
Mill Street   southbound     0.1    0.4    +0.3          14 m         42 m                 -                -
Oak           eastbound      0.0    0.1    +0.1          15 m         90 m               0 s             20 s
Oak           westbound      0.3    0.2    -0.1          42 m         42 m                 -                -
Oak           northbound     0.2    0.5    +0.3          14 m         28 m                 -                -
Whole avenue                 1.5    2.5    +1.0

QUEUES
Each column shows the longest queue in 1 minute.
Up to ▁ 15  ▂ 30  ▃ 50  ▄ 80  ▅ 120  ▆ 200  ▇ 400 meters, and █ is longer.
X means that it backed up into the previous intersection.

eastbound       07:00     07:10
  Mill Street  |▁▃▃▁▃▃▂▄▄▂▄▂|
  Oak          |  ▄ ▁▄ ▄X XX|

westbound       07:00     07:10
  Oak          |▁▁▂▁▂▂▁▃▃▁▃▁|
  Mill Street  |▁▂▂▁▂▂▁▃▁▁▃▁|

northbound      07:00     07:10
  Mill Street  |▁▁▁▂▂▁▂▂▂▂▃▂|
  Oak          |▁▁▁▁▂▁▁▂▁▂▂▁|

southbound      07:00     07:10
  Mill Street  |▁▂▁▂▂▁▂▃▂▃▃▂|
