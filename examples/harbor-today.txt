Made-up timings for Harbor Avenue before its retiming, as the office might type them. Every
intersection starts its cycle at the same moment.

TIMINGS
All the lights share a cycle of 120 s.
Intersection  Approach    Left   Through  Right    Crosswalk   Walk
Cannery       eastbound   0-10   14-72    28-72    south side  14-24
              westbound   0-10   14-72    28-72    north side  14-24
              northbound  76-84  88-116   110-116  east side   88-106
              southbound  76-84  88-116   110-116  west side   88-106
Mill          eastbound   -      14-72    27-72    south side  14-23
              westbound   0-10   14-72    -        north side  14-23
              northbound  76-84  -        110-116  east side   88-106
              southbound  -      -        -        west side   88-106
Chapel        eastbound   0-10   14-72    28-72    south side  14-24
              westbound   -      14-72    28-72    north side  14-24
              northbound  -      88-116   110-116  east side   88-106
              southbound  -      88-116   110-116  west side   88-106
Market        eastbound   0-16   20-66    40-66    south side  20-36
              westbound   0-16   20-66    40-66    north side  20-36
              northbound  70-78  82-116   108-116  east side   82-104
              southbound  70-78  82-116   108-116  west side   82-104
Library       eastbound   -      14-72    -        south side  14-23
              westbound   -      14-72    -        north side  14-23
              northbound  -      -        -        east side   88-106
              southbound  76-84  -        110-116  west side   88-106
Foundry       eastbound   0-10   14-72    30-72    south side  14-26
              westbound   0-10   14-72    30-72    north side  14-26
              northbound  76-84  88-116   110-116  east side   88-106
              southbound  76-84  88-116   110-116  west side   88-106
Orchard       eastbound   0-10   14-72    27-72    south side  14-23
              westbound   0-10   14-72    27-72    north side  14-23
              northbound  -      88-116   110-116  east side   88-106
              southbound  -      88-116   110-116  west side   88-106
Station       eastbound   0-16   20-66    38-66    south side  20-34
              westbound   0-16   20-66    38-66    north side  20-34
              northbound  70-78  82-116   106-116  east side   82-102
              southbound  70-78  82-116   106-116  west side   82-102
