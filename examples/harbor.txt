# Harbor Avenue's morning peak. Most of the traffic heads east, toward downtown.
speed 50
lanes 2
cycle 60 150

times 06:30 07:00 07:30 08:00 08:30 09:00 09:30

intersection Cannery
  crossing avenue 18 street 10
  eastbound   left 5  right 4  arrivals 800 1350 1900 1800 1150 700
  westbound   left 6  right 5
  northbound  left 15 right 35 arrivals 120 180 240 240 180 120
  southbound  left 35 right 15 arrivals 100 160 220 200 160 100
block 260
intersection Mill
  crossing avenue 18 street 9
  eastbound   left 0  right 5
  westbound   left 6  right 0
  northbound  left 35 right 65 arrivals 60 100 140 140 100 60
  southbound  none
block 180
intersection Chapel
  crossing avenue 18 street 10
  eastbound   left 4  right 4
  westbound   left 0  right 6
  northbound  left 0  right 30 arrivals 90 140 190 190 140 90
  southbound  left 0  right 20 arrivals 80 130 170 170 130 80
block 110
intersection Market
  crossing avenue 22 street 16
  eastbound   left 9  right 7  bay 55
  westbound   left 10 right 8  bay 55
  northbound  left 14 right 14 lanes 2 arrivals 350 620 900 880 600 380
  southbound  left 16 right 12 lanes 2 arrivals 320 580 840 840 560 340
block 95
intersection Library
  crossing avenue 18 street 9
  eastbound   left 0  right 0  bay 20
  westbound   left 0  right 0  bay 20
  northbound  none
  southbound  left 50 right 50 arrivals 40 80 120 120 80 40
block 310
intersection Foundry
  crossing avenue 18 street 12
  eastbound   left 7  right 6
  westbound   left 7  right 6
  northbound  left 18 right 24 arrivals 130 210 290 280 200 140
  southbound  left 26 right 16 arrivals 120 200 270 270 190 130
block 150
intersection Orchard
  crossing avenue 18 street 9
  eastbound   left 3  right 3
  westbound   left 4  right 4
  northbound  left 0  right 40 arrivals 50 80 110 110 80 50
  southbound  left 0  right 30 arrivals 50 80 110 110 80 50
block 220
intersection Station
  crossing avenue 20 street 14
  eastbound   left 10 right 10 bay 60
  westbound   left 8  right 8  arrivals 500 800 1100 1100 800 550
  northbound  left 18 right 18 lanes 2 arrivals 240 380 520 520 400 280
  southbound  left 18 right 18 lanes 2 arrivals 220 360 480 480 380 260
