# A four-hour peak on a long avenue, heavy enough to fill some of its blocks.
speed 50
lanes 2

times 06:00 06:15 06:30 06:45 07:00 07:15 07:30 07:45 08:00 08:15 08:30 08:45 09:00 09:15 09:30 09:45 10:00

intersection Alder
  crossing avenue 19 street 9
  eastbound   left 5 right 3 arrivals 900 1060 1240 1405 1580 1825 1980 2070 2070 1885 1800 1590 1295 1170 1020 825
  westbound   left 4 right 6
  northbound  left 31 right 26 arrivals 100 120 135 165 180 210 220 230 225 220 195 180 155 135 110 95
  southbound  left 18 right 25 arrivals 135 150 180 205 230 270 285 295 295 270 250 215 190 175 145 120
block 245
intersection Birch
  crossing avenue 18 street 12
  eastbound   left 4 right 6
  westbound   left 4 right 3
  northbound  left 27 right 36 arrivals 80 90 105 120 145 160 165 175 175 165 150 135 120 105 90 70
  southbound  left 22 right 40 arrivals 85 95 110 135 155 175 175 195 185 185 165 150 125 110 95 80
block 170
intersection Cedar
  crossing avenue 18 street 8
  eastbound   left 3 right 4
  westbound   left 4 right 4
  northbound  left 23 right 40 arrivals 100 115 135 150 180 200 210 215 230 215 190 175 155 125 110 90
  southbound  left 20 right 34 arrivals 155 180 215 250 280 315 335 345 330 330 305 270 230 205 165 140
block 330
intersection Dock
  crossing avenue 18 street 15
  eastbound   left 7 right 6 bay 60
  westbound   left 9 right 8 bay 60
  northbound  left 16 right 20 lanes 2 arrivals 400 455 560 610 745 845 885 885 935 895 800 700 600 520 445 385
  southbound  left 20 right 17 lanes 2 arrivals 375 455 510 605 680 800 865 830 845 810 780 680 570 490 440 375
block 295
intersection Elm
  crossing avenue 18 street 12
  eastbound   left 5 right 4
  westbound   left 2 right 3
  northbound  left 17 right 24 arrivals 80 100 110 130 150 165 180 180 185 185 165 145 125 110 95 80
  southbound  left 28 right 22 arrivals 115 135 155 170 200 230 240 250 245 230 215 200 170 150 125 105
block 345
intersection Ferry
  crossing avenue 16 street 10
  eastbound   left 2 right 3
  westbound   left 2 right 6
  northbound  left 18 right 21 arrivals 85 105 115 130 150 170 190 185 200 180 175 155 125 110 95 80
  southbound  left 35 right 30 arrivals 65 80 95 105 120 135 145 145 145 145 130 115 100 90 75 65
block 330
intersection Grove
  crossing avenue 19 street 10
  eastbound   left 4 right 4
  westbound   left 6 right 4
  northbound  left 24 right 26 arrivals 95 110 120 150 165 190 200 205 220 195 180 165 140 125 105 85
  southbound  none
block 130
intersection Hill
  crossing avenue 16 street 9
  eastbound   left 3 right 3
  westbound   left 3 right 6
  northbound  left 17 right 28 arrivals 140 160 175 200 245 265 290 310 290 290 260 230 205 170 145 120
  southbound  left 25 right 29 arrivals 75 90 100 115 130 155 165 175 175 160 150 130 115 100 85 70
block 400
intersection Iron
  crossing avenue 22 street 14
  eastbound   left 7 right 7 bay 60
  westbound   left 9 right 6 bay 60
  northbound  left 21 right 20 lanes 2 arrivals 395 465 540 605 740 785 870 920 930 885 750 700 605 525 435 390
  southbound  left 18 right 20 lanes 2 arrivals 405 475 530 610 725 815 890 900 920 875 770 695 605 515 450 380
block 270
intersection Juniper
  crossing avenue 18 street 9
  eastbound   left 2 right 3
  westbound   left 6 right 5
  northbound  left 20 right 36 arrivals 90 105 120 135 160 180 195 205 205 195 175 150 130 110 100 85
  southbound  left 16 right 35 arrivals 150 180 200 245 270 315 330 325 330 310 300 250 235 205 170 145
block 360
intersection King
  crossing avenue 16 street 11
  eastbound   left 3 right 6
  westbound   left 5 right 6
  northbound  left 20 right 30 arrivals 115 145 165 180 215 240 250 260 260 260 225 200 180 150 135 115
  southbound  left 23 right 26 arrivals 85 100 110 135 150 170 185 195 195 180 165 150 130 110 95 80
block 110
intersection Larch
  crossing avenue 16 street 8
  eastbound   left 2 right 3
  westbound   left 6 right 5
  northbound  left 35 right 24 arrivals 70 85 95 110 125 145 150 160 160 150 140 125 110 95 80 65
  southbound  left 21 right 37 arrivals 65 75 85 100 110 120 140 140 140 135 120 110 95 80 70 55
block 155
intersection Maple
  crossing avenue 16 street 11
  eastbound   left 6 right 6
  westbound   left 5 right 5
  northbound  left 34 right 38 arrivals 160 180 205 245 280 315 335 340 345 330 310 270 235 205 175 145
  southbound  left 26 right 28 arrivals 120 135 150 185 205 230 240 260 265 245 225 200 165 150 135 110
block 120
intersection North
  crossing avenue 21 street 15
  eastbound   left 11 right 8 bay 60
  westbound   left 8 right 10 bay 60
  northbound  left 17 right 17 lanes 2 arrivals 340 385 475 540 610 695 760 750 780 745 685 580 520 435 385 315
  southbound  left 18 right 19 lanes 2 arrivals 310 370 415 500 580 655 680 730 730 655 600 525 480 420 355 300
block 340
intersection Oak
  crossing avenue 17 street 12
  eastbound   left 4 right 6
  westbound   left 6 right 4
  northbound  none
  southbound  left 19 right 24 arrivals 120 140 155 190 215 235 250 265 265 245 225 200 180 160 130 110
block 125
intersection Pine
  crossing avenue 19 street 10
  eastbound   left 4 right 3
  westbound   left 6 right 4
  northbound  left 18 right 27 arrivals 110 130 155 185 200 225 250 255 255 240 220 190 165 145 125 105
  southbound  left 30 right 30 arrivals 115 130 145 170 205 230 250 240 250 245 220 195 165 140 125 105
block 240
intersection Quarry
  crossing avenue 16 street 8
  eastbound   left 6 right 3
  westbound   left 6 right 4
  northbound  left 16 right 28 arrivals 75 85 105 115 135 160 165 170 170 160 145 135 115 100 90 70
  southbound  left 28 right 39 arrivals 155 180 200 235 270 300 345 340 345 330 305 270 235 195 180 140
block 230
intersection River
  crossing avenue 17 street 11
  eastbound   left 2 right 3
  westbound   left 2 right 6
  northbound  left 31 right 31 arrivals 80 85 100 115 130 150 165 170 160 160 140 130 110 95 85 70
  southbound  left 25 right 24 arrivals 100 115 130 145 170 190 210 210 210 210 195 165 140 125 105 95
block 90
intersection Spruce
  crossing avenue 22 street 13
  eastbound   left 9 right 7 bay 60
  westbound   left 8 right 8 bay 60
  northbound  left 20 right 22 lanes 2 arrivals 335 395 460 515 630 700 730 755 755 715 680 590 515 430 395 315
  southbound  left 19 right 15 lanes 2 arrivals 395 435 520 610 700 775 845 870 860 775 735 650 585 500 425 360
block 210
intersection Tower
  crossing avenue 18 street 10
  eastbound   left 5 right 5
  westbound   left 5 right 5 arrivals 675 760 875 1065 1205 1395 1420 1490 1525 1375 1265 1160 985 845 735 635
  northbound  left 31 right 40 arrivals 75 85 95 115 130 145 155 165 160 155 135 120 110 95 80 65
  southbound  left 26 right 37 arrivals 90 100 120 140 150 170 190 195 195 185 165 155 135 115 95 85
