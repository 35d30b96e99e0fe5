Run          Fed from  Size mm²  Breaker  Load A  Rating A  Capacity A  Total drop V  Decided by
main         supply          25  M100         90       100      112.00         2.363  load
kitchen      main            10  C63          45        63       63.00         4.739  breaker rating (breaker raised to coordinate)
oven         kitchen          6  B32          28        32       38.00         6.374  breaker rating
counter      kitchen          4  B20          19        20       21.00         7.665  grouping
workshop     main            25  C40          40        40      112.00         6.563  voltage drop to yard-lights
lathe        workshop        10  B16          15        16       52.00         8.213  voltage drop to lathe
yard-lights  workshop         6  B6            5         6       46.00         9.118  voltage drop to yard-lights
loft-heater  main           2.5  B16          14        16       18.17         6.899  heat
hall-lights  main           1.5  B6            3         6       13.20         4.103  smallest size

The worst drop is 9.118 V, at yard-lights. The limit is 9.2 V.
