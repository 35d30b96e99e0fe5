Run         Fed from  Size mm²  Breaker  Load A  Rating A  Capacity A  Total drop V  Decided by
main        supply          25  M100        100       100      112.00         2.625  fixed size
kitchen     main            10  C63          57        63       63.00         5.635  fixed size
oven        kitchen          6  B32          28        32       38.00         7.270  fixed size
counter     kitchen          4  B20          19        20       21.00         8.561  fixed size
dishwasher  kitchen        2.5  B16          10        16       23.00         7.255  minimum size

The worst drop is 8.561 V, at counter. The limit is 9.2 V.
