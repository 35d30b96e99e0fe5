breaker,rating_a
B6,6
B10,10
B16,16
B20,20
B32,32
C40,40
C50,50
C63,63
M100,100
M125,125
