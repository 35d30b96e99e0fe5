method,from_c,to_c,factor
*,10,30,1
*,31,35,0.94
*,36,40,0.87
*,41,45,0.79
*,46,50,0.71
