run,fed_from,length_m,load_a,method,ambient_c,bundled_with,fixed_size_mm2,min_size_mm2,max_size_mm2,allowed_breakers
main,supply,15,100,clipped,30,0,25,,,M100
kitchen,main,12,,clipped,30,0,10,,,C63
oven,kitchen,8,28,conduit,30,0,6,,,B32
counter,kitchen,14,19,conduit,30,2,4,,,B20
dishwasher,kitchen,9,10,conduit,30,0,,2.5,6,B16;B20
