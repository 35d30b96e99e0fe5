method,size_mm2,capacity_a,mv_per_a_m
clipped,1.5,19,29
clipped,2.5,27,18
clipped,4,36,11
clipped,6,46,7.3
clipped,10,63,4.4
clipped,16,85,2.8
clipped,25,112,1.75
clipped,35,138,1.25
clipped,50,168,0.93
conduit,1.5,16.5,29
conduit,2.5,23,18
conduit,4,30,11
conduit,6,38,7.3
conduit,10,52,4.4
conduit,16,69,2.8
conduit,25,90,1.75
conduit,35,111,1.25
conduit,50,133,0.93
