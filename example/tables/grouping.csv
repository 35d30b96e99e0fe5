method,from_bundled,to_bundled,factor
*,0,0,1
conduit,1,1,0.8
conduit,2,2,0.7
conduit,3,5,0.57
clipped,1,1,0.85
clipped,2,5,0.72
