run,fed_from,length_m,load_a,method,ambient_c,bundled_with
main,supply,15,90,clipped,30,0
kitchen,main,12,45,clipped,30,0
oven,kitchen,8,28,conduit,30,0
counter,kitchen,14,19,conduit,30,2
workshop,main,60,40,clipped,30,0
lathe,workshop,25,15,conduit,30,0
yard-lights,workshop,70,5,clipped,30,0
loft-heater,main,18,14,conduit,45,0
hall-lights,main,20,3,conduit,30,1
