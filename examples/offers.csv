seller,grade,loads,tonnes_per_load,price_per_load,moisture,strong_fiber,contamination
Ames Recycling,mixed paper,12,21.5,1290,14,34,4.8
Birch Street Depot,mixed paper,6,19.8,1310,10.5,41,3.1
County Transfer,old newsprint,8,22,1870,9,28,0.9
Dunmore Fiber,old corrugated,10,20.4,2450,12,76,2.6
Eastgate Markets,old corrugated,4,17.25,2190,8,79,1.4
Foley Box Plant,box cuttings,5,18.6,3160,7,88,0.3
Granite Sack Works,kraft cuttings,3,16,3520,6.5,96,0.2
