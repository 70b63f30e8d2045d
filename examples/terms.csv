seller,grade,loads,tonnes_per_load,price_per_load,moisture,strong_fiber,contamination,contracted,min_order
Ames Recycling,mixed paper,6,21.5,1290,14,34,4.8,1,2
Birch Street Depot,mixed paper,4,19.8,1310,10.5,41,3.1,,
County Transfer,old newsprint,4,22,1870,9,28,0.9,,2
Dunmore Fiber,old corrugated,6,20.4,2450,12,76,2.6,2,
Eastgate Markets,old corrugated,4,17.25,2190,8,79,1.4,,3
Dunmore Fiber,box cuttings,4,18.6,3160,7,88,0.3,,
