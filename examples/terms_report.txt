This is the cheapest blend that meets the recipe.

Seller              Grade           Loads  Offered  Contracted  Min order  Dry tonnes       Cost
Ames Recycling      mixed paper         2        6           1          2      36.980   2,580.00
Birch Street Depot  mixed paper         3        4           0          0      53.163   3,930.00
Dunmore Fiber       old corrugated      2        6           2          0      35.904   4,900.00
Eastgate Markets    old corrugated      3        4           0          3      47.610   6,570.00
Dunmore Fiber       box cuttings        2        4           0          0      34.596   6,320.00
Total                                  12                                     208.253  24,300.00

New bill  24,300.00
Old bill  25,200.00  for a blend that misses the recipe on seller share, minimum orders

Tightest limits first                 Recipe      Blend     Room
share from Dunmore Fiber, at most   34.000 %   33.853 %  0.147 %
contamination, at most               2.500 %    2.462 %  0.038 %
strong fiber, at least              60.000 %   62.286 %  2.286 %
dry weight, at least               200.000 t  208.253 t  8.253 t
moisture, at most                   11.000 %   10.294 %  0.706 %
