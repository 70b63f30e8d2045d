This is the cheapest blend that meets the recipe.

Seller              Grade           Loads  Offered  Dry tonnes       Cost
Ames Recycling      mixed paper         1       12      18.490   1,290.00
Birch Street Depot  mixed paper         6        6     106.326   7,860.00
County Transfer     old newsprint       2        8      40.040   3,740.00
Dunmore Fiber       old corrugated     10       10     179.520  24,500.00
Eastgate Markets    old corrugated      4        4      63.480   8,760.00
Total                                  23              407.856  46,150.00

New bill  46,150.00
Old bill  50,720.00
Saving     4,570.00

Tightest limits first      Recipe      Blend      Room
contamination, at most    2.500 %    2.476 %   0.024 %
strong fiber, at least   60.000 %   60.726 %   0.726 %
moisture, at most        11.000 %   10.812 %   0.188 %
dry weight, at least    400.000 t  407.856 t   7.856 t
dry weight, at most     420.000 t  407.856 t  12.144 t
