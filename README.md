# Buying the wastepaper mix

`wastepaper` chooses the cheapest whole truckloads of wastepaper that meet a mill's fiber recipe. It
prints the purchases, their bill beside that of the mill's old cheapest-first buyer, and the recipe's
limits with the tightest first.

## Running it
Building needs Python 3.11 or later and a C compiler. Keep the folder wastepaper.foreign beside the
program.

    stet build -o tmp/wastepaper
    tmp/wastepaper examples/offers.csv --dry-tonnes 400 --max-dry-tonnes 420 \
      --min-strong-fiber 60 --max-contamination 2.5 --max-moisture 11

It prints:

    This is the cheapest blend that meets the recipe.

    Seller              Grade           Loads  Offered  Dry tonnes       Cost
    Ames Recycling      mixed paper         1       12      18.490   1,290.00
    Birch Street Depot  mixed paper         6        6     106.326   7,860.00
    County Transfer     old newsprint       2        8      40.040   3,740.00
    Dunmore Fiber       old corrugated     10       10     179.520  24,500.00
    Eastgate Markets    old corrugated      4        4      63.480   8,760.00
    Total                                  23              407.856  46,150.00

    New bill  46,150.00
    Old bill  50,720.00
    Saving     4,570.00

    Tightest limits first      Recipe      Blend      Room
    contamination, at most    2.500 %    2.476 %   0.024 %
    strong fiber, at least   60.000 %   60.726 %   0.726 %
    moisture, at most        11.000 %   10.812 %   0.188 %
    dry weight, at least    400.000 t  407.856 t   7.856 t
    dry weight, at most     420.000 t  407.856 t  12.144 t

Only `--dry-tonnes` is required. The offers are a CSV file with these columns:

| Column | What it holds |
|-|-|
| `seller`, `grade` | Names, for the report |
| `loads` | How many truckloads are on offer |
| `tonnes_per_load` | One load's delivered weight, to the kilogram |
| `price_per_load` | One load's delivered price, to the cent |
| `moisture` | A percentage of the delivered weight, to two places |
| `strong_fiber`, `contamination` | Percentages of the dry weight, to two places |

The search stops after `--max-nodes` branches, which is 100,000 by default. It then prints the best
blend so far, and the most that a longer search could save. On made-up markets, 40 offers were
searched to the end in about a second. With 150 it was usually cut short after 4 seconds, and with
1,000 after 25, within 0.1% of the least possible bill. Time grows with offers times branches, so
lower `--max-nodes` for a much longer list.

| Exit code | Meaning |
|-|-|
| 0 | A blend was found. The first line says whether it's known to be the cheapest |
| 1 | No blend exists |
| 2 | An option or the file is wrong |
| 3 | The search was cut short before it found a blend |
| 4 | The Python module failed, or the report couldn't be written |

## How it works
legacy/wastepaper.py is the old module. The command calls it, in a sandbox, for the dry weights and
for the old blend, which is the one to beat. src/search.stet then splits the possible purchases into
branches. For each, src/simplex.stet finds the cheapest fractional blend in floating point, and
src/bound.stet turns that into an exact bound. Only an exact bound can rule a branch out.

## What's proved
These hold for any offers and recipe, whatever the floating point gives. They're claims on `decide`
in src/plan.stet, in the terms of src/rules.stet.

- The chosen blend is whole loads, never more than a seller offers, and its bill is their sum.
- It meets every limit of the recipe in exact arithmetic.
- If the old blend meets the recipe, a blend is always chosen, and it costs no more.
- The verdict is "no blend" only if none exists, so a search that's cut short can't wrongly give it.
- The verdict is "cheapest" only if it is. Otherwise no blend costs less than the bound that's used
  for the saving still to be had.

It's also proved that the search only gives up once it has used all of its `--max-nodes`, and that
the old blend is found to miss the recipe just when it does.

**Checked on every run:** that Python's dry weights are exact, and that its purchase is on offer.

**Only tested:** reading the file and the options, passing them to the search, the old buyer's
choices, ranking the limits, and the printed report and exit code. So are how soon the search
finishes, and that no sum overflows, which would stop the program and not give a wrong answer.
Small markets are compared with trying every purchase, and reports on up to 10,000 offers are added
up again in exact fractions.
