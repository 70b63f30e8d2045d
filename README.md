# Buying the wastepaper mix

`wastepaper` chooses the cheapest whole truckloads of wastepaper that meet a mill's fiber recipe. It
prints the purchases, their bill beside that of the mill's old cheapest-first buyer, and the recipe's
limits with the tightest first.

## Running it
Building needs Python 3.11 or later and a C compiler. Keep the folder wastepaper.foreign beside the
program.

    stet build -o tmp/wastepaper
    tmp/wastepaper examples/offers.csv --dry-tonnes 400 --max-dry-tonnes 420 \
      --min-strong-fiber 60 --max-contamination 2.5 --max-moisture 11

It prints:

    This is the cheapest blend that meets the recipe.

    Seller              Grade           Loads  Offered  Dry tonnes       Cost
    Ames Recycling      mixed paper         1       12      18.490   1,290.00
    Birch Street Depot  mixed paper         6        6     106.326   7,860.00
    County Transfer     old newsprint       2        8      40.040   3,740.00
    Dunmore Fiber       old corrugated     10       10     179.520  24,500.00
    Eastgate Markets    old corrugated      4        4      63.480   8,760.00
    Total                                  23              407.856  46,150.00

    New bill  46,150.00
    Old bill  50,720.00
    Saving     4,570.00

    Tightest limits first      Recipe      Blend      Room
    contamination, at most    2.500 %    2.476 %   0.024 %
    strong fiber, at least   60.000 %   60.726 %   0.726 %
    moisture, at most        11.000 %   10.812 %   0.188 %
    dry weight, at least    400.000 t  407.856 t   7.856 t
    dry weight, at most     420.000 t  407.856 t  12.144 t

Only `--dry-tonnes` is required. The offers are a CSV file with these columns:

| Column | What it holds |
|-|-|
| `seller`, `grade` | Names, for the report |
| `loads` | How many truckloads are on offer |
| `tonnes_per_load` | One load's delivered weight, to the kilogram |
| `price_per_load` | One load's delivered price, to the cent |
| `moisture` | A percentage of the delivered weight, to two places |
| `strong_fiber`, `contamination` | Percentages of the dry weight, to two places |

The search stops after `--max-nodes` branches, which is 100,000 by default. It then prints the best
blend so far, and the most that a longer search could save. On made-up markets, 40 offers were
searched to the end in about a second. With 150 it was usually cut short after 4 seconds, and with
1,000 after 25, within 0.1% of the least possible bill. Lines that repeat a load and its price don't make
a market harder, but loads that are nearly alike do. Even 30 of those may be cut short, and the saving
still to be had was then up to 2.5%. Time grows with offers times branches, so lower `--max-nodes`
for a much longer list. A million branches can take 500 MB.

| Exit code | Meaning |
|-|-|
| 0 | A blend was found. The first line says whether it's known to be the cheapest |
| 1 | No blend exists |
| 2 | An option or the file is wrong, or the folder wastepaper.foreign is missing |
| 3 | The search was cut short before it found a blend |
| 4 | The Python module raised an error or gave a wrong answer, or the report couldn't be written |
| 101 | The program or Python's process crashed, and there's no report |

## How it works
legacy/wastepaper.py is the old module. The command calls it, in a sandbox, for the dry weights and
for the old blend, which is the one to beat. src/search.stet then splits the possible purchases into
branches. For each, src/simplex.stet finds the cheapest fractional blend in floating point, and
src/bound.stet turns that into an exact bound. Only an exact bound can rule a branch out. Where
several offers have the same kind of load, src/alike.stet keeps a branch to the blends that take the
cheapest of them first, and no other blend is cheaper. src/rounding.stet turns fractional blends into
whole loads to try, and works harder at that on every 64th branch.

## What's proved
These hold for any offers and recipe, whatever the floating point gives, in every run that doesn't
crash or hang.

**The verdict** (`decide` in src/plan.stet, in the terms of src/rules.stet):
- The chosen blend is whole loads, never more than a seller offers, and its bill is their sum.
- It meets every limit of the recipe in exact arithmetic.
- If the old blend meets the recipe, a blend is always chosen, and it costs no more.
- The verdict is "no blend" only if none exists, so a search that's cut short can't wrongly give it.
- The verdict is "cheapest" only if it is. Otherwise no blend costs less than the bound that's used
  for the saving still to be had. How close that bound comes is only tested.
- The search never explores more than `--max-nodes` branches, and is only cut short once it has
  explored exactly that many. How long a branch takes isn't proved.
- It doesn't go round in circles. It isn't cut short if `--max-nodes` is at least twice the number of
  possible purchases, times one more than the number of loads on offer. That's some 100 million for
  the example, and for a long list it's more than the option can hold. That far fewer usually do is
  only tested.

**The report** (`render` in src/report.stet, in the terms of src/wording.stet and src/standing.stet):
- Its first line is the verdict's. If it says what a longer search could save, that's the bill less
  the bound.
- Each offer that's bought from has one row, with its own names, loads, dry weight and cost. There
  are no others but the heading and the total, which is the blend's.
- Both bills are right to the cent. A saving is shown just when there's a new blend and the old one
  meets the recipe, and it's the difference. An old blend that misses is shown with just what it misses.
- Every limit that the recipe sets is listed once, tightest first, to a millionth of the limit.
- Dry weights, and the Blend and Room figures, are the exact ones to the nearest thousandth. Rounding
  never shows a blend as past its limit.

The proof covers the text of every cell, and the order of the rows and tables. It stops where the
cells go to a library to be lined up, which is only tested.

**The command** (`run` and `main` in src/main.stet):
- The old buyer and the search are both given all of the offers that were read from the named file,
  and the recipe that the options give. The search gets the old buyer's answer and `--max-nodes`.
- Once the options are read, exit codes 0, 1 and 3 are the verdict's, as in the table above, and
  standard output is the report on that verdict and nothing else.
- Otherwise it exits with 2 because the file was refused, or with 4 because Python or the printing
  failed. Unless it was the printing, nothing is printed to standard output.

The proof starts from the options and offers as they've been parsed, and ends at the call to Python.

## What's checked on every run
Python's dry weights have to be exact, and its purchase has to be on offer.

## What's only tested
- Parsing the file and the options, the exit code for a wrong option, and the wording of errors.
- The old buyer's choices, and src/old_buyer.py, which passes it the offers and the recipe.
- How soon the search finishes. When it's cut short, whether it has found a blend that the old buyer
  didn't, and how close that is to its bound.
- That nothing crashes, as a sum that overflowed would. That stops the program with no report.

Small markets are compared with trying every purchase, both in src/plan.tests and through the built
program in test/small.py. That and test/large.py, with up to 10,000 offers, work out every cell of the
report again in exact fractions.
