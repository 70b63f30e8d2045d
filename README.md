# Buying the wastepaper mix

`wastepaper` is for the buyer at a paper mill. You give it the sellers' offers and the mill's fiber
recipe, and it chooses the cheapest whole truckloads that meet the recipe. It prints what to buy, the
bill beside that of the mill's old cheapest-first buyer, and the recipe's limits with the tightest first.

## Choosing a blend
To build the program, you need Stet, Python 3.11 or later and a C compiler. Keep the folder
wastepaper.foreign beside it. Run these commands from the top of the project:

    stet build -o tmp/wastepaper
    tmp/wastepaper examples/offers.csv --dry-tonnes 400 --max-dry-tonnes 420 \
      --min-strong-fiber 60 --max-contamination 2.5 --max-moisture 11

The second one prints this report:

    This is the cheapest blend that meets the recipe.

    Seller              Grade           Loads  Offered  Dry tonnes       Cost
    Ames Recycling      mixed paper         1       12      18.490   1,290.00
    Birch Street Depot  mixed paper         6        6     106.326   7,860.00
    County Transfer     old newsprint       2        8      40.040   3,740.00
    Dunmore Fiber       old corrugated     10       10     179.520  24,500.00
    Eastgate Markets    old corrugated      4        4      63.480   8,760.00
    Total                                  23              407.856  46,150.00

    New bill  46,150.00
    Old bill  50,720.00
    Saving     4,570.00

    Tightest limits first      Recipe      Blend      Room
    contamination, at most    2.500 %    2.476 %   0.024 %
    strong fiber, at least   60.000 %   60.726 %   0.726 %
    moisture, at most        11.000 %   10.812 %   0.188 %
    dry weight, at least    400.000 t  407.856 t   7.856 t
    dry weight, at most     420.000 t  407.856 t  12.144 t

The options are the recipe. Only `--dry-tonnes`, the least dry weight to buy, is required. The offers
are a CSV file with these columns, and any others are ignored:

| Column | What it holds |
|-|-|
| `seller`, `grade` | Names for the report. The seller can't be blank |
| `loads` | How many truckloads are on offer |
| `tonnes_per_load` | One load's delivered weight, to the kilogram |
| `price_per_load` | One load's delivered price, to the cent |
| `moisture` | A percentage of the delivered weight, to two places |
| `strong_fiber`, `contamination` | Percentages of the dry weight, to two places |
| `contracted` | Optional: how many of the loads you must buy, even if they're dear or more than you need |
| `min_order` | Optional: you buy either nothing from this line, or at least this many loads |

### Contracts, minimum orders and the cap
Fill in `contracted` and `min_order` where you have such terms with a seller. An empty cell means 0, and
contracted loads count toward the minimum. With `--max-seller-share`, no seller supplies more than that
percentage of the dry weight, on all of its lines together. All three count as part of the recipe. This
command uses them all, and prints [examples/terms_report.txt](examples/terms_report.txt):

    tmp/wastepaper examples/terms.csv --dry-tonnes 200 --max-seller-share 34 \
      --min-strong-fiber 60 --max-contamination 2.5 --max-moisture 11

The old buyer keeps the contracts, but knows nothing of minimum orders or the cap. If its blend misses
the recipe, the report says what it misses, and shows no saving.

### When there's no blend
The report then shows which limit stands in the way. It leaves out each limit but `--dry-tonnes` in turn,
and keeps the rest of the recipe:

    tmp/wastepaper examples/terms.csv --dry-tonnes 200 --max-dry-tonnes 220 --max-seller-share 34 \
      --min-strong-fiber 70 --max-contamination 2.5 --max-moisture 11

Here it would be enough to give up either the strong fiber or the cap:

    No blend of whole loads from these offers meets the recipe.

    Old bill  27,050.00  for a blend that misses the recipe on seller share, minimum orders

    Without              Cheapest bill
    --max-dry-tonnes          no blend
    --min-strong-fiber       20,180.00
    --max-contamination       no blend
    --max-moisture            no blend
    --max-seller-share       26,750.00

To see a row's purchases, run the command without that option.

### When the search is cut short
A few dozen offers usually take seconds. Long lists, loads that are nearly alike, minimum orders and a
cap all take longer. So the search stops after `--max-nodes` branches, which is 100,000 by default. It
then prints the best blend so far, and the most that a longer search could save.

Raise `--max-nodes` to search further, or lower it for a very long list, since the time grows with offers
times branches. Memory grows too. A million branches can take 500 MB, and over 1 GB under a cap: 200
offers from 50 sellers at 3% have taken from 1,160 to 1,440 MB.

Each row of the `Without` table is a search of its own, with all of `--max-nodes`, and nothing is printed
until they all end. A row that's cut short says so. It has `at most` before the best bill that was found,
or `not known` if none was.

### Exit codes
| Exit code | Meaning |
|-|-|
| 0 | A blend was found. The first line says whether it's known to be the cheapest |
| 1 | No blend exists |
| 2 | An option or the file is wrong, or the folder wastepaper.foreign is missing |
| 3 | The search was cut short before it found a blend |
| 4 | The old buyer failed or gave a wrong answer, or the report couldn't be written |
| 101 | The program or Python's process crashed, and there's no report |

## What to watch for
- **A tight cap.** Good blends are hard to find if a cap leaves each seller just a few loads, or asks for
  an even split. The search works harder at that from 1,024 branches on, but it can still be cut short with
  a dear blend, or none. It lists only some 1,000 ways to buy from each seller, so it can miss a split that
  needs just the right mix of a seller's lines. And "could save at most" may be far more than can be saved.
- **Free loads.** A free load, or a whole line of them, is left out if the blend can do without it. But
  loads that could only go together may stay, so two free sellers that are each exactly on a cap of 50%
  can supply far more than you need. `--max-dry-tonnes` rules that out.
- **Misspelled headings.** A heading such as `Contracted` or `Min order`, which is only wrong in its case,
  spaces or punctuation, refuses the file. One with other letters or digits, such as `contract` or
  `minimum order`, is ignored with no warning, and so are your terms.
- **Sellers' names.** Names count as one seller if they only differ in the kind or number of spaces between
  words or at the ends, or in how an accent is encoded. Any other difference makes two sellers for the cap:
  case, punctuation, a look-alike letter, or an invisible character such as the zero-width U+200B.
- **Ditto marks.** Nothing is read as "the same as above", and a word or a sign for "ditto" is taken as a
  name. Two `"` marks would make one cell of the lines between them. So a cell with both a line break
  and seven or more commas refuses the file, even if it's a real note.

## What's proved
The compiler proves these for any offers and recipe, as they were read, in every run that doesn't crash
or hang.

**The blend** (`decide` in src/plan.stet)
- It's whole loads, never more than a seller offers, and its bill is their sum.
- It meets every limit in exact arithmetic, and keeps every contract, minimum order and the cap.
- It has no free load, nor whole line of them, that it could do without.
- If the old blend meets the recipe, you always get a blend, and it costs no more.
- You're told "no blend" only if none exists, and "cheapest" only if it is.
- A search is only cut short after exactly `--max-nodes` branches, and a longer one can't save more than
  the report says. Enough branches always finish it, but the number that's proved to be enough is huge.

**The `Without` table** (`without_each_limit` in src/trial.stet)
- Each limit that you gave, but `--dry-tonnes`, has one row, in the order of the options.
- A row's bill is that of a purchase that keeps the rest of the recipe. Without `at most`, it's the
  cheapest one, and a row says `no blend` only if there's none.

**The report and the exit code** (`render` in src/report.stet, and `run` and `main` in src/main.stet)
- Both buyers get all of the offers that were read from your file, and the recipe that your options give.
- Every cell and row of the report is right. Bills are exact, and other figures are right to the nearest
  thousandth. A saving is shown only against an old blend that meets the recipe.
- With a blend, each limit is listed once, tightest first, and rounding never shows the blend as past one.
- Once the options are accepted, a run prints that report alone, and exits with the verdict's code. Or else
  it exits with 2 because the file is refused, or with 4 because the old buyer or the printing failed.

Nothing is proved of the old buyer, which is in Python. Every run checks that its dry weights are exact,
and that its purchase is on offer and keeps the contracts.

## What's only tested
These have tests, but no proof:
- The file and the options are read rightly, or refused with the right message. That includes which
  sellers' names count as one, and the exit code for a wrong option.
- The old buyer is passed the right figures, and chooses by its own rules.
- The report's columns line up.
- A search finishes soon, or has a good blend when it's cut short.
- A row of the `Without` table has the answer of a run without its option, even if it's cut short.
- Nothing crashes, as a sum that overflowed would.

Small markets are compared with trying every purchase. The scripts in test/ work out every cell of the
report again in exact fractions, for up to 10,000 offers.

## For the next programmer
NOTES.md has the finer rules. A change has to pass `stet prove --thorough`, and then
`stet test --thorough --scripts`. The search guesses in floating point, but only exact arithmetic accepts a
blend or rules a branch out. Each file in src/ begins by saying what it does, and these are the ways in:

| To change | Start with |
|-|-|
| The options, the file or the report | main.stet, offer.stet and report.stet |
| The calls to the old buyer, legacy/wastepaper.py | market.stet |
| How a recipe becomes a problem in whole numbers | plan.stet, rows.stet and cap.stet |
| The branching search and its bounds | search.stet, simplex.stet and bound.stet |
| The guesses at good blends | guess.stet, rounding.stet and ceiling.stet |
| What the claims mean, which is kept apart from the code | rules.stet, wording.stet and standing.stet |
| The tests of true verdicts, good blends and the whole command | plan.tests, quality.tests, main.tests and command/ |
