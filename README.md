# Buying the wastepaper mix

`wastepaper` chooses the cheapest whole truckloads of wastepaper that meet a mill's fiber recipe. It
prints the purchases, their bill beside that of the mill's old cheapest-first buyer, and the recipe's
limits with the tightest first.

## Running it
Building needs Python 3.11 or later and a C compiler. Keep the folder wastepaper.foreign beside the
program.

    stet build -o tmp/wastepaper
    tmp/wastepaper examples/offers.csv --dry-tonnes 400 --max-dry-tonnes 420 \
      --min-strong-fiber 60 --max-contamination 2.5 --max-moisture 11

It prints:

    This is the cheapest blend that meets the recipe.

    Seller              Grade           Loads  Offered  Dry tonnes       Cost
    Ames Recycling      mixed paper         1       12      18.490   1,290.00
    Birch Street Depot  mixed paper         6        6     106.326   7,860.00
    County Transfer     old newsprint       2        8      40.040   3,740.00
    Dunmore Fiber       old corrugated     10       10     179.520  24,500.00
    Eastgate Markets    old corrugated      4        4      63.480   8,760.00
    Total                                  23              407.856  46,150.00

    New bill  46,150.00
    Old bill  50,720.00
    Saving     4,570.00

    Tightest limits first      Recipe      Blend      Room
    contamination, at most    2.500 %    2.476 %   0.024 %
    strong fiber, at least   60.000 %   60.726 %   0.726 %
    moisture, at most        11.000 %   10.812 %   0.188 %
    dry weight, at least    400.000 t  407.856 t   7.856 t
    dry weight, at most     420.000 t  407.856 t  12.144 t

Only `--dry-tonnes` is required. The offers are a CSV file with these columns:

| Column | What it holds |
|-|-|
| `seller`, `grade` | Names, for the report. A blank seller is refused |
| `loads` | How many truckloads are on offer |
| `tonnes_per_load` | One load's delivered weight, to the kilogram |
| `price_per_load` | One load's delivered price, to the cent |
| `moisture` | A percentage of the delivered weight, to two places |
| `strong_fiber`, `contamination` | Percentages of the dry weight, to two places |
| `contracted` | Optional: how many of the loads we must buy, even if they're dear or more than we need |
| `min_order` | Optional: we buy either nothing from this line, or at least this many loads |

Other columns are ignored. But a file is refused for a heading such as `Contracted` or `Min order`, which
only differs from `contracted` or `min_order` in case, or in what isn't a letter or a digit. One with
other letters or digits, such as `contract` or `minimum order`, is still ignored with no warning.

A seller's name is read with every Unicode space made a plain one, each run of spaces made one, the ends
trimmed and accents composed (NFC). The cap and the report use that name. Any other difference still
makes two sellers: case, punctuation, a look-alike letter from another alphabet, or an invisible
character that Unicode doesn't count as a space, such as the zero-width U+200B. A word or a sign for
"ditto" is taken as a name.

Two ditto marks (`"`) would make one cell of all that's between them. So a file is refused if any cell
has both a line break and seven or more commas, even if it's a real note. A note of several lines with
fewer commas is accepted, and ditto marks are never read as "the same as above".

### Our terms with sellers
`contracted` and `min_order` are whole numbers up to 1,000,000, and an empty cell means 0. Contracted
loads count toward the minimum. With `--max-seller-share PERCENT`, no seller supplies more than that
share of the dry weight, on all of its lines together. All three count as part of the recipe. In
examples/terms.csv, two lines have a contract, three have a minimum, and Dunmore Fiber has two lines:

    tmp/wastepaper examples/terms.csv --dry-tonnes 200 --max-seller-share 34 \
      --min-strong-fiber 60 --max-contamination 2.5 --max-moisture 11

It prints:

    This is the cheapest blend that meets the recipe.

    Seller              Grade           Loads  Offered  Contracted  Min order  Dry tonnes       Cost
    Ames Recycling      mixed paper         2        6           1          2      36.980   2,580.00
    Birch Street Depot  mixed paper         3        4           0          0      53.163   3,930.00
    Dunmore Fiber       old corrugated      2        6           2          0      35.904   4,900.00
    Eastgate Markets    old corrugated      3        4           0          3      47.610   6,570.00
    Dunmore Fiber       box cuttings        2        4           0          0      34.596   6,320.00
    Total                                  12                                     208.253  24,300.00

    New bill  24,300.00
    Old bill  25,200.00  for a blend that misses the recipe on seller share, minimum orders

    Tightest limits first                 Recipe      Blend     Room
    share from Dunmore Fiber, at most   34.000 %   33.853 %  0.147 %
    contamination, at most               2.500 %    2.462 %  0.038 %
    strong fiber, at least              60.000 %   62.286 %  2.286 %
    dry weight, at least               200.000 t  208.253 t  8.253 t
    moisture, at most                   11.000 %   10.294 %  0.706 %

The old buyer keeps the contracts, but knows nothing of minimum orders or the cap.

### Free loads
A blend never has a free load, or a whole line of them, that could be left out with the recipe still
met. But it needn't be the lightest blend for its bill. Loads that could only be left out together,
from different lines, may stay: two free sellers that are each exactly on a cap of 50% can still
supply far more than we need. `--max-dry-tonnes` rules that out.

### When there's no blend
The report then shows which limit stands in the way. Each limit that was given, but for `--dry-tonnes`,
is left out in turn, while the others, the contracts and the minimum orders stay:

    tmp/wastepaper examples/terms.csv --dry-tonnes 200 --max-dry-tonnes 220 --max-seller-share 34 \
      --min-strong-fiber 70 --max-contamination 2.5 --max-moisture 11

It prints this, and exits with 1:

    No blend of whole loads from these offers meets the recipe.

    Old bill  27,050.00  for a blend that misses the recipe on seller share, minimum orders

    Without              Cheapest bill
    --max-dry-tonnes          no blend
    --min-strong-fiber       20,180.00
    --max-contamination       no blend
    --max-moisture            no blend
    --max-seller-share       26,750.00

So it would be enough to give up either the strong fiber or the cap. To see a row's purchases, run the
command without that option. If a row's search is cut short, the row says so, and has `at most` before
the best bill that was found, or `not known` if none was.

### How long it searches
The search stops after `--max-nodes` branches, which is 100,000 by default. It then prints the best
blend so far, and the most that a longer search could save. On made-up markets, 40 offers were
searched to the end in about a second. With 150 it was usually cut short after 4 seconds, and with
1,000 after 25, within 0.1% of the least possible bill. Lines that repeat a load and its price don't make
a market harder, but loads that are nearly alike do. Even 30 of those may be cut short, and the saving
still to be had was then up to 2.5%. Time grows with offers times branches, so lower `--max-nodes`
for a much longer list. A million branches can take 500 MB.

Minimum orders and a cap make a market harder, and repeated lines then count too, if they have a
minimum or, under a cap, different sellers. On 90 made-up markets of 60 offers from 20 sellers, with
all three terms, a run took 5 seconds on average and 11 at most. About half were cut short, on average
within 0.2% of the least possible bill, and the worst was within 1.1%. Each seller that's on the cap
adds to the time: with 1,000 offers and a cap of 1%, 10,000 branches took up to a minute.

A tight cap leaves each seller just a few loads, or asks for an even split, and the branches then seldom
reach a good blend. So a search with a cap also looks for one in another way, after 1,024 branches and
each time that they've doubled. That adds about a tenth to its time, and up to a third. It gets 120,000.00
for the five sellers in REVIEWS.md, 100,280.00 for the thirty and 92,082.00 for the forty. But it isn't
sure to find a blend, or the cheapest. It only lists up to some 1,000 ways to buy from each seller, so it
can miss an even split that needs just the right mix of a seller's lines. And it doesn't raise the bound,
so the report may still say that the search was cut short, and that far more could be saved than can.

When there's no blend, each row of the table is a search of its own, with all of `--max-nodes`. So it
takes as long as up to five more runs, and nothing is printed until they end. With three rows that had
a blend, 150 offers took 4 seconds and 1,000 took 90.

### Exit codes
| Exit code | Meaning |
|-|-|
| 0 | A blend was found. The first line says whether it's known to be the cheapest |
| 1 | No blend exists |
| 2 | An option or the file is wrong, or the folder wastepaper.foreign is missing |
| 3 | The search was cut short before it found a blend |
| 4 | The Python module raised an error or gave a wrong answer, or the report couldn't be written. A failure for a row of the `Without` table is only logged |
| 101 | The program or Python's process crashed, and there's no report |

## How it works
legacy/wastepaper.py is the old module. The command calls it, in a sandbox, for the dry weights and
for the old blend, which is the one to beat. src/search.stet then splits the possible purchases into
branches. For each, src/simplex.stet finds the cheapest fractional blend in floating point, and
src/bound.stet turns that into an exact bound. Only an exact bound can rule a branch out. Where
several offers have the same kind of load, src/alike.stet keeps a branch to the blends that take the
cheapest of them first, and no other blend is cheaper. src/rounding.stet turns fractional blends into
whole loads to try, and works harder at that on every 64th branch.

Contracts and minimum orders narrow each offer's range of loads (src/terms.stet), and a branch is split
where a fractional blend falls short of a minimum. The cap is a row for each seller (src/cap.stet).
Those rows are never written out, and src/inverse.stet solves them apart from the rest.
For a tight cap, src/ceiling.stet fixes the most that any seller may supply, and chooses a bundle of
whole loads (src/bundle.stet) from each under that ceiling. The search checks what it proposes.

src/spare.stet then leaves out the free loads that the chosen blend can do without.

If there's no blend, src/trial.stet has both buyers try again with each limit left out.

## What's proved
These hold for any offers and recipe, whatever the floating point gives, in every run that doesn't
crash or hang. The recipe includes our terms with sellers throughout.

They're proved of the offers and options as they were read, and the reading is only tested. That
includes which headings and cells are refused, and which sellers' names read the same.

**The verdict** (`decide` in src/plan.stet, in the terms of src/rules.stet):
- The chosen blend is whole loads, never more than a seller offers, and its bill is their sum.
- It meets every limit of the recipe in exact arithmetic.
- It takes every contracted load, keeps every minimum order, and has no seller over the cap.
- It has no free load, nor whole line of them, that could be left out with the recipe still met.
- If the old blend meets the recipe, a blend is always chosen, and it costs no more.
- The verdict is "no blend" only if none exists, so a search that's cut short can't wrongly give it.
- The verdict is "cheapest" only if it is. If the search is cut short, a longer one can't save more
  than the report says.
- A search never explores more than `--max-nodes` branches, and is only cut short once it has
  explored exactly that many. How long a branch takes isn't proved.
- With enough branches, a search finishes. But the number that's proved to be enough is huge: some
  100 million for the first example, and more than `--max-nodes` can hold for a long list.

So if a search is cut short and the old blend misses the recipe, you aren't promised a good blend, or
any. Under a tight cap, it can still end with none, though one exists.

**The limits left out** (`without_each_limit` in src/trial.stet):
- Each limit that was given, except `--dry-tonnes`, has one row, in the order of the options.
- A row's bill is that of a purchase on offer that keeps all of the recipe but that one limit.
- A bill without `at most` is the cheapest such purchase, and a row says `no blend` only if there's none.

**The report** (`render` in src/report.stet, in the terms of src/wording.stet and src/standing.stet):
- The headline states the verdict.
- The purchases list just the offers that we buy from, each once, with the right names, loads, dry
  weight and cost, and then the right total. Contracts and minimum orders are shown if any line has one.
- Both bills are right to the cent. Their difference is shown as a saving when there's a new blend and
  the old one meets the recipe, and only then. An old blend that misses is shown with what it misses.
- With a blend, every limit of the recipe is listed once, tightest first. Tightness is compared to a
  millionth. The cap's row is for the seller with the most dry weight, or the first in the file of those
  that tie.
- Dry weights, and the Blend and Room figures, are the exact ones to the nearest thousandth. Rounding
  never shows a blend as past its limit.
- The `Without` table follows "no blend" if there's a limit to leave out, and never any other verdict.

The proof covers the text of every cell, and the order of the rows and tables. It stops where the
cells go to a library to be lined up, which is only tested.

**The command** (`run` and `main` in src/main.stet):
- The old buyer and the search are both given all of the offers that were read from the named file,
  and the recipe that the options give. The search gets the old blend to beat, and `--max-nodes`.
- They're asked again only if there's no blend, and then with just one limit left out.
- Once the options are accepted, a run ends in one of these ways:
  - It prints the report and nothing else, and exits with 0, 1 or 3, as in the table of exit codes.
  - The file is refused. It exits with 2, and there's no report.
  - Python fails before there's a verdict. It exits with 4, and there's no report.
  - The report can't be written in full. It exits with 4.

Nothing is proved of the Python code.

## What's checked on every run
Python's dry weights have to be exact, and its purchase has to be on offer and keep the contracts.

## What's only tested
- Parsing the file and the options, refusing a contract that can't be kept, the exit code for a wrong
  option, and the wording of errors.
- The old buyer's choices, and src/old_buyer.py, which passes it the offers and the recipe.
- How soon the search finishes, and how good its blend is when it's cut short. Under a tight cap, that's
  compared with blends that were planted in made-up markets.
- That a row of the `Without` table only says "cut short" after using all of `--max-nodes`, and then
  has the bill that a run without its option would.
- That nothing crashes, as a sum that overflowed would. That stops the program with no report.

Small markets, with and without terms, are compared with trying every purchase, both in src/plan.tests
and through the built program in test/small.py. That and test/large.py, with up to 10,000 offers, work
out every cell of the report again in exact fractions, and compare each row of the `Without` table with
a run without its option.
