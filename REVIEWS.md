# Reviews

## 2027-01-07, at 30ef313
I found one bug. I saw no crash on any input, no blend that broke the recipe as it was read, and no
false "cheapest" or "no blend".

Tried, on the built program:
- 3,000 small markets against trying every purchase (`test/small.py 1500 777`), and some 450 of
  equal loads under a cap against an exact answer.
- 5,500 markets of 4 to 125 offers, for crashes, time and wide gaps. They had free loads, huge prices
  and supplies, flat prices, narrow ranges of weight and repeated lines. 90 more had tight caps.
- Odd headings, numbers, quotes, names, line ends and options. A file that's empty, cut short, linked
  or piped in, and one with its heading twice. 300,000 offers, and 20,000 with the largest figures.
- A missing wastepaper.foreign, a closed output, and killing Python during a search.

The inputs below begin with this heading:

    H=seller,grade,loads,tonnes_per_load,price_per_load,moisture,strong_fiber,contamination

### Bug: no blend is found for an even split among sellers, even after minutes
Five sellers have three lines each, and none may supply over a fifth:

    { echo $H; for i in 1 2 3 4 5; do
      echo S$i,corrugated,20,20,2000,10,75,2
      echo S$i,mixed,20,18.$i,1200,12,40,3
      echo S$i,news,20,19.$i,1200,13,40,3
    done; } > five.csv
    tmp/main five.csv --dry-tonnes 1000 --max-seller-share 20

**The right answer** is a blend for 120,000.00 or less. Twelve loads of corrugated from each seller
make 1,080 t, with each exactly on the cap, which meets it. The program gives that blend at once if
the other ten lines are deleted.

**What it did:** it exited with 3, "cut short before it found a blend", and advised raising
`--max-nodes`. At 20,000,000 it said the same, after 3 minutes and 3 GB. Four such sellers at 25% did
likewise at 10,000,000. With `--min-strong-fiber 80` added, that limit's row says `not known`. The
message is true, but the buyer has nothing to buy from 15 ordinary lines, and the advice doesn't help.

### For the owner to decide
README.md or NOTES.md allows each of these, but they could hurt a user. The worst is first.

1. **A near miss in an optional heading drops the terms, with no warning.** Head examples/terms.csv's
   last two columns `Contracted,Min order`, as the report spells them, and ask for `--dry-tonnes 40`.
   The "cheapest blend" is then 3,740.00, and has none of the three contracted loads. With the right
   headings it's 7,480.00. `Seller` for `seller` is refused. Should these be too?
2. **A tight cap can give a much dearer blend than README.md's worst of 5.5%.** This gave 118,150.00
   for 1,800 t, and said that it was cut short. The cheapest is 100,280.00 for 1,512 t, which
   `--max-nodes 1000000` finds in 28 seconds. With `--max-dry-tonnes 1520` added, it exited with 3.

       { echo $H; for i in $(seq 0 119); do
         echo S$((i%30)),mixed,10,20,$((1000+i*37%200*10)),10,50,2
       done; } > thirty.csv
       tmp/main thirty.csv --dry-tonnes 1500 --max-seller-share 5

3. **A name that only looks the same escapes the cap.** `Ames` with and without a trailing no-break
   space are two sellers, as are the two Unicode spellings of `Müller`. At a cap of 50%, the report
   bought everything from `Ames` on two rows, and showed its share as 50%. A line whose seller is left
   blank, as a spreadsheet might for "ditto", is also taken as another seller's.
4. **Free loads may be bought far beyond the need.** In examples/offers.csv, give Birch and Foley 100
   loads each at a price of 0, and ask for `--dry-tonnes 400 --max-seller-share 50`. It buys 195 loads,
   or 3,415 t, though 23 loads have the same bill of 1,290.00. Should a tie go to the lighter blend?
5. **A file that's cut short in its last figure is accepted.** Without its last three bytes,
   examples/offers.csv gives Granite a contamination of 0, and not 0.2. With `--dry-tonnes 40
   --max-contamination 0.1`, it then buys three of those loads, where the whole file has no blend.
6. **A cap can take more memory than README.md's 500 MB for a million branches.** 200 offers from 50
   sellers at 3% took 1,440 MB, and 100 from 30 at 4%, with minimum orders, took 960 MB.
7. **Killing Python while the `Without` table is searched loses the verdict.** The run exits with 101
   and prints no report, though "no blend" was already settled. README.md allows that for a crash, but
   rule 10 of NOTES.md says that the table never changes the exit code.

## 2027-01-07, at ffaacaa
I found no new bug, and three more cases for the owner. The code is as it was for the review above, so
its bug and its seven cases are still open.

Tried, on the built program, where that review didn't look:
- 40 files as people and spreadsheets write them: ditto and inch marks, thousands separators, rows of
  bare commas, `#1` as a name, a byte-order mark before `contracted`, and figures past 64 bits.
- 1,800 markets of 2 to 150 offers, for time and wide gaps. They had all-or-nothing lots, standard
  trucks, placeholder prices, supplies of up to a million, and small orders under a cap. With no cap,
  the only ones left undecided asked for an exact dry weight.
- 5,000 markets that mix the least and greatest figures with ties, terms and caps from 0 to 100. None
  crashed. The old buyer coped with 50,000 offers, and with 2,000 of a million loads each.
- A stray decimal.py and wastepaper.py in the folder and on PYTHONPATH, an empty environment, and the
  program linked, moved or fed its own report. 40 runs at once gave the same report.
- Replacing the file during a search, and pausing the run for 40 seconds, which changed nothing.
  Interrupting or killing the program left no Python process behind.

### For the owner to decide
The worst is first. `H` is the heading above.

1. **Two ditto marks swallow a line of the file, with no warning.** In a file that's typed by hand:

       printf '%s\n' $H,contracted,notes 'Ames,mixed,5,20,1000,10,40,3,,call first' \
         'Birch,mixed,5,20,1100,10,40,3,,"' 'County,news,5,20,1900,10,40,3,3,"' > ditto.csv
       tmp/main ditto.csv --dry-tonnes 50

   The "cheapest blend" is 3,000.00, with none of County's three contracted loads. With `same` for
   each mark, it's those three loads, for 5,700.00. At `--dry-tonnes 200` it says that no blend exists,
   though 15,100.00 buys one. Marks under `grade` gave one seller the next seller's price. This is
   legal CSV, in which all between the two marks is one cell, so I don't call it a bug. Should a cell
   that holds what looks like a line of offers be refused, or the report say how many offers were read?
2. **A smaller order can get no blend where a larger one does.** Unlike the cases above, this needs
   neither an even split nor `--max-dry-tonnes`:

       { echo $H; for i in $(seq 40); do t=$((15+i*3%10)) s=$((30+i*11%60))
         echo S$i,mixed,5,$t,$((t*(30+s))),10,$s,2
       done; } > forty.csv
       tmp/main forty.csv --dry-tonnes 200 --min-strong-fiber 70 --max-seller-share 5

   It exits with 3, as it does for 250 and 350 t. For 400 t it finds a blend for 92,566.00 in 7 seconds,
   which would do for all three. README.md allows this, and here its advice works: `--max-nodes 1000000`
   finds 93,308.00 in a minute. Two random markets of 100 offers did likewise, at caps of 5% and 10%.
   Whoever fixes the bug above should try this too.
3. **A point that's meant to separate thousands is taken as a decimal point.** In examples/offers.csv,
   write Ames's price of 1290 as `1.290`. With `--dry-tonnes 100`, the cheapest blend is six of its
   loads, for 7.74. NOTES.md says that a figure with too many places is refused, but extra places that
   are zeros get through. Nothing is rounded, and the bill shows the slip. Should they be refused too?
