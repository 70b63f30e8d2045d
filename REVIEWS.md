# Reviews

## 2027-01-07, at 30ef313
I found one bug. I saw no crash on any input, no blend that broke the recipe as it was read, and no
false "cheapest" or "no blend".

Tried, on the built program:
- 3,000 small markets against trying every purchase (`test/small.py 1500 777`), and some 450 of
  equal loads under a cap against an exact answer.
- 5,500 markets of 4 to 125 offers, for crashes, time and wide gaps. They had free loads, huge prices
  and supplies, flat prices, narrow ranges of weight and repeated lines. 90 more had tight caps.
- Odd headings, numbers, quotes, names, line ends and options. A file that's empty, cut short, linked
  or piped in, and one with its heading twice. 300,000 offers, and 20,000 with the largest figures.
- A missing wastepaper.foreign, a closed output, and killing Python during a search.

The inputs below begin with this heading:

    H=seller,grade,loads,tonnes_per_load,price_per_load,moisture,strong_fiber,contamination

### Bug: no blend is found for an even split among sellers, even after minutes
Five sellers have three lines each, and none may supply over a fifth:

    { echo $H; for i in 1 2 3 4 5; do
      echo S$i,corrugated,20,20,2000,10,75,2
      echo S$i,mixed,20,18.$i,1200,12,40,3
      echo S$i,news,20,19.$i,1200,13,40,3
    done; } > five.csv
    tmp/main five.csv --dry-tonnes 1000 --max-seller-share 20

**The right answer** is a blend for 120,000.00 or less. Twelve loads of corrugated from each seller
make 1,080 t, with each exactly on the cap, which meets it. The program gives that blend at once if
the other ten lines are deleted.

**What it did:** it exited with 3, "cut short before it found a blend", and advised raising
`--max-nodes`. At 20,000,000 it said the same, after 3 minutes and 3 GB. Four such sellers at 25% did
likewise at 10,000,000. With `--min-strong-fiber 80` added, that limit's row says `not known`. The
message is true, but the buyer has nothing to buy from 15 ordinary lines, and the advice doesn't help.

### For the owner to decide
README.md or NOTES.md allows each of these, but they could hurt a user. The worst is first.

1. **A near miss in an optional heading drops the terms, with no warning.** Head examples/terms.csv's
   last two columns `Contracted,Min order`, as the report spells them, and ask for `--dry-tonnes 40`.
   The "cheapest blend" is then 3,740.00, and has none of the three contracted loads. With the right
   headings it's 7,480.00. `Seller` for `seller` is refused. Should these be too?
2. **A tight cap can give a much dearer blend than README.md's worst of 5.5%.** This gave 118,150.00
   for 1,800 t, and said that it was cut short. The cheapest is 100,280.00 for 1,512 t, which
   `--max-nodes 1000000` finds in 28 seconds. With `--max-dry-tonnes 1520` added, it exited with 3.

       { echo $H; for i in $(seq 0 119); do
         echo S$((i%30)),mixed,10,20,$((1000+i*37%200*10)),10,50,2
       done; } > thirty.csv
       tmp/main thirty.csv --dry-tonnes 1500 --max-seller-share 5

3. **A name that only looks the same escapes the cap.** `Ames` with and without a trailing no-break
   space are two sellers, as are the two Unicode spellings of `Müller`. At a cap of 50%, the report
   bought everything from `Ames` on two rows, and showed its share as 50%. A line whose seller is left
   blank, as a spreadsheet might for "ditto", is also taken as another seller's.
4. **Free loads may be bought far beyond the need.** In examples/offers.csv, give Birch and Foley 100
   loads each at a price of 0, and ask for `--dry-tonnes 400 --max-seller-share 50`. It buys 195 loads,
   or 3,415 t, though 23 loads have the same bill of 1,290.00. Should a tie go to the lighter blend?
5. **A file that's cut short in its last figure is accepted.** Without its last three bytes,
   examples/offers.csv gives Granite a contamination of 0, and not 0.2. With `--dry-tonnes 40
   --max-contamination 0.1`, it then buys three of those loads, where the whole file has no blend.
6. **A cap can take more memory than README.md's 500 MB for a million branches.** 200 offers from 50
   sellers at 3% took 1,440 MB, and 100 from 30 at 4%, with minimum orders, took 960 MB.
7. **Killing Python while the `Without` table is searched loses the verdict.** The run exits with 101
   and prints no report, though "no blend" was already settled. README.md allows that for a crash, but
   rule 10 of NOTES.md says that the table never changes the exit code.
