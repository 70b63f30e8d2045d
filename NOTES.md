# Notes

## Rules that must always hold
1. We buy whole loads, never more of them than a seller offers, and a bill is the sum of their prices.
2. A blend that we're told to buy meets the recipe exactly, with no rounding, and may be right on a limit.
   Here and below, the recipe includes our terms with sellers: every contracted load is taken, every
   minimum order is kept, and no seller is over the cap, counting all lines whose sellers read the same.
3. No blend has a free load, or a whole line of them, that it could do without.
4. We never pay more than the old buyer would have, if its blend met the recipe, and a saving is
   shown only then.
5. We're only told that no blend exists when none does, or that a blend is the cheapest when it is. A
   search that's cut short says so, has used every branch that it was allowed, and never understates
   what a longer one could save.
6. The report and the exit code say what was decided, for the file and the options that we gave.
7. Every limit of the recipe is shown with the blend's own figure, and the tightest is first.
8. A bill in the `Without` table is that of a purchase on offer that keeps all of the recipe but that
   row's limit, and rule 5 holds for each row. Only the answer that no blend exists has that table, and
   the table never changes the exit code, unless the run crashes.

## Other rules
These are the ones that neither SPEC.md nor README.md gives.

### The file and the options
- One bad line refuses the whole file. So does text that isn't UTF-8, or one of README.md's columns twice.
- A figure with too many places is refused, and not rounded. Extra zeros are accepted, so a price of
  `1.290` is 1.29.
- Spaces around a cell are dropped, but a quoted cell can't have any outside its quotes.
- The last line needs no line end, so a file that's cut short in its last figure may be accepted.
- An offer's strong fiber and contamination can't add up to over 100%, its moisture has to be below
  100%, and its price can't be negative.
- `loads`, `contracted` and `min_order` are whole numbers up to 1,000,000. A load weighs at most 1,000
  tonnes and costs at most 1,000,000,000, and a recipe's weights are at most 1,000,000,000 tonnes.
- A minimum order above `loads` rules its line out. A contract on such a line, or one above `loads`,
  refuses the file.
- A near miss of `contracted` or `min_order` is a heading with the same letters and digits, of any
  script, in any case. It's refused even beside the right heading.
- A seller's name is read, and shown, with each run of spaces made one plain space, the ends trimmed and
  accents composed (NFC). A space is any of Unicode's White_Space characters, which include tabs and line
  breaks. An invisible character that isn't one of those stays in the name.
- A cell that's refused for its line break and commas may be a heading, and the break may be LF or CR.
  The error gives the line where that cell begins. The error for a blank seller gives its row's first line.
- The last of a repeated option counts, and its row of the `Without` table leaves it out altogether.

### The blend
- "Dry" is bone dry, with no 10% air-dry allowance. The recipe's shares are measured as an offer's are.
- Each line is an offer of its own, with its own contract and minimum order, even if it repeats another.
- Contracted loads count in every total, limit and bill. We buy more than we need if that's the
  cheapest way to keep a minimum order or the cap.
- Among blends of the same cost, the old buyer's is kept, or else the first one found. Its spare free
  loads are then left out, going round the lines in the file's order.
- The old buyer starts with the contracted loads, and knows nothing of `--max-dry-tonnes`. It only
  patches with loads that meet every quality limit by themselves, and keeps a load if giving it up would
  leave the order short. The old bill is that of all that it chose.
- A row of the `Without` table has its own old blend to beat. If the old buyer fails for a row, that's
  only said on standard error, and the row is searched with no blend to beat.

### The report
- A limit's tightness is its room as a share of the limit itself. Limits that tie to a millionth are
  in the order of the options, with the cap last. A maximum of 0 counts as tight, and a minimum of 0
  comes last.
- The cap's row is for the seller with the most dry weight in the blend. Of sellers that tie, it's the
  one whose first line is earliest, whether or not we buy from that line.
- The purchases have the columns `Contracted` and `Min order` if any line of the file has either above
  0, even one that we don't buy from.
- Weights and shares are rounded to three places, with a half going up. So a room of 0.000 may be
  slightly more, and the rows' dry weights may not quite add up to the total.
- With no limit to leave out, there's no `Without` table.
- A control character in a grade, or one that isn't a space in a seller's name, is shown as U+FFFD.
- If the old blend misses the recipe, the new bill may be the higher one. The misses are listed in the
  order of the options, with `seller share` and then `minimum orders` last.
