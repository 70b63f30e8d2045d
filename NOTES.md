# Notes

## Open questions
- The spec doesn't say what a recipe holds. Here it has a least dry weight, and may have a greatest
  dry weight, a least share of strong fiber, and greatest shares of contamination and of moisture.
- It doesn't say what those shares are shares of. Here strong fiber and contamination are shares of
  the dry weight, and moisture is a share of the delivered weight. "Dry" is bone dry, with no 10%
  air-dry allowance.
- It doesn't say how sellers quote. Here a price is for one delivered load, so no bill is rounded.
- It doesn't say what a repeated line means. Here each line is an offer of its own, so a line that's
  pasted twice doubles what we may buy from that seller, with no warning. Should it be refused?
- It doesn't say what a repeated option means. Here the last one counts, so a second, looser limit
  replaces the first, and only the report's Recipe column shows it. Should it be refused?

## Rules that must always hold
1. We buy whole loads, and never more of them than a seller offers.
2. A blend that we're told to buy meets every limit of the recipe exactly, with no rounding.
3. We never pay more than the old buyer would have, if its blend met the recipe.
4. We're only told that no blend exists when none does. A search that's cut short says so, and
   has used every branch that it was allowed.
5. A blend is only called the cheapest when it is, and no blend costs less than a quoted bound.
6. A bill is the sum of the loads bought, at their sellers' prices.
7. The report and the exit code say what was decided, for the file and the options that we gave.
8. Every limit of the recipe is shown with the blend's own figure, and the tightest is first.

## Other rules
- A blend that's exactly on a limit meets it.
- A limit's tightness is its room as a share of the limit itself. Limits that tie to a millionth are
  in the order of the options. A maximum of 0 counts as tight, and a minimum of 0 comes last.
- The report rounds weights and shares to three places, with a half going up. So a room of 0.000 may
  be slightly more, and the rows' dry weights may not quite add up to the total.
- A control character in a seller's name or a grade is shown as U+FFFD.
- The old buyer knows nothing of `--max-dry-tonnes`, and only patches with loads that meet every
  quality limit by themselves. It keeps a load if giving it up would leave the order short. If its
  blend misses the recipe, its bill is shown with what it misses, and with no saving. The new bill
  may then be the higher one.
- Among blends of the same cost, the old buyer's is kept, or else the first one found.
- Other columns are ignored. A file is refused if it has one of the README's columns twice.
- The file has to be UTF-8. Spaces around a cell are dropped, but a quoted cell can't have any outside
  its quotes.
- One bad line refuses the whole file. A figure with too many places is refused, and not rounded.
- An offer's strong fiber and contamination can't add up to over 100%, its moisture has to be below
  100%, and its price can't be negative.
- So that the arithmetic fits, an offer has at most 1,000,000 loads, a load weighs at most 1,000
  tonnes and costs at most 1,000,000,000, and a recipe's weights are at most 1,000,000,000 tonnes.
