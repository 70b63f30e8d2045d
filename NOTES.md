# Notes

## Open questions
- Should invisible characters, such as the zero-width space U+200B, be dropped from a seller's name?
  Unicode doesn't count them as spaces, so here they stay, and can still make one seller count as two.

## Rules that must always hold
1. We buy whole loads, and never more of them than a seller offers.
2. A blend that we're told to buy meets the recipe exactly, with no rounding. Here and below, that
   includes our terms with sellers: it takes every contracted load, keeps every minimum order, and
   has no seller over the cap.
3. We never pay more than the old buyer would have, if its blend met the recipe, and a saving is
   shown only then.
4. We're only told that no blend exists when none does. A search that's cut short says so, and
   has used every branch that it was allowed.
5. A blend is only called the cheapest when it is, and no blend costs less than a quoted bound.
6. A bill is the sum of the loads bought, at their sellers' prices.
7. The report and the exit code say what was decided, for the file and the options that we gave.
8. Every limit of the recipe is shown with the blend's own figure, and the tightest is first.
9. A bill in the `Without` table is that of a purchase on offer that keeps all of the recipe but that
   row's limit. Rules 4 and 5 hold for each row too.
10. Only the answer that no blend exists has that table, and the table never changes the exit code,
    unless the run crashes.
11. Lines whose sellers read the same count together for the cap.
12. No blend has a free load, or a whole line of them, that it could do without.

## Other rules
- A recipe has a least dry weight. It may have a greatest dry weight, a least share of strong fiber,
  greatest shares of contamination and of moisture, and a cap on each seller's share.
- Strong fiber, contamination and a seller's share are shares of the dry weight, and moisture is a
  share of the delivered weight. "Dry" is bone dry, with no 10% air-dry allowance.
- A price is for one delivered load, so no bill is rounded.
- Each line is an offer of its own, with its own contract and minimum order, even if it repeats another.
- The last of a repeated option counts.
- Contracted loads are bought even if they're dear or more than we need, and count in every total,
  limit and bill, and toward their line's minimum order. A minimum above `loads` rules the line out.
- A file is refused for a contract that can't be kept: one above `loads`, or one on a line whose
  minimum is above `loads`.
- Sellers read the same if their names are equal once they're read as README.md says, so "Ames" isn't
  "ames". A space there is any of Unicode's White_Space characters, which include tabs and line breaks.
- We buy more than we need if that's the cheapest way to keep a minimum order or the cap.
- A blend that's exactly on a limit meets it.
- A limit's tightness is its room as a share of the limit itself. Limits that tie to a millionth are
  in the order of the options, with the cap last. A maximum of 0 counts as tight, and a minimum of 0
  comes last.
- The cap's row is for the seller with the most dry weight in the blend. Of sellers that tie, it's the
  one whose first line is earliest, whether or not we buy from that line.
- The purchases have the columns `Contracted` and `Min order` if any line of the file has either above
  0, even one that we don't buy from.
- The report rounds weights and shares to three places, with a half going up. So a room of 0.000 may
  be slightly more, and the rows' dry weights may not quite add up to the total.
- A control character in a grade, or one that isn't a space in a seller's name, is shown as U+FFFD.
- The old buyer starts with the contracted loads, and never gives those up. It knows nothing of
  `--max-dry-tonnes`, minimum orders or the cap, and only patches with loads that meet every quality
  limit by themselves. It keeps a load if giving it up would leave the order short.
- If the old blend misses the recipe, its bill is shown with what it misses, and with no saving. The
  new bill may then be the higher one. `seller share` and then `minimum orders` follow any other misses.
- Among blends of the same cost, the old buyer's is kept, or else the first one found. Its spare free
  loads are then left out, going round the lines in the file's order. The old bill is still that of all
  that the old buyer chose.
- The `Without` table has a row for each limit that was given but `--dry-tonnes`, in the order of the
  options. A repeated option is left out altogether. With no such limit, there's no table.
- A row has the answer of a run without that option, so it has its own old blend to beat, and all of
  `--max-nodes` to itself. If the old buyer fails for a row, that's said on standard error, and the row
  is searched with no blend to beat.
- A row whose search is cut short says `at most` and the best bill found, or `not known` if it found
  none, and then `the search was cut short, so try raising --max-nodes`.
- A crash while the `Without` table is searched exits with 101 and no report, like any other crash.
- A file is refused if it has one of the README's columns twice. A near miss of `contracted` or
  `min_order` is refused even if the right heading is there too. Letters and digits of any script count.
- The file has to be UTF-8. Spaces around a cell are dropped, but a quoted cell can't have any outside
  its quotes.
- A cell that's refused for its line break and commas may be a heading, and the break may be LF or CR.
  The error has the line where that cell begins. That for a blank seller has its row's first line.
- One bad line refuses the whole file. A figure with too many places is refused, and not rounded. But
  extra places that are zeros are accepted, so a price of `1.290` is 1.29.
- The last line needs no line end, so a file that's cut short in its last figure may be accepted.
- An offer's strong fiber and contamination can't add up to over 100%, its moisture has to be below
  100%, and its price can't be negative.
- So that the arithmetic fits, an offer has at most 1,000,000 loads, a load weighs at most 1,000
  tonnes and costs at most 1,000,000,000, and a recipe's weights are at most 1,000,000,000 tonnes.
