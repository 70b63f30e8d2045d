# Notes

## Open questions
- The spec doesn't say what a recipe holds. Here it has a least dry weight, and may have a greatest
  dry weight, a least share of strong fiber, and greatest shares of contamination and of moisture.
- It doesn't say what those shares are shares of. Here strong fiber and contamination are shares of
  the dry weight, and moisture is a share of the delivered weight. "Dry" is bone dry, with no 10%
  air-dry allowance.
- It doesn't say how sellers quote. Here a price is for one delivered load, so no bill is rounded.

## Rules that must always hold
1. We buy whole loads, and never more of them than a seller offers.
2. A blend that we're told to buy meets every limit of the recipe exactly, with no rounding.
3. We never pay more than the old buyer would have, if its blend met the recipe.
4. We're only told that no blend exists when none does. A search that's cut short says so.
5. A blend is only called the cheapest when it is, and no blend costs less than a quoted bound.
6. A bill is the sum of the loads bought, at their sellers' prices.
