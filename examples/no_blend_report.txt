No blend of whole loads from these offers meets the recipe.

Old bill  27,050.00  for a blend that misses the recipe on seller share, minimum orders

Without              Cheapest bill
--max-dry-tonnes          no blend
--min-strong-fiber       20,180.00
--max-contamination       no blend
--max-moisture            no blend
--max-seller-share       26,750.00
