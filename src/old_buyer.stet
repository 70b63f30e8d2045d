// The calls into the mill's old Python module, legacy/wastepaper.py. old_buyer.py answers them.
import glue
import ./offer { Offer }
import ./recipe { Recipe }

// Seven places hold a weight times a percentage exactly.
pub type DryTonnes = Decimal(7)

pub port OldBuyer {
  // Returns the dry weight of one load of each offer.
  dry_weights(offers: [Offer]) readonly within forever
    -> ok(List<DryTonnes>) | failed(glue.LibraryError)

  // Returns how many loads it would buy from each offer. The blend may miss the recipe.
  buy(offers: [Offer], recipe: Recipe) readonly within forever
    -> ok(List<Int>) | failed(glue.LibraryError)
}
