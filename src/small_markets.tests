// Markets that are small enough to check by trying every purchase, for plan.tests.
import random
import ./offer { Money, Offer, Percent, Tonnes }
import ./recipe { Recipe }
import ./samples { sample }

// The figures are round, so that blends often sit right on a limit.
pub fn small_market(seed: Int) -> (List<Offer>, Recipe) {
  var rng = random.new(u64(seed))
  offers = List.filled_by(
    rng.below(6),
    _ => sample(
      rng.below(4),
      Money(100 * rng.below(20)),
      tonnes: Tonnes(10 + 5 * rng.below(3)),
      moisture: Percent(10 * rng.below(3)),
      strong: Percent(30 + 10 * rng.below(6)),
      contamination: Percent(rng.below(5)),
    ),
  )

  least = 1 + rng.below(60)
  var recipe = Recipe { min_dry: Tonnes(least) }
  if rng.below(3) == 0 { recipe.max_dry = Tonnes(least + rng.below(8)) }
  if rng.below(3) > 0 { recipe.min_strong_fiber = Percent(40 + 5 * rng.below(6)) }
  if rng.below(3) > 0 { recipe.max_contamination = Percent(rng.below(4)) }
  if rng.below(3) == 0 { recipe.max_moisture = Percent(5 * rng.below(4)) }
  (offers, recipe)
}

// Shares a market's lines among three sellers, and gives some a contract, a minimum order or both.
fn with_terms(offers: [Offer], seed: Int) -> List<Offer> {
  var rng = random.new(u64(seed) + 1)
  offers.map(offer => {
    contracted = if rng.below(4) == 0 { rng.below(offer.loads + 1) } else { 0 }
    min_order = rng.below(offer.loads + if contracted > 0 { 1 } else { 2 })
    Offer { ..offer, seller: "S{rng.below(3)}", contracted, min_order }
  })
}

pub fn small_market_with_terms(seed: Int, is_capped: Bool) -> (List<Offer>, Recipe) {
  (offers, recipe) = small_market(seed)
  cap = if is_capped { some(Percent([40, 50, 60, 75, 100][seed % 5])) } else { none }
  (with_terms(offers, seed), Recipe { ..recipe, max_seller_share: cap })
}

// Half of these have terms, and half of those have a cap.
pub fn small_market_with_free_loads(seed: Int) -> (List<Offer>, Recipe) {
  (plain, recipe) = small_market(seed)
  offers = (if seed % 2 == 0 { copy plain } else { with_terms(plain, seed) }).map(one => {
    if one.price_per_load < 1_200 { Offer { ..one, price_per_load: 0 } } else { one }
  })

  cap = if seed % 4 == 1 { some(Percent(60)) } else { none }
  (offers, Recipe { ..recipe, max_seller_share: cap })
}

pub fn with_few_loads(offer: Offer) -> Offer {
  loads = offer.loads % 5
  contracted = (offer.contracted else 0) % (loads + 1)
  min_order = (offer.min_order else 0) % if contracted > 0 { loads + 1 } else { 6 }
  Offer { ..offer, loads, contracted, min_order }
}
