// Markets that are hard to search, for quality.tests.
import random
import ./offer { Money, Offer, Percent, Tonnes }
import ./recipe { Recipe }
import ./samples { sample }

// Six kinds of load that are each offered on ten lines, at up to `spread` above one price.
pub fn market_of_few_kinds(seed: Int, spread: Int) -> (List<Offer>, Recipe) {
  var rng = random.new(u64(seed)), offers = List<Offer>()
  for _ in 0..6 {
    strong = 30 + rng.below(60)
    price = 25 * strong + rng.below(400)
    kind = sample(
      0,
      0,
      tonnes: Tonnes.units(16_000 + rng.below(6_000)),
      moisture: Percent(6 + rng.below(8)),
      strong: Percent(strong),
      contamination: Percent(rng.below(5)),
    )
    for _ in 0..10 {
      price_per_load = Money(price + rng.below(spread + 1))
      offers.push(Offer { ..kind, loads: rng.below(5), price_per_load })
    }
  }

  rng.shuffle(edit offers)
  least = 200 + rng.below(1_000)
  var recipe = Recipe { min_dry: Tonnes(least), min_strong_fiber: 55, max_contamination: 2.5 }
  if rng.below(2) == 0 { recipe.max_dry = Tonnes(least + 10) }
  (offers, recipe)
}

// Sixty offers from twenty sellers, with some contracts and many minimum orders.
pub fn market_with_terms(seed: Int) -> List<Offer> {
  var rng = random.new(u64(seed))
  List.filled_by(60, at => {
    (loads, strong) = (3 + rng.below(10), 30 + rng.below(60))
    one = sample(
      loads,
      Money(25 * strong + rng.below(600)),
      tonnes: Tonnes.units(16_000 + rng.below(6_000)),
      moisture: Percent(6 + rng.below(8)),
      strong: Percent(strong),
      contamination: Percent(rng.below(5)),
      contracted: if rng.below(8) == 0 { 1 } else { 0 },
      min_order: rng.below(4),
    )
    Offer { ..one, seller: "S{at % 20}" }
  })
}

// Each seller has three lines, and the dearest is the only kind of load that they have in common.
pub fn five_sellers() -> List<Offer> {
  [1, 2, 3, 4, 5].flat_map(number => {
    extra = Tonnes.units(100 * number)
    lines: List<Offer> = [
      sample(20, 2000, moisture: 10, strong: 75, contamination: 2),
      sample(20, 1200, tonnes: 18 + extra, moisture: 12, strong: 40, contamination: 3),
      sample(20, 1200, tonnes: 19 + extra, moisture: 13, strong: 40, contamination: 3),
    ]
    lines.map(line => Offer { ..line, seller: "S{number}" })
  })
}

// Each seller has four lines, and every load weighs the same.
pub fn thirty_sellers() -> List<Offer> {
  List.filled_by(120, at => {
    line = sample(10, Money(1000 + at * 37 % 200 * 10), moisture: 10, contamination: 2)
    Offer { ..line, seller: "S{at % 30}" }
  })
}

// Each seller has one line, and the stronger loads are the dearer.
pub fn forty_sellers() -> List<Offer> {
  List.filled_by(40, at => {
    (tonnes, strong) = (15 + (at + 1) * 3 % 10, 30 + (at + 1) * 11 % 60)
    price = Money(tonnes * (30 + strong))
    line = sample(5, price, Tonnes(tonnes), moisture: 10, strong: Percent(strong), contamination: 2)
    Offer { ..line, seller: "S{at + 1}" }
  })
}

// A market, with a blend that's known to meet its recipe.
pub data Planted { offers: List<Offer>, recipe: Recipe, loads: List<Int> }

// The sellers have one kind of load in common, and the cap is an even split.
pub fn planted_even_split(edit rng: random.Rng) -> Planted {
  sellers = [4, 5, 8, 10][rng.below(4)]
  (share, tonnes) = (3 + rng.below(15), 18 + rng.below(5))
  var offers = List<Offer>(), loads = List<Int>()
  for seller in 0..sellers {
    offers.push(Offer { ..sample(20, 2000, Tonnes(tonnes), moisture: 10), seller: "S{seller}" })
    loads.push(share)
    for _ in 0..2 {
      weight = Tonnes.units(17_000 + rng.below(3_000))
      line = sample(20, Money(1100 + rng.below(200)), weight, moisture: Percent(11 + rng.below(4)))
      offers.push(Offer { ..line, seller: "S{seller}" })
      loads.push(0)
    }
  }

  min_dry = Tonnes.units(900 * tonnes * share * sellers - rng.below(30_000))
  recipe = Recipe { min_dry, max_seller_share: Percent.units(10_000 / sellers) }
  Planted { offers, recipe, loads }
}

// Every load weighs the same, and the cap falls between whole loads. The blend takes as many from
// each of the cheapest sellers.
pub fn planted_equal_loads(edit rng: random.Rng) -> Planted {
  (fewest, share) = ([20, 25][rng.below(2)], 3 + rng.below(4))
  needed = fewest + 1 + rng.below(2)
  sellers = needed + 5 + rng.below(10)
  offers = List.filled_by(3 * sellers, at => {
    Offer { ..sample(10, Money(1000 + 10 * rng.below(200))), seller: "S{at % sellers}" }
  })

  by_price = List.filled_by(offers.size, at => at).sorted_by(at => offers[at].price_per_load)
  var loads = offers.map(_ => 0), chosen = Set<Text>()
  for at in by_price {
    if chosen.size < needed and chosen.add(offers[at].seller) { loads[at] = share }
  }

  min_dry = Tonnes(20 * share * needed - rng.below(40))
  max_dry = if rng.below(2) == 0 { some(Tonnes(20 * share * needed + 10)) } else { none }
  recipe = Recipe { min_dry, max_dry, max_seller_share: Percent.units(10_000 / fewest) }
  Planted { offers, recipe, loads }
}

// The order is far lighter than any blend. The strongest sellers each fill much the same weight,
// and the recipe is set to that blend's own figures.
pub fn planted_small_order(edit rng: random.Rng) -> Planted {
  offers = List.filled_by(30 + rng.below(20), at => {
    (tonnes, strong) = (15 + rng.below(10), 30 + rng.below(60))
    line = sample(5, Money(tonnes * (30 + strong)), Tonnes(tonnes), strong: Percent(strong))
    Offer { ..line, seller: "S{at}" }
  })

  loads =
    offers.map(one => if one.strong_fiber < 50 { 0 } else { 48_000 / one.tonnes_per_load.units })
  weights = List.filled_by(offers.size, at => loads[at] * offers[at].tonnes_per_load.units)
  strong = List.filled_by(offers.size, at => weights[at] * offers[at].strong_fiber.units).sum()
  recipe = Recipe {
    min_dry: Tonnes(100 + rng.below(200)),
    min_strong_fiber: Percent.units(strong / weights.sum()),
    max_seller_share: Percent.units((10_000 * (weights.max() else 0)).ceil_div(weights.sum())),
  }

  Planted { offers, recipe, loads }
}
