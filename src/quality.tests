// Tests how soon a search finishes, and how good its blend is if it doesn't. No claim covers that.
// plan.tests checks that the verdicts are true.
import random
import ./hard_markets {
  Planted, five_sellers, forty_sellers, market_of_few_kinds, market_with_terms, planted_equal_loads,
  planted_even_split, planted_small_order, thirty_sellers,
}
import ./model { model_bill }
import ./offer { Money, Offer, Percent, Tonnes }
import ./plan { decided }
import ./recipe { Recipe }

// Puts the offers that only differ in their number of loads on one line.
fn pooled(offers: [Offer]) -> List<Offer> {
  var lines = List<Offer>()
  for offer in offers {
    match lines.find_where(line => Offer { ..line, loads: offer.loads } == offer) {
      some(at) => lines[at].loads += offer.loads
      none => lines.push(offer)
    }
  }

  lines
}

// Returns none if there's no blend.
fn settled_bill(offers: [Offer], recipe: Recipe) -> i128? {
  verdict = decided(offers, recipe)
  expect verdict is :cheapest(_) | :impossible
  if verdict is :cheapest(blend) { blend.cents } else { none }
}

test "a market of few kinds of load is settled, and the same way however it's split into lines" {
  set_time_limit(120s)
  var blends = 0
  for seed in 0..60 {
    (offers, recipe) = market_of_few_kinds(seed, spread: [0, 2, 100][seed % 3])
    bill = settled_bill(offers, recipe)
    expect bill == settled_bill(pooled(offers), recipe)
    if bill is not none { blends += 1 }
  }

  expect blends >= 30
}

test "a search that's cut short comes within one load's price, however close the loads are" {
  set_time_limit(120s)
  var cut_short = 0
  for seed in 0..60 {
    (kinds, recipe) = market_of_few_kinds(seed, spread: [0, 20][seed % 2])
    if settled_bill(kinds, recipe) is none { continue }

    var rng = random.new(u64(seed))
    offers = kinds.map(one => {
      extra = Tonnes.units(rng.below([5, 50, 200][seed % 3]))
      Offer { ..one, tonnes_per_load: one.tonnes_per_load + extra }
    })

    verdict = decided(offers, recipe, 5_000)
    expect verdict is :cheapest(_) | :best_so_far(_, _)
    if verdict is :best_so_far(blend, floor) {
      expect offers.any(one => blend.cents - floor < one.price_per_load.units)
      cut_short += 1
    }
  }

  expect cut_short >= 15
}

const example: [u8] = embed "../examples/offers.csv"

test "a list whose weights differ a little from day to day still gets a good blend" {
  listed = offer.read_all(example.utf8() else panic("the example is text"))
  var offers = List<Offer>()
  for day in 0..5 {
    for one in listed {
      offers.push(Offer { ..one, tonnes_per_load: one.tonnes_per_load + Tonnes.units(10 * day) })
    }
  }

  mill = Recipe { min_dry: 1_300, min_strong_fiber: 60, max_contamination: 2.5, max_moisture: 11 }
  expect decided(offers, mill, 5_000) is :best_so_far(blend, _) and blend.cents < 143_000_00
  narrow = Recipe { ..mill, min_dry: 1_550, max_dry: 1_560 }
  expect decided(offers, narrow, 5_000) is :best_so_far(_, _)
}

test "a cap that most of the sellers are on still gets a blend within 3% of the bound" {
  set_time_limit(120s)
  for seed in 0..12 {
    cap = Percent(6 + seed % 3)
    recipe = Recipe {
      min_dry: 1_200,
      min_strong_fiber: 60,
      max_contamination: 2.5,
      max_seller_share: cap,
    }

    verdict = decided(market_with_terms(seed), recipe, 3_000)
    expect verdict is :cheapest(_) | :best_so_far(_, _)
    if verdict is :best_so_far(blend, floor) { expect 100 * (blend.cents - floor) < 3 * floor }
  }
}

// More branches never raise the bill, so the default number of them does at least as well.
fn expect_bill_of_at_most(most: Money, offers: [Offer], recipe: Recipe) {
  expect decided(offers, recipe, 20_000) is :cheapest(blend) | :best_so_far(blend, _)
    and blend.cents <= most.units
}

test "five sellers can each supply exactly a fifth" {
  set_time_limit(120s)
  expect_bill_of_at_most(120_000, five_sellers(), Recipe { min_dry: 1_000, max_seller_share: 20 })
}

test "a cap that falls between whole loads doesn't make us buy much more" {
  set_time_limit(120s)
  max_dry = each(none, some(Tonnes(1_520)))
  recipe = Recipe { min_dry: 1_500, max_dry, max_seller_share: 5 }
  expect_bill_of_at_most(102_000, thirty_sellers(), recipe)
}

test "a small order under a tight cap gets a blend that's as cheap as a larger one's" {
  set_time_limit(120s)
  recipe = Recipe {
    min_dry: Tonnes(each(200, 250, 350)),
    min_strong_fiber: 70,
    max_seller_share: 5,
  }

  expect_bill_of_at_most(95_000, forty_sellers(), recipe)
}

test "under a tight cap, we pay at most 1% more than for a blend that's known to exist" {
  set_time_limit(120s)
  kind = each(0..3)
  for seed in 0..8 {
    var rng = random.new(u64(seed))
    Planted { offers, recipe, loads } = match kind {
      0 => planted_even_split(edit rng)
      1 => planted_equal_loads(edit rng)
      else => planted_small_order(edit rng)
    }

    known = model_bill(offers, recipe, loads) else panic("the planted blend meets the recipe")
    expect decided(offers, recipe, 5_000) is :cheapest(blend) | :best_so_far(blend, _)
      and 100 * blend.cents <= 101 * known
  }
}
