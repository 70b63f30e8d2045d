// Tests that each verdict is true. quality.tests checks how good a search's blends are.
import ./ceiling
import ./market
import ./model { model_bill }
import ./offer { Money, Offer, Percent, Share }
import ./samples { sample }
import ./small_markets {
  small_market, small_market_with_free_loads, small_market_with_terms, with_few_loads,
}
import ./small_problems { every_purchase }

pub fn decided(offers: [Offer], recipe: Recipe, max_nodes: Int = 100_000) -> Verdict {
  decide(market.convert(offers), recipe, market.old_purchase(offers, recipe), max_nodes)
}

// Taking fewer loads from one line has to miss the recipe, unless they cost something.
fn expect_no_spare_free_loads(offers: [Offer], recipe: Recipe, loads: [Int]) {
  for at, offer in offers {
    if offer.price_per_load > 0 or loads[at] == 0 { continue }
    for left in [0, loads[at] / 2, loads[at] - 1] {
      var fewer = copy loads
      fewer[at] = left
      expect model_bill(offers, recipe, fewer) is none
    }
  }
}

fn check_against_model(offers: [Offer], recipe: Recipe, max_nodes: Int) -> Verdict {
  least = every_purchase(offers.map(offer => offer.loads))
    .filter_map(loads => model_bill(offers, recipe, loads))
    .min()
  old_bill = model_bill(offers, recipe, market.old_purchase(offers, recipe))
  verdict = decided(offers, recipe, max_nodes)
  match verdict {
    :cheapest(blend) =>
      expect model_bill(offers, recipe, blend.loads) == blend.cents and least == blend.cents
    :best_so_far(blend, floor) => {
      expect model_bill(offers, recipe, blend.loads) == blend.cents
      expect least is some(bill) and floor <= bill and floor < blend.cents
      expect old_bill is not some(bill) or blend.cents <= bill
    }
    :undecided => expect old_bill is none
    :impossible => expect least is none
  }

  if verdict is :cheapest(blend) | :best_so_far(blend, _) {
    expect_no_spare_free_loads(offers, recipe, blend.loads)
  }

  verdict
}

// Checks a full search of each seed's market, and one of fewer than `cut_before` branches. Returns
// how many of the markets have a blend.
fn check_markets(seeds: Int, cut_before: Int, draw: fn(Int) -> (List<Offer>, Recipe)) -> Int {
  var blends = 0
  for seed in 0..seeds {
    (offers, recipe) = draw(seed)
    verdict = check_against_model(offers, recipe, 100_000)
    expect verdict is :cheapest(_) | :impossible
    if verdict is :cheapest(_) { blends += 1 }
    _ = check_against_model(offers, recipe, seed % cut_before)
  }

  blends
}

test "every verdict agrees with trying all the purchases" {
  set_time_limit(120s)
  blends = check_markets(seeds: 400, cut_before: 4, draw: small_market)
  expect blends >= 100
}

test "every verdict on our terms with the sellers agrees with trying all the purchases" {
  set_time_limit(120s)
  is_capped = each(false, true)
  blends = check_markets(
    seeds: 1_000,
    cut_before: 4,
    draw: seed => small_market_with_terms(seed, is_capped),
  )
  expect blends >= 60
}

test "every verdict where many loads are free agrees with trying all the purchases" {
  set_time_limit(120s)
  blends = check_markets(seeds: 1_200, cut_before: 3, draw: small_market_with_free_loads)
  expect blends >= 200
}

test "the verdict on figures of any size agrees with trying all the purchases" (
  offers: [Offer; 3],
  recipe: Recipe,
  max_nodes: u8,
) {
  few_loads = offers.map(with_few_loads)
  _ = check_against_model(few_loads, recipe, max_nodes)
}

test "more branches never raise the bill or lower the floor, and settle it in the end" (seed: u32) {
  (offers, recipe) = small_market(seed)
  lots = market.convert(offers)
  var last_bill = i128.max_value(), last_floor: i128 = 0
  for max_nodes in 0..1_000 {
    match decide(lots, recipe, [], max_nodes) {
      :cheapest(blend) => {
        expect last_floor <= blend.cents <= last_bill
        return
      }
      :best_so_far(blend, floor) => {
        expect last_floor <= floor and blend.cents <= last_bill
        (last_bill, last_floor) = (blend.cents, floor)
      }
      :undecided => expect last_bill == i128.max_value()
      :impossible => return
    }
  }

  panic("a small market wasn't settled")
}

test "no numbers that the limits allow cause an overflow" (offers: List<Offer>, recipe: Recipe) {
  match decide(market.convert(offers), recipe, [], 200) {
    :cheapest(blend) | :best_so_far(blend, _) => {
      expect model_bill(offers, recipe, blend.loads) == blend.cents
      expect not blend.tightest_first(recipe).is_empty()
    }
    :undecided | :impossible => {}
  }
}

test "no numbers that the limits allow crash a look for a blend under a ceiling" (
  first: Offer,
  rest: List<Offer>,
  recipe: Recipe,
  share: Share,
) {
  lots = market.convert([first] + rest)
  given = as_problem(lots, Recipe { ..recipe, max_seller_share: share })
  cap = given.cap else panic("it has a cap")
  _ = ceiling.propose(given, cap, given.offered.map(most => F64(most) / 2.0), 1_024, to_beat: none)
}

test "two loads that each miss the recipe can meet it together" {
  offers = [sample(1, 900, strong: 80, contamination: 4), sample(1, 800, strong: 40)]
  recipe = Recipe { min_dry: 20, min_strong_fiber: 60, max_contamination: 2 }
  expect market.old_purchase(offers, recipe) == [0, 1]
  expect decided(offers, recipe) is :cheapest(blend) and blend.loads == [1, 1]
  expect decided(offers, recipe, 0) is :undecided
}

test "contracted loads are bought even if they're dear, or more than we need" {
  offers = [sample(5, 1000), sample(5, 9000, contracted: 2)]
  expect decided(offers, Recipe { min_dry: 60 }) is :cheapest(blend) and blend.loads == [1, 2]
  expect decided(offers, Recipe { min_dry: 1 }) is :cheapest(over) and over.loads == [0, 2]
  expect decided(offers, Recipe { min_dry: 1, max_dry: 39 }) is :impossible
}

test "a minimum order is met, or else the line is left alone" {
  recipe = Recipe { min_dry: 40 }
  (min_order, loads) = each((2, [2, 0]), (3, [3, 0]), (4, [0, 2]), (6, [0, 2]))
  offers = [sample(5, 1000, min_order: min_order), sample(5, 1900)]
  expect decided(offers, recipe) is :cheapest(blend) and blend.loads == loads
}

test "a cap that the sellers can't meet between them leaves no blend" {
  offers = List.filled_by(300, at => Offer { ..sample(9, Money(900 + at)), seller: "S{at}" })
  share = each(Percent(0), 0.33)
  expect decided(offers, Recipe { min_dry: 40, max_seller_share: share }, 1) is :impossible
}

test "we buy more than we need, if that's what brings a contract under the cap" {
  offers = [sample(3, 1000, contracted: 3), Offer { ..sample(9, 2000), seller: "Birch" }]
  expect decided(offers, Recipe { min_dry: 20, max_seller_share: 50 }) is :cheapest(blend)
    and blend.loads == [3, 3]
}

test "an old blend that breaks a minimum order or the cap isn't fallen back on" {
  expect decided([sample(5, 1000)], Recipe { min_dry: 40, max_seller_share: 99.99 }, 0)
    is :undecided
  expect decided([sample(5, 1000, min_order: 3)], Recipe { min_dry: 40 }, 0) is :undecided
}

test "with no search at all, a valid old blend is kept" {
  offers = [sample(2, 1000), sample(1, 400, tonnes: 5)]
  recipe = Recipe { min_dry: 25 }
  expect decided(offers, recipe, 0) is :best_so_far(blend, _) and blend.loads == [2, 0]
  expect decided(offers, recipe) is :cheapest(better) and better.loads == [1, 1]
}

test "after one branch, the floor is the cost of the cheapest fractional blend" {
  offers = [sample(2, 1000), sample(1, 400, tonnes: 5)]
  expect decided(offers, Recipe { min_dry: 25 }, 1) is :best_so_far(_, 125_000)
}
