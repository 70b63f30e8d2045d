import random
import ./ceiling
import ./market
import ./offer { Money, Offer, Percent, Share, Tonnes }
import ./samples { sample }
import ./small_problems { every_purchase }

fn decided(offers: [Offer], recipe: Recipe, max_nodes: Int = 100_000) -> Verdict {
  decide(market.convert(offers), recipe, market.old_purchase(offers, recipe), max_nodes)
}

// A plain model, from the README's words. It returns the bill in cents, or none if the loads miss
// the recipe.
fn model_bill(offers: [Offer], recipe: Recipe, loads: [Int]) -> i128? {
  var bill: i128 = 0, wet: i128 = 0, water: i128 = 0, strong: i128 = 0, dirt: i128 = 0
  var by_seller = Map<Text, i128>()
  for at, offer in offers {
    if not (0 <= loads[at] <= offer.loads) { return none }
    if loads[at] < (offer.contracted else 0) { return none }
    if 0 < loads[at] < (offer.min_order else 0) { return none }
    weight = i128(loads[at]) * offer.tonnes_per_load.units * 100_000_000
    its_water = weight * offer.moisture.units / 10_000
    bill += i128(loads[at]) * offer.price_per_load.units
    wet += weight
    water += its_water
    by_seller.get_or_insert(offer.seller, 0) += weight - its_water
    strong += (weight - its_water) * offer.strong_fiber.units / 10_000
    dirt += (weight - its_water) * offer.contamination.units / 10_000
  }

  dry = wet - water
  if dry < i128(recipe.min_dry.units) * 100_000_000 { return none }
  if recipe.max_dry is some(most) and dry > i128(most.units) * 100_000_000 { return none }
  if recipe.min_strong_fiber is some(least) and strong * 10_000 < dry * least.units { return none }
  if recipe.max_contamination is some(most) and dirt * 10_000 > dry * most.units { return none }
  if recipe.max_moisture is some(most) and water * 10_000 > wet * most.units { return none }
  if recipe.max_seller_share is some(most)
      and by_seller.values().any(own => own * 10_000 > dry * most.units) {
    return none
  }

  bill
}

// Taking fewer loads from one line has to miss the recipe, unless they cost something.
fn expect_no_spare_free_loads(offers: [Offer], recipe: Recipe, loads: [Int]) {
  for at, offer in offers {
    if offer.price_per_load > 0 or loads[at] == 0 { continue }
    for left in [0, loads[at] / 2, loads[at] - 1] {
      var fewer = copy loads
      fewer[at] = left
      expect model_bill(offers, recipe, fewer) is none
    }
  }
}

fn check_against_model(offers: [Offer], recipe: Recipe, max_nodes: Int) -> Verdict {
  least = every_purchase(offers.map(offer => offer.loads))
    .filter_map(loads => model_bill(offers, recipe, loads))
    .min()
  old_bill = model_bill(offers, recipe, market.old_purchase(offers, recipe))
  verdict = decided(offers, recipe, max_nodes)
  match verdict {
    :cheapest(blend) =>
      expect model_bill(offers, recipe, blend.loads) == blend.cents and least == blend.cents
    :best_so_far(blend, floor) => {
      expect model_bill(offers, recipe, blend.loads) == blend.cents
      expect least is some(bill) and floor <= bill and floor < blend.cents
      expect old_bill is not some(bill) or blend.cents <= bill
    }
    :undecided => expect old_bill is none
    :impossible => expect least is none
  }

  if verdict is :cheapest(blend) | :best_so_far(blend, _) {
    expect_no_spare_free_loads(offers, recipe, blend.loads)
  }

  verdict
}

// The figures are round, so that blends often sit right on a limit.
fn small_market(seed: Int) -> (List<Offer>, Recipe) {
  var rng = random.new(u64(seed))
  offers = List.filled_by(
    rng.below(6),
    _ => sample(
      rng.below(4),
      Money(100 * rng.below(20)),
      tonnes: Tonnes(10 + 5 * rng.below(3)),
      moisture: Percent(10 * rng.below(3)),
      strong: Percent(30 + 10 * rng.below(6)),
      contamination: Percent(rng.below(5)),
    ),
  )

  least = 1 + rng.below(60)
  var recipe = Recipe { min_dry: Tonnes(least) }
  if rng.below(3) == 0 { recipe.max_dry = Tonnes(least + rng.below(8)) }
  if rng.below(3) > 0 { recipe.min_strong_fiber = Percent(40 + 5 * rng.below(6)) }
  if rng.below(3) > 0 { recipe.max_contamination = Percent(rng.below(4)) }
  if rng.below(3) == 0 { recipe.max_moisture = Percent(5 * rng.below(4)) }
  (offers, recipe)
}

test "every verdict agrees with trying all the purchases" {
  set_time_limit(120s)
  var blends = 0
  for seed in 0..400 {
    (offers, recipe) = small_market(seed)
    verdict = check_against_model(offers, recipe, 100_000)
    expect verdict is :cheapest(_) | :impossible
    if verdict is :cheapest(_) { blends += 1 }
    _ = check_against_model(offers, recipe, seed % 4)
  }

  expect blends >= 100
}

// Shares a market's lines among three sellers, and gives some a contract, a minimum order or both.
fn with_terms(offers: [Offer], seed: Int) -> List<Offer> {
  var rng = random.new(u64(seed) + 1)
  offers.map(offer => {
    contracted = if rng.below(4) == 0 { rng.below(offer.loads + 1) } else { 0 }
    min_order = rng.below(offer.loads + if contracted > 0 { 1 } else { 2 })
    Offer { ..offer, seller: "S{rng.below(3)}", contracted, min_order }
  })
}

test "so does every verdict on our terms with the sellers" {
  set_time_limit(120s)
  var blends = 0
  is_capped = each(false, true)
  for seed in 0..1_000 {
    (plain, uncapped) = small_market(seed)
    offers = with_terms(plain, seed)
    var recipe = copy uncapped
    if is_capped {
      recipe.max_seller_share = Percent([40, 50, 60, 75, 100][seed % 5])
    }

    verdict = check_against_model(offers, recipe, 100_000)
    expect verdict is :cheapest(_) | :impossible
    if verdict is :cheapest(_) { blends += 1 }
    _ = check_against_model(offers, recipe, seed % 4)
  }

  expect blends >= 60
}

test "so does every verdict where many loads are free" {
  set_time_limit(120s)
  var blends = 0
  for seed in 0..1_200 {
    (plain, uncapped) = small_market(seed)
    offers = (if seed % 2 == 0 { copy plain } else { with_terms(plain, seed) }).map(one => {
      if one.price_per_load < 1_200 { Offer { ..one, price_per_load: 0 } } else { one }
    })

    var recipe = copy uncapped
    if seed % 4 == 1 { recipe.max_seller_share = 60 }
    if check_against_model(offers, recipe, 100_000) is :cheapest(_) { blends += 1 }
    _ = check_against_model(offers, recipe, seed % 3)
  }

  expect blends >= 200
}

fn with_few_loads(offer: Offer) -> Offer {
  loads = offer.loads % 5
  contracted = (offer.contracted else 0) % (loads + 1)
  min_order = (offer.min_order else 0) % if contracted > 0 { loads + 1 } else { 6 }
  Offer { ..offer, loads, contracted, min_order }
}

test "so does the verdict on offers and recipes of any size" (
  offers: [Offer; 3],
  recipe: Recipe,
  max_nodes: u8,
) {
  few_loads = offers.map(with_few_loads)
  _ = check_against_model(few_loads, recipe, max_nodes)
}

// Six kinds of load that are each offered on ten lines, at up to `spread` above one price.
fn market_of_few_kinds(seed: Int, spread: Int) -> (List<Offer>, Recipe) {
  var rng = random.new(u64(seed)), offers = List<Offer>()
  for _ in 0..6 {
    strong = 30 + rng.below(60)
    price = 25 * strong + rng.below(400)
    kind = sample(
      0,
      0,
      tonnes: Tonnes.units(16_000 + rng.below(6_000)),
      moisture: Percent(6 + rng.below(8)),
      strong: Percent(strong),
      contamination: Percent(rng.below(5)),
    )
    for _ in 0..10 {
      price_per_load = Money(price + rng.below(spread + 1))
      offers.push(Offer { ..kind, loads: rng.below(5), price_per_load })
    }
  }

  rng.shuffle(edit offers)
  least = 200 + rng.below(1_000)
  var recipe = Recipe { min_dry: Tonnes(least), min_strong_fiber: 55, max_contamination: 2.5 }
  if rng.below(2) == 0 { recipe.max_dry = Tonnes(least + 10) }
  (offers, recipe)
}

// Puts the offers that only differ in their number of loads on one line.
fn pooled(offers: [Offer]) -> List<Offer> {
  var lines = List<Offer>()
  for offer in offers {
    match lines.find_where(line => Offer { ..line, loads: offer.loads } == offer) {
      some(at) => lines[at].loads += offer.loads
      none => lines.push(offer)
    }
  }

  lines
}

// Returns none if there's no blend.
fn settled_bill(offers: [Offer], recipe: Recipe) -> i128? {
  verdict = decided(offers, recipe)
  expect verdict is :cheapest(_) | :impossible
  if verdict is :cheapest(blend) { blend.cents } else { none }
}

test "a market of few kinds of load is settled, and the same way however it's split into lines" {
  set_time_limit(120s)
  var blends = 0
  for seed in 0..60 {
    (offers, recipe) = market_of_few_kinds(seed, spread: [0, 2, 100][seed % 3])
    bill = settled_bill(offers, recipe)
    expect bill == settled_bill(pooled(offers), recipe)
    if bill is not none { blends += 1 }
  }

  expect blends >= 30
}

test "a search that's cut short comes within one load's price, however close the loads are" {
  set_time_limit(120s)
  var cut_short = 0
  for seed in 0..60 {
    (kinds, recipe) = market_of_few_kinds(seed, spread: [0, 20][seed % 2])
    if settled_bill(kinds, recipe) is none { continue }

    var rng = random.new(u64(seed))
    offers = kinds.map(one => {
      extra = Tonnes.units(rng.below([5, 50, 200][seed % 3]))
      Offer { ..one, tonnes_per_load: one.tonnes_per_load + extra }
    })

    verdict = decided(offers, recipe, 5_000)
    expect verdict is :cheapest(_) | :best_so_far(_, _)
    if verdict is :best_so_far(blend, floor) {
      expect offers.any(one => blend.cents - floor < one.price_per_load.units)
      cut_short += 1
    }
  }

  expect cut_short >= 15
}

// Sixty offers from twenty sellers, with some contracts and many minimum orders.
fn market_with_terms(seed: Int) -> List<Offer> {
  var rng = random.new(u64(seed))
  List.filled_by(60, at => {
    (loads, strong) = (3 + rng.below(10), 30 + rng.below(60))
    one = sample(
      loads,
      Money(25 * strong + rng.below(600)),
      tonnes: Tonnes.units(16_000 + rng.below(6_000)),
      moisture: Percent(6 + rng.below(8)),
      strong: Percent(strong),
      contamination: Percent(rng.below(5)),
      contracted: if rng.below(8) == 0 { 1 } else { 0 },
      min_order: rng.below(4),
    )
    Offer { ..one, seller: "S{at % 20}" }
  })
}

test "a cap that most of the sellers are on still gets a blend within 3% of the bound" {
  set_time_limit(120s)
  for seed in 0..12 {
    cap = Percent(6 + seed % 3)
    recipe = Recipe {
      min_dry: 1_200,
      min_strong_fiber: 60,
      max_contamination: 2.5,
      max_seller_share: cap,
    }

    verdict = decided(market_with_terms(seed), recipe, 3_000)
    expect verdict is :cheapest(_) | :best_so_far(_, _)
    if verdict is :best_so_far(blend, floor) { expect 100 * (blend.cents - floor) < 3 * floor }
  }
}

const example: [u8] = embed "../examples/offers.csv"

test "a list whose weights differ a little from day to day still gets a good blend" {
  listed = offer.read_all(example.utf8() else panic("the example is text"))
  var offers = List<Offer>()
  for day in 0..5 {
    for one in listed {
      offers.push(Offer { ..one, tonnes_per_load: one.tonnes_per_load + Tonnes.units(10 * day) })
    }
  }

  mill = Recipe { min_dry: 1_300, min_strong_fiber: 60, max_contamination: 2.5, max_moisture: 11 }
  expect decided(offers, mill, 5_000) is :best_so_far(blend, _) and blend.cents < 143_000_00
  narrow = Recipe { ..mill, min_dry: 1_550, max_dry: 1_560 }
  expect decided(offers, narrow, 5_000) is :best_so_far(_, _)
}

test "no numbers that the limits allow cause an overflow" (offers: List<Offer>, recipe: Recipe) {
  match decide(market.convert(offers), recipe, [], 200) {
    :cheapest(blend) | :best_so_far(blend, _) => {
      expect model_bill(offers, recipe, blend.loads) == blend.cents
      expect not blend.tightest_first(recipe).is_empty()
    }
    :undecided | :impossible => {}
  }
}

test "nor do they crash a look for a blend under a ceiling" (
  first: Offer,
  rest: List<Offer>,
  recipe: Recipe,
  share: Share,
) {
  lots = market.convert([first] + rest)
  given = as_problem(lots, Recipe { ..recipe, max_seller_share: share })
  _ = ceiling.propose(given, given.offered.map(most => F64(most) / 2.0), 1_024, to_beat: none)
}

test "two loads that each miss the recipe can meet it together" {
  offers = [sample(1, 900, strong: 80, contamination: 4), sample(1, 800, strong: 40)]
  recipe = Recipe { min_dry: 20, min_strong_fiber: 60, max_contamination: 2 }
  expect market.old_purchase(offers, recipe) == [0, 1]
  expect decided(offers, recipe) is :cheapest(blend) and blend.loads == [1, 1]
  expect decided(offers, recipe, 0) is :undecided
}

test "contracted loads are bought even if they're dear, or more than we need" {
  offers = [sample(5, 1000), sample(5, 9000, contracted: 2)]
  expect decided(offers, Recipe { min_dry: 60 }) is :cheapest(blend) and blend.loads == [1, 2]
  expect decided(offers, Recipe { min_dry: 1 }) is :cheapest(over) and over.loads == [0, 2]
  expect decided(offers, Recipe { min_dry: 1, max_dry: 39 }) is :impossible
}

test "a minimum order is met, or else the line is left alone" {
  recipe = Recipe { min_dry: 40 }
  (min_order, loads) = each((2, [2, 0]), (3, [3, 0]), (4, [0, 2]), (6, [0, 2]))
  offers = [sample(5, 1000, min_order: min_order), sample(5, 1900)]
  expect decided(offers, recipe) is :cheapest(blend) and blend.loads == loads
}

test "a cap that the sellers can't meet between them leaves no blend" {
  offers = List.filled_by(300, at => Offer { ..sample(9, Money(900 + at)), seller: "S{at}" })
  share = each(Percent(0), 0.33)
  expect decided(offers, Recipe { min_dry: 40, max_seller_share: share }, 1) is :impossible
}

test "we buy more than we need, if that's what brings a contract under the cap" {
  offers = [sample(3, 1000, contracted: 3), Offer { ..sample(9, 2000), seller: "Birch" }]
  expect decided(offers, Recipe { min_dry: 20, max_seller_share: 50 }) is :cheapest(blend)
    and blend.loads == [3, 3]
}

test "an old blend that breaks a minimum order or the cap isn't fallen back on" {
  expect decided([sample(5, 1000)], Recipe { min_dry: 40, max_seller_share: 99.99 }, 0)
    is :undecided
  expect decided([sample(5, 1000, min_order: 3)], Recipe { min_dry: 40 }, 0) is :undecided
}

test "with no search at all, a valid old blend is kept" {
  offers = [sample(2, 1000), sample(1, 400, tonnes: 5)]
  recipe = Recipe { min_dry: 25 }
  expect decided(offers, recipe, 0) is :best_so_far(blend, _) and blend.loads == [2, 0]
  expect decided(offers, recipe) is :cheapest(better) and better.loads == [1, 1]
}

test "after one branch, the floor is the cost of the cheapest fractional blend" {
  offers = [sample(2, 1000), sample(1, 400, tonnes: 5)]
  expect decided(offers, Recipe { min_dry: 25 }, 1) is :best_so_far(_, 125_000)
}

test "more branches never raise the bill or lower the floor, and settle it in the end" (seed: u32) {
  (offers, recipe) = small_market(seed)
  lots = market.convert(offers)
  var last_bill = i128.max_value(), last_floor: i128 = 0
  for max_nodes in 0..1_000 {
    match decide(lots, recipe, [], max_nodes) {
      :cheapest(blend) => {
        expect last_floor <= blend.cents <= last_bill
        return
      }
      :best_so_far(blend, floor) => {
        expect last_floor <= floor and blend.cents <= last_bill
        (last_bill, last_floor) = (blend.cents, floor)
      }
      :undecided => expect last_bill == i128.max_value()
      :impossible => return
    }
  }

  panic("a small market wasn't settled")
}

// The next three markets are from REVIEWS.md.
fn five_sellers() -> List<Offer> {
  [1, 2, 3, 4, 5].flat_map(number => {
    extra = Tonnes.units(100 * number)
    lines: List<Offer> = [
      sample(20, 2000, moisture: 10, strong: 75, contamination: 2),
      sample(20, 1200, tonnes: 18 + extra, moisture: 12, strong: 40, contamination: 3),
      sample(20, 1200, tonnes: 19 + extra, moisture: 13, strong: 40, contamination: 3),
    ]
    lines.map(line => Offer { ..line, seller: "S{number}" })
  })
}

fn thirty_sellers() -> List<Offer> {
  List.filled_by(120, at => {
    line = sample(10, Money(1000 + at * 37 % 200 * 10), moisture: 10, contamination: 2)
    Offer { ..line, seller: "S{at % 30}" }
  })
}

fn forty_sellers() -> List<Offer> {
  List.filled_by(40, at => {
    (tonnes, strong) = (15 + (at + 1) * 3 % 10, 30 + (at + 1) * 11 % 60)
    price = Money(tonnes * (30 + strong))
    line = sample(5, price, Tonnes(tonnes), moisture: 10, strong: Percent(strong), contamination: 2)
    Offer { ..line, seller: "S{at + 1}" }
  })
}

// More branches never raise the bill, so the default number of them does at least as well.
fn expect_bill_of_at_most(most: Money, offers: [Offer], recipe: Recipe) {
  expect decided(offers, recipe, 20_000) is :cheapest(blend) | :best_so_far(blend, _)
    and blend.cents <= most.units
}

test "five sellers can each supply exactly a fifth" {
  set_time_limit(120s)
  expect_bill_of_at_most(120_000, five_sellers(), Recipe { min_dry: 1_000, max_seller_share: 20 })
}

test "a cap that falls between whole loads doesn't make us buy much more" {
  set_time_limit(120s)
  max_dry = each(none, some(Tonnes(1_520)))
  recipe = Recipe { min_dry: 1_500, max_dry, max_seller_share: 5 }
  expect_bill_of_at_most(102_000, thirty_sellers(), recipe)
}

test "a small order under a tight cap gets a blend that's as cheap as a larger one's" {
  set_time_limit(120s)
  recipe = Recipe {
    min_dry: Tonnes(each(200, 250, 350)),
    min_strong_fiber: 70,
    max_seller_share: 5,
  }

  expect_bill_of_at_most(95_000, forty_sellers(), recipe)
}

// A market, with a blend that's known to meet its recipe.
data Planted { offers: List<Offer>, recipe: Recipe, loads: List<Int> }

// The sellers have one kind of load in common, and the cap is an even split.
fn planted_even_split(edit rng: random.Rng) -> Planted {
  sellers = [4, 5, 8, 10][rng.below(4)]
  (share, tonnes) = (3 + rng.below(15), 18 + rng.below(5))
  var offers = List<Offer>(), loads = List<Int>()
  for seller in 0..sellers {
    offers.push(Offer { ..sample(20, 2000, Tonnes(tonnes), moisture: 10), seller: "S{seller}" })
    loads.push(share)
    for _ in 0..2 {
      weight = Tonnes.units(17_000 + rng.below(3_000))
      line = sample(20, Money(1100 + rng.below(200)), weight, moisture: Percent(11 + rng.below(4)))
      offers.push(Offer { ..line, seller: "S{seller}" })
      loads.push(0)
    }
  }

  min_dry = Tonnes.units(900 * tonnes * share * sellers - rng.below(30_000))
  recipe = Recipe { min_dry, max_seller_share: Percent.units(10_000 / sellers) }
  Planted { offers, recipe, loads }
}

// Every load weighs the same, and the cap falls between whole loads. The blend takes as many from
// each of the cheapest sellers.
fn planted_equal_loads(edit rng: random.Rng) -> Planted {
  (fewest, share) = ([20, 25][rng.below(2)], 3 + rng.below(4))
  needed = fewest + 1 + rng.below(2)
  sellers = needed + 5 + rng.below(10)
  offers = List.filled_by(3 * sellers, at => {
    Offer { ..sample(10, Money(1000 + 10 * rng.below(200))), seller: "S{at % sellers}" }
  })

  by_price = List.filled_by(offers.size, at => at).sorted_by(at => offers[at].price_per_load)
  var loads = offers.map(_ => 0), chosen = Set<Text>()
  for at in by_price {
    if chosen.size < needed and chosen.add(offers[at].seller) { loads[at] = share }
  }

  min_dry = Tonnes(20 * share * needed - rng.below(40))
  max_dry = if rng.below(2) == 0 { some(Tonnes(20 * share * needed + 10)) } else { none }
  recipe = Recipe { min_dry, max_dry, max_seller_share: Percent.units(10_000 / fewest) }
  Planted { offers, recipe, loads }
}

// The order is far lighter than any blend. The strongest sellers each fill much the same weight,
// and the recipe is set to that blend's own figures.
fn planted_small_order(edit rng: random.Rng) -> Planted {
  offers = List.filled_by(30 + rng.below(20), at => {
    (tonnes, strong) = (15 + rng.below(10), 30 + rng.below(60))
    line = sample(5, Money(tonnes * (30 + strong)), Tonnes(tonnes), strong: Percent(strong))
    Offer { ..line, seller: "S{at}" }
  })

  loads =
    offers.map(one => if one.strong_fiber < 50 { 0 } else { 48_000 / one.tonnes_per_load.units })
  weights = List.filled_by(offers.size, at => loads[at] * offers[at].tonnes_per_load.units)
  strong = List.filled_by(offers.size, at => weights[at] * offers[at].strong_fiber.units).sum()
  recipe = Recipe {
    min_dry: Tonnes(100 + rng.below(200)),
    min_strong_fiber: Percent.units(strong / weights.sum()),
    max_seller_share: Percent.units((10_000 * (weights.max() else 0)).ceil_div(weights.sum())),
  }

  Planted { offers, recipe, loads }
}

test "under a tight cap, we pay at most 1% more than for a blend that's known to exist" {
  set_time_limit(120s)
  kind = each(0..3)
  for seed in 0..8 {
    var rng = random.new(u64(seed))
    Planted { offers, recipe, loads } = match kind {
      0 => planted_even_split(edit rng)
      1 => planted_equal_loads(edit rng)
      else => planted_small_order(edit rng)
    }

    known = model_bill(offers, recipe, loads) else panic("the planted blend meets the recipe")
    expect decided(offers, recipe, 5_000) is :cheapest(blend) | :best_so_far(blend, _)
      and 100 * blend.cents <= 101 * known
  }
}
