import ./problem { Row }
import ./small_problems {
  capped_problem, every_purchase, least_bill, mixed_problem, plain_problem, repetitive_problem,
  small_problem, with_cap, with_terms,
}

fn expect_least_bills(seeds: Int, draw: fn(u32) -> Problem) {
  for seed in 0..seeds {
    given = draw(u32(seed))
    outcome = cheapest(given, [], 10_000)
    expect outcome.unsearched is none
    expect outcome.best?.bill == least_bill(given).map(bill => i128(bill))
  }
}

test "a full search finds the least bill of any purchase" {
  expect_least_bills(1500, small_problem)
}

test "a full search finds the least bill among alike loads, at any prices" {
  expect_least_bills(600, repetitive_problem)
}

test "a full search finds the least bill that keeps the terms, whether or not loads are alike" {
  expect_least_bills(1500, seed => with_terms(mixed_problem(seed), seed))
}

test "a full search finds the least bill under a cap, with or without terms" {
  expect_least_bills(1500, capped_problem)
}

test "one split gets past a minimum order, however large it is" {
  var given = plain_problem(prices: [5, 9], offered: [1_000_000, 1_000_000], rows: [
    Row { per_load: [1, 1], least: 400_000 },
  ])

  given.terms[0].min_order = 900_000
  expect cheapest(given, [], 3).best?.loads == [0, 400_000]
  expect cheapest(given, [], 3).unsearched is none
}

test "a search that's cut short stays honest" (seed: u32, start: u16) {
  plain = small_problem(seed)
  given = each(plain, with_terms(plain, seed), with_cap(with_terms(plain, seed), seed))
  least = least_bill(given)
  purchases = every_purchase(given.offered)
  loads = purchases[start % purchases.size]
  for max_nodes in 0..8 {
    outcome = cheapest(given, loads, max_nodes)
    expect outcome.nodes <= max_nodes
    if given.accepts(loads) {
      expect outcome.best is some(found) and found.bill <= total(given.prices, loads)
    }

    if outcome.unsearched is some(floor) {
      expect outcome.nodes == max_nodes
      if least is some(bill) { expect floor <= bill }
    } else {
      expect outcome.best?.bill == least.map(bill => i128(bill))
    }
  }
}

test "a fractional blend isn't taken for a whole one" {
  // The loads weigh 2 and 4, and the total has to be exactly 7.
  rows: List<Row> = [Row { per_load: [2, 4], least: 7 }, Row { per_load: [-2, -4], least: -7 }]
  given = plain_problem(prices: [5, 9], offered: [9, 9], rows: rows)
  expect cheapest(given, [], 1) is Outcome { best: none, unsearched: some(_), .. }
  expect cheapest(given, [], 100) is Outcome { best: none, unsearched: none, .. }
}

test "a miss that floating point can't see is still a miss" {
  heavy = 100_000_000_000_000
  given = plain_problem(prices: [5], offered: [9], rows: [
    Row { per_load: [heavy], least: 3 * heavy + 1 },
  ])

  expect cheapest(given, [], 100)
    is Outcome { best: some(Found { bill: 20, .. }), unsearched: none, .. }
}
