import ./problem { Row }
import ./small_problems {
  every_purchase, least_bill, plain_problem, repetitive_problem, small_problem, with_cap,
  with_terms,
}

test "a full search agrees with trying every purchase" {
  for seed in 0..1500 {
    given = small_problem(u32(seed))
    outcome = cheapest(given, [], 10_000)
    expect outcome.unsearched is none
    expect outcome.best?.bill == least_bill(given).map(bill => i128(bill))
  }
}

test "so does one whose offers have alike loads, at any prices" {
  for seed in 0..600 {
    given = repetitive_problem(u32(seed))
    outcome = cheapest(given, [], 10_000)
    expect outcome.unsearched is none
    expect outcome.best?.bill == least_bill(given).map(bill => i128(bill))
  }
}

test "so does one whose offers have terms, whether or not their loads are alike" {
  for number in 0..1500 {
    seed = u32(number)
    given =
      with_terms(if seed % 3 == 0 { repetitive_problem(seed) } else { small_problem(seed) }, seed)
    outcome = cheapest(given, [], 10_000)
    expect outcome.unsearched is none
    expect outcome.best?.bill == least_bill(given).map(bill => i128(bill))
  }
}

test "so does one with a cap, with or without terms" {
  for number in 0..1500 {
    seed = u32(number)
    plain = if seed % 3 == 0 { repetitive_problem(seed) } else { small_problem(seed) }
    given = with_cap(if seed % 2 == 0 { plain } else { with_terms(plain, seed) }, seed)
    outcome = cheapest(given, [], 10_000)
    expect outcome.unsearched is none
    expect outcome.best?.bill == least_bill(given).map(bill => i128(bill))
  }
}

test "one split gets past a minimum order, however large it is" {
  var given = plain_problem(prices: [5, 9], offered: [1_000_000, 1_000_000], rows: [
    Row { per_load: [1, 1], least: 400_000 },
  ])

  given.terms[0].min_order = 900_000
  expect cheapest(given, [], 3).best?.loads == [0, 400_000]
  expect cheapest(given, [], 3).unsearched is none
}

test "a search that's cut short stays honest" (seed: u32, start: u16) {
  plain = small_problem(seed)
  given = each(plain, with_terms(plain, seed), with_cap(with_terms(plain, seed), seed))
  least = least_bill(given)
  purchases = every_purchase(given.offered)
  loads = purchases[start % purchases.size]
  for max_nodes in 0..8 {
    outcome = cheapest(given, loads, max_nodes)
    expect outcome.nodes <= max_nodes
    if given.accepts(loads) {
      expect outcome.best is some(found) and found.bill <= total(given.prices, loads)
    }

    if outcome.unsearched is some(floor) {
      expect outcome.nodes == max_nodes
      if least is some(bill) { expect floor <= bill }
    } else {
      expect outcome.best?.bill == least.map(bill => i128(bill))
    }
  }
}

test "a fractional blend isn't taken for a whole one" {
  // The loads weigh 2 and 4, and the total has to be exactly 7.
  rows: List<Row> = [Row { per_load: [2, 4], least: 7 }, Row { per_load: [-2, -4], least: -7 }]
  given = plain_problem(prices: [5, 9], offered: [9, 9], rows: rows)
  expect cheapest(given, [], 1) is Outcome { best: none, unsearched: some(_), .. }
  expect cheapest(given, [], 100) is Outcome { best: none, unsearched: none, .. }
}

test "a miss that floating point can't see is still a miss" {
  heavy = 100_000_000_000_000
  given = plain_problem(prices: [5], offered: [9], rows: [
    Row { per_load: [heavy], least: 3 * heavy + 1 },
  ])

  expect cheapest(given, [], 100)
    is Outcome { best: some(Found { bill: 20, .. }), unsearched: none, .. }
}
