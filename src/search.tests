import ./problem { Row }
import ./small_problems { every_purchase, least_bill, repetitive_problem, small_problem }

test "a full search agrees with trying every purchase" {
  for seed in 0..1500 {
    given = small_problem(u32(seed))
    outcome = cheapest(given, [], 10_000)
    expect outcome.unsearched is none
    expect outcome.best?.bill == least_bill(given).map(bill => i128(bill))
  }
}

test "so does one whose offers have alike loads, at any prices" {
  for seed in 0..600 {
    given = repetitive_problem(u32(seed))
    outcome = cheapest(given, [], 10_000)
    expect outcome.unsearched is none
    expect outcome.best?.bill == least_bill(given).map(bill => i128(bill))
  }
}

test "a search that's cut short stays honest" (seed: u32, start: u16) {
  given = small_problem(seed)
  least = least_bill(given)
  purchases = every_purchase(given.offered)
  loads = purchases[start % purchases.size]
  for max_nodes in 0..8 {
    outcome = cheapest(given, loads, max_nodes)
    expect outcome.nodes <= max_nodes
    if given.accepts(loads) {
      expect outcome.best is some(found) and found.bill <= total(given.prices, loads)
    }

    if outcome.unsearched is some(floor) {
      expect outcome.nodes == max_nodes
      if least is some(bill) { expect floor <= bill }
    } else {
      expect outcome.best?.bill == least.map(bill => i128(bill))
    }
  }
}

test "a fractional blend isn't taken for a whole one" {
  // The loads weigh 2 and 4, and the total has to be exactly 7.
  rows: List<Row> = [Row { per_load: [2, 4], least: 7 }, Row { per_load: [-2, -4], least: -7 }]
  given = Problem { prices: [5, 9], offered: [9, 9], rows }
  expect cheapest(given, [], 1) is Outcome { best: none, unsearched: some(_), .. }
  expect cheapest(given, [], 100) is Outcome { best: none, unsearched: none, .. }
}

test "a miss that floating point can't see is still a miss" {
  heavy = 100_000_000_000_000
  given = Problem {
    prices: [5],
    offered: [9],
    rows: [Row { per_load: [heavy], least: 3 * heavy + 1 }],
  }

  expect cheapest(given, [], 100)
    is Outcome { best: some(Found { bill: 20, .. }), unsearched: none, .. }
}
