import ./problem { Row }
import ./small_problems { least_bill, plain_problem, small_problem, with_cap }

// The cheapest fractional blend is 2 loads of the first offer and half a load of the second.
fn two_offers(least: Int) -> Problem {
  plain_problem(prices: [100, 301], offered: [2, 2], rows: [Row { per_load: [10, 20], least }])
}

fn of_whole(given: Problem, weights: Weights) -> Bound {
  of_region(given, given.region(given.trunk()), weights)
}

test "the right weights give the fractional blend's cost, rounded up" {
  given = two_offers(30)
  weights = Weights { bill: 20, rows: [301], count: 0 }
  expect of_whole(given, weights) == :at_least(351)
}

test "weights can show that there's no blend, but not when there's just one" {
  weights = Weights { bill: 0, rows: [1], count: 0 }
  expect of_whole(two_offers(61), weights) == :no_blend
  expect of_whole(two_offers(60), weights) == :unknown
}

test "no weights give a bound above the least bill" (
  seed: u32,
  bill: u8,
  rows: [u8; 4],
  count: i8,
  sellers: [u8; 3],
) {
  given = each(small_problem(seed), with_cap(small_problem(seed), seed))
  least = least_bill(given) else return
  weights = Weights {
    bill,
    rows: rows.map(weight => Weight(weight)),
    count,
    sellers: sellers.map(weight => Weight(weight)),
  }

  found = of_whole(given, weights)
  expect found is :unknown or (found is :at_least(cents) and cents <= least)
}
