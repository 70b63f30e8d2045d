import ./problem { Range, Row }
import ./small_problems { least_bill, plain_problem, small_problem, with_cap }

fn solved(given: Problem, region: Region) -> (List<F64>?, bound.Bound) {
  simplex = Simplex(given)
  solution = simplex.solve(region, simplex.first_basis())
  (solution.loads, bound.of_region(given, region, solution.weights))
}

fn add_up(per_load: [Int], loads: [F64]) -> F64 {
  List.filled_by(loads.size, at => F64(per_load[at]) * loads[at]).sum()
}

const two_offers =
  plain_problem(prices: [100, 301], offered: [2, 2], rows: [Row { per_load: [10, 20], least: 30 }])

test "the cheap offer is used up, and half a load makes up the weight" {
  (loads, found) = solved(two_offers, two_offers.region(two_offers.trunk()))
  expect loads == [2.0, 0.5] and found == :at_least(351)
}

test "a limit on the number of loads raises the bound, or leaves no blend" {
  region = two_offers.region(two_offers.trunk())
  expect solved(two_offers, Region { ..region, count: Range { low: 3, high: 4 } }).1
    == :at_least(501)
  expect solved(two_offers, Region { ..region, count: Range { low: 0, high: 1 } }).1 == :no_blend
}

// A blend whose cost equals a true bound is the cheapest.
test "the fractional blend meets every row, and costs what the bound says" (seed: u32) {
  given = each(small_problem(seed), with_cap(small_problem(seed), seed))
  (proposed, found) = solved(given, given.region(given.trunk()))
  loads = proposed else {
    expect found == :no_blend and least_bill(given) is none
    return
  }

  for at, taken in loads { expect -1e-6 <= taken <= F64(given.offered[at]) + 1e-6 }
  for row in given.rows { expect add_up(row.per_load, loads) >= F64(row.least) - 1e-6 }
  if given.cap is some(cap) {
    for seller in 0..cap.sellers.count {
      own = List.filled_by(loads.size, at => if cap.sellers.of_offer[at] == seller {
        loads[at]
      } else {
        0.0
      })

      expect add_up(cap.per_load, own)
        <= F64(cap.share) / 10_000.0 * add_up(cap.per_load, loads) + 1e-6
    }
  }

  cost = (add_up(given.prices, loads) - 1e-6).ceil().to_int() else panic("it's small")
  expect found == :at_least(cost)
}
