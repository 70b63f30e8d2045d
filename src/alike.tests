import ./cap { Cap }
import ./problem { Row }
import ./sellers { Sellers }
import ./small_problems { plain_problem }
import ./terms { Terms }

// Offers 2, 0 and 4 are alike, and are bought in that order. Offer 3 is too, but has no loads.
const market = plain_problem(prices: [7, 7, 5, 6, 7], offered: [2, 2, 2, 0, 2], rows: [
  Row { per_load: [10, 11, 10, 10, 10], least: 30 },
])

test "alike offers are lined up by price, and then as they're listed" {
  expect successions(market)
    == [Succession { first: 2, second: 0 }, Succession { first: 0, second: 4 }]
}

test "an offer is left out if it has a gap below its minimum order, or no loads to choose" {
  var given = copy market
  given.terms[0] = each(Terms { min_order: 2 }, Terms { least: 2 })
  expect successions(given) == [Succession { first: 2, second: 4 }]
}

test "under a cap, only one seller's offers are alike" {
  sellers = Sellers.named(["Birch", "Ames", "Ames", "Ames", "Ames"])
  cap = Cap { share: 5_000, per_load: market.rows[0].per_load, sellers }
  expect successions(Problem { ..market, cap }) == [Succession { first: 2, second: 4 }]
}

// Returns each offer's least and most loads, once one offer's are limited.
fn narrowed(offer: Int, low: Int, high: Int) -> List<(Int, Int)> {
  var region = market.region(market.trunk())
  region.loads[offer] = Range { low, high }
  narrow(market, successions(market), region).loads.map(range => (range.low, range.high))
}

test "a limit on one offer reaches all that are ahead of it, or behind it" {
  expect narrowed(4, 1, 2) == [(2, 2), (0, 2), (2, 2), (0, 0), (1, 2)]
  expect narrowed(2, 0, 1) == [(0, 0), (0, 2), (0, 1), (0, 0), (0, 0)]
}

test "a part load ends up behind the offers that have sold out" {
  var loads = [0.0, 1.5, 0.5, 0.0, 2.0]
  put_in_order(edit loads, successions(market), market.region(market.trunk()))
  expect loads == [0.5, 1.5, 2.0, 0.0, 0.0]
}
