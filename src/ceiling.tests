import ./problem { Row, total }
import ./sellers { Sellers }
import ./small_problems { capped_problem, least_bill, plain_problem }

test "on a small problem, it proposes a cheapest blend nearly every time, and never a dud" {
  var blends = 0, cheapest = 0
  for seed in 0..1500 {
    given = capped_problem(u32(seed))
    cap = given.cap else panic("it has a cap")

    // These have no fractional blend, so the search never asks.
    can_keep_terms = every at in 0..given.offered.size {
      given.terms[at].least == 0 or given.terms[at].min_order <= given.offered[at]
    }

    if given.prices.is_empty() or cap.share == 0 or not can_keep_terms { continue }

    near = given.prices.map(_ => 0.0)
    least = least_bill(given)
    if least is some(bill) {
      blends += 1
      expect propose(given, cap, near, 1_024, to_beat: i128(bill)) is none
    }

    loads = propose(given, cap, near, 1_024, to_beat: none) else continue
    expect given.accepts(loads)
    if least is some(bill) and total(given.prices, loads) == bill { cheapest += 1 }
  }

  expect blends >= 200 and 100 * cheapest >= 98 * blends
}

test "the row for the least weight needn't come first" {
  weight = Row { per_load: [2, 3, 5], least: 20 }
  quality = Row { per_load: [-1, 1, 0], least: 0 }
  sellers = Sellers { of_offer: [0, 1, 2], count: 3 }
  cap = Cap { share: 4_000, per_load: weight.per_load, sellers }
  rows: List<Row> = if each(true, false) { [weight, quality] } else { [quality, weight] }
  given = Problem { ..plain_problem(prices: [1, 4, 9], offered: [9, 9, 9], rows: rows), cap }
  loads = propose(given, cap, [0.0, 0.0, 0.0], 1_024, to_beat: none) else panic("there's a blend")
  expect given.accepts(loads) and least_bill(given) == Int(total(given.prices, loads))
}
