import ./problem { total }
import ./small_problems { capped_problem, least_bill }

test "on a small problem, it proposes a cheapest blend nearly every time, and never a dud" {
  var blends = 0, cheapest = 0
  for seed in 0..1500 {
    given = capped_problem(u32(seed))

    // These have no fractional blend, so the search never asks.
    can_keep_terms = every at in 0..given.offered.size {
      given.terms[at].least == 0 or given.terms[at].min_order <= given.offered[at]
    }

    if given.prices.is_empty() or given.cap?.share == 0 or not can_keep_terms { continue }

    near = given.prices.map(_ => 0.0)
    least = least_bill(given)
    if least is some(bill) {
      blends += 1
      expect propose(given, near, 1_024, to_beat: i128(bill)) is none
    }

    loads = propose(given, near, 1_024, to_beat: none) else continue
    expect given.accepts(loads)
    if least is some(bill) and total(given.prices, loads) == bill { cheapest += 1 }
  }

  expect blends >= 200 and 100 * cheapest >= 98 * blends
}
