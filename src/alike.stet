// Offers whose loads are alike, in that they count the same in every row and for any cap.
//
// Such loads can stand in for each other, so one blend can be bought in a great many ways, and a
// search would go through them all. It only needs the way that takes the cheapest loads first.
// That leaves out an offer with a gap below its minimum order, whose loads can't move singly.
part proofs/alike

import ./problem {
  Problem, Range, Region, exact_total, in_region, is_blend, is_within, total_of_first,
}

// What one of an offer's loads counts for.
data Kind { in_rows: List<Int>, for_cap: (Int, Int)? }

// An offer's seller and the weight of its loads, if there's a cap.
fn for_cap(problem: Problem, offer: Int) -> (Int, Int)? {
  cap = try problem.cap
  (cap.sellers.of_offer[offer], cap.per_load[offer])
}

// Whether two offers' loads are alike, and the first is cheaper, or as cheap and listed earlier.
spec fn is_preferred(problem: Problem, first: Int, second: Int) -> Bool {
  0 <= first < problem.prices.size
    and 0 <= second < problem.prices.size
    and not problem.terms[first].have_gap()
    and not problem.terms[second].have_gap()
    and (every row in problem.rows { row.per_load[first] == row.per_load[second] })
    and for_cap(problem, first) == for_cap(problem, second)
    and (problem.prices[first] < problem.prices[second]
      or (problem.prices[first] == problem.prices[second] and first < second))
}

// A blend that takes only the least from an offer until those preferred to it are sold out.
pub spec fn is_orderly(problem: Problem, loads: [Int]) -> Bool {
  is_blend(problem, loads) and every first in 0..loads.size {
    every second in 0..loads.size {
      if is_preferred(problem, first, second) and loads[second] > problem.terms[second].least {
        loads[first] == problem.offered[first]
      }
    }
  }
}

// An offer, and the next to buy from among those that are like it.
pub data Succession { first: Int, second: Int }

pub spec fn are_preferences(problem: Problem, successions: [Succession]) -> Bool {
  every pair in successions { is_preferred(problem, pair.first, pair.second) }
}

// Lines up each kind of load's offers, from the first to buy to the last.
pub fn successions(problem: Problem) -> List<Succession> {
  claim are_preferences(problem, result)

  offers = List.filled_by(problem.prices.size, offer => offer)
  by_price = offers.sorted_by(offer => (problem.prices[offer], offer))
  var pairs = List<Succession>(), latest = Map<Kind, Int>()
  for done, second in by_price {
    invariant every kind, first in latest {
      by_price[..done].has(first)
        and not problem.terms[first].have_gap()
        and kind.in_rows == problem.rows.map(row => row.per_load[first])
        and kind.for_cap == for_cap(problem, first)
    }

    terms = problem.terms[second]
    if problem.offered[second] == terms.least or terms.have_gap() { continue }
    in_rows = problem.rows.map(row => row.per_load[second])
    kind = Kind { in_rows, for_cap: for_cap(problem, second) }
    if latest.get(kind) is some(first) { pairs.push(Succession { first, second }) }

    latest[kind] = second
  }

  pairs
}

// Narrows a region's ranges to those that its orderly blends can have.
pub fn narrow(problem: Problem, successions: [Succession], region: Region) -> Region {
  proved require are_preferences(problem, successions)
  claim is_within(result.loads, region.loads) and result.count == region.count
  claim every loads: List<Int> {
    if is_orderly(problem, loads) and in_region(region, loads) { in_region(result, loads) }
  }

  var ranges = copy region.loads
  for pair in successions {
    // An offer that can't sell out leaves only the least to be bought from the next.
    if ranges[pair.first].high < problem.offered[pair.first] {
      ranges[pair.second].high = min(ranges[pair.second].high, problem.terms[pair.second].least)
    }
  }

  for pair in reverse successions {
    // Buying more than the least from an offer means that the one before it has sold out.
    if ranges[pair.second].low > problem.terms[pair.second].least {
      ranges[pair.first].low = max(ranges[pair.first].low, problem.offered[pair.first])
    }
  }

  Region { loads: ranges, count: region.count }
}

// Moves a fractional blend's loads up to the preferred offers. Where prices tie, the simplex method
// may leave a part load on any of them, and a split there would only move it to another.
pub fn put_in_order(edit loads: [F64], successions: [Succession], region: Region) {
  for pair in reverse successions {
    least = F64(region.loads[pair.second].low)
    loads[pair.first] += loads[pair.second] - least
    loads[pair.second] = least
  }

  for pair in successions {
    kept = min(loads[pair.first], F64(region.loads[pair.first].high))
    loads[pair.second] += loads[pair.first] - kept
    loads[pair.first] = kept
  }
}
