// Lists some of the ways to buy whole loads from each seller, for ceiling.stet to choose among.
import ./cap { Cap }
import ./floats { sum_of_products }
import ./per_row { PerRow }
import ./problem { Problem, Range, Row }

// One way to buy from a seller, which is on offer and keeps our terms.
pub data Bundle {
  loads: List<Int>,  // from each of its menu's offers
  cost: F64,
  in_rows: PerRow<F64>,
}

fn Bundle.of(prices: [Int], rows: PerRow<Row>, offers: [Int], loads: [Int]) -> Bundle {
  Bundle {
    loads,
    cost: sum_of_products(loads, line => F64(prices[offers[line]])),
    in_rows: rows.map(row => sum_of_products(loads, line => F64(row.per_load[offers[line]]))),
  }
}

pub fn Bundle.weight(self) -> F64 { @in_rows.weight }

// What a bundle adds to the rows is worth this much, given the worth of one unit in each.
pub fn Bundle.worth(self, per_unit: PerRow<F64>) -> F64 {
  for_weight = @in_rows.weight * per_unit.weight
  sum_of_products(@in_rows.others, row => per_unit.others[row], start: for_weight)
}

// A seller's bundles, with the lightest first. That one takes only what we must.
pub data Menu { offers: List<Int>, bundles: List<Bundle> }

pub fn Menu.under(self, ceiling: F64) -> [Bundle] {
  @bundles[..@bundles.partition_point(bundle => bundle.weight() <= ceiling)]
}

// A seller may have far too many bundles to list, so its menu has up to about twice `count` of
// them. Those are the likeliest, given the cheapest fractional blend.
pub fn menus(problem: Problem, cap: Cap, fractional: [F64], count: Int) -> List<Menu> {
  rows = per_row.rows_of(problem, cap)
  var lines = List.filled(cap.sellers.count, List<Int>()), on_cap = 0.0
  for offer, seller in cap.sellers.of_offer {
    on_cap += cap.share_of(fractional[offer] * F64(cap.per_load[offer]))
    can_sell = problem.offered[offer] >= max(problem.terms[offer].min_order, 1)
    if can_sell { lines[seller].push(offer) }
  }

  lines.map(offers => {
    least = offers.map(offer => allowed(problem, offer, 0))
    near = offers.map(offer => allowed(problem, offer, whole(fractional[offer])))
    var found = around(problem, offers, [least, near], count)

    // Where sellers have a kind of load in common, it may be the only way to split an order evenly,
    // however dear it is. So each line is also tried alone, at about the cap.
    reach = count / max(2 * offers.size, 1)
    for line, offer in offers {
      middle = min(whole(on_cap / F64(cap.per_load[offer])), problem.offered[offer])
      for loads in middle - reach + 1..=middle + reach {
        _ = found.add(with_loads(least, line, allowed(problem, offer, loads)))
      }
    }

    bundles = found.map(loads => Bundle.of(problem.prices, rows, offers, loads))
    Menu { offers, bundles: bundles.sorted_by(bundle => bundle.weight()) }
  })
}

// Returns the `count` purchases that are the fewest steps from these. A step takes the next number
// of loads that one line allows, up or down.
fn around(problem: Problem, offers: [Int], starts: [List<Int>], count: Int) -> Set<List<Int>> {
  var found = Set.of(starts), waiting = Deque<List<Int>>()
  for start in starts { waiting.push_back(start) }
  while waiting.pop_front() is some(loads) {
    for line, offer in offers {
      fewer = problem.terms[offer].narrow(Range { low: 0, high: loads[line] - 1 }).high
      for wanted in [loads[line] + 1, fewer] {
        if found.size >= count { return found }
        taken = allowed(problem, offer, wanted)
        if taken == loads[line] { continue }
        next = with_loads(loads, line, taken)
        if found.add(next) { waiting.push_back(next) }
      }
    }
  }

  found
}

fn with_loads(loads: [Int], line: Int, taken: Int) -> List<Int> {
  List.filled_by(loads.size, at => if at == line { taken } else { loads[at] })
}

// Returns the fewest loads from this many up that the terms allow, or else all that are on offer.
fn allowed(problem: Problem, offer: Int, loads: Int) -> Int {
  offered = problem.offered[offer]
  min(problem.terms[offer].narrow(Range { low: loads, high: offered }).low, offered)
}

fn whole(loads: F64) -> Int { loads.round().to_int_clamped(0, Int.max_value()) }
