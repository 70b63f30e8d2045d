// Decides what to buy: turns a recipe into the search's rows, and its outcome into a verdict.
import ./blend { Blend }
import ./market { Lot }
import ./problem { Problem, Row }
import ./recipe { Limit, Recipe }
import ./search

pub type Verdict =
  | cheapest(Blend)
  | best_so_far(Blend, floor: i128)  // The search was cut short. No blend costs less than `floor`.
  | undecided                        // The search was cut short before it found a blend.
  | impossible

// `old_loads` is the old buyer's purchase, which is the one to beat if it meets the recipe.
pub fn decide(lots: [Lot], recipe: Recipe, old_loads: [Int], max_nodes: Int) -> Verdict {
  outcome = search.cheapest(as_problem(lots, recipe), old_loads, max_nodes)
  found = outcome.best else return if outcome.unsearched is none { :impossible } else { :undecided }
  blend = Blend.of(lots, found.loads)
  if outcome.unsearched is some(floor) { :best_so_far(blend, floor) } else { :cheapest(blend) }
}

fn as_problem(lots: [Lot], recipe: Recipe) -> Problem {
  var rows = List<Row>()
  for limit in Limit.all {
    if recipe.allowed(limit) is some(allowed) { rows.push(as_row(lots, limit, allowed)) }
  }

  Problem {
    prices: lots.map(lot => lot.offer.price_per_load.units),
    offered: lots.map(lot => lot.offer.loads),
    rows,
  }
}

fn as_row(lots: [Lot], limit: Limit, allowed: Int) -> Row {
  least = match limit {
    :min_dry => allowed * 10_000
    :max_dry => -allowed * 10_000
    :min_strong_fiber | :max_contamination | :max_moisture => 0
  }

  Row { per_load: lots.map(lot => margin(lot, limit, allowed)), least }
}

// What one load does for a limit. A limit on a share holds when the loads' margins add up to 0 or
// more, which needs no division.
fn margin(lot: Lot, limit: Limit, allowed: Int) -> Int {
  offer = lot.offer
  match limit {
    :min_dry => lot.dry.units
    :max_dry => -lot.dry.units
    :min_strong_fiber => lot.dry.units * (offer.strong_fiber.units - allowed)
    :max_contamination => lot.dry.units * (allowed - offer.contamination.units)
    :max_moisture => offer.tonnes_per_load.units * (allowed - offer.moisture.units)
  }
}
