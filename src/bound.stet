// Exact lower bounds on the bill, from weights that needn't be trusted.
//
// Take the bill, and subtract each row's surplus times a weight. For a purchase that meets every
// row, that's no more than the bill. It's also a plain sum over the offers, so its least value in a
// region is easy to find. Any weights give a true bound, and those of the cheapest fractional blend
// give that blend's cost.
import ./problem { Problem, Range, Region }

// The weights are whole numbers, and stand for fractions over `bill`. With a `bill` of 0, they can
// only show that a region has no blend.
pub data Weights { bill: Weight, rows: List<Weight>, count: i128 }
pub type Weight = i128 where it >= 0

pub type Bound = no_blend | at_least(i128) | unknown

fn least_product(factor: i128, range: Range) -> i128 {
  factor * if factor >= 0 { range.low } else { range.high }
}

// Returns a number that's at most `weights.bill` times the bill of any blend in the region.
fn weighted_bound(problem: Problem, region: Region, weights: Weights) -> i128 {
  var bound = least_product(weights.count, region.count)
  var net_prices = problem.prices.map(price => i128(price) * weights.bill - weights.count)
  for index, row in problem.rows {
    weight = weights.rows[index]
    if weight == 0 { continue }
    bound += i128(row.least) * weight
    for at, per_load in row.per_load { net_prices[at] -= i128(per_load) * weight }
  }

  for at, range in region.loads { bound += least_product(net_prices[at], range) }
  bound
}

pub fn of_region(problem: Problem, region: Region, weights: Weights) -> Bound {
  bound = weighted_bound(problem, region, weights)
  if weights.bill == 0 {
    return if bound > 0 { :no_blend } else { :unknown }
  }

  // A bill is a whole number of cents, so the bound rounds up.
  :at_least((bound + weights.bill - 1).floor_div(weights.bill))
}
