// Exact lower bounds on the bill, from weights that needn't be trusted.
//
// Take the bill, and subtract each row's surplus times a weight. For a purchase that meets every
// row, that's no more than the bill. It's also a plain sum over the offers, so its least value in a
// region is easy to find. Any weights give a true bound, and those of the cheapest fractional blend
// give that blend's cost. A cap counts as a row for each seller.
import ./problem {
  Problem, Range, Region, exact_total, in_range, in_region, is_blend, total_of_first, total_of_mix,
}

// The weights are whole numbers, and stand for fractions over `bill`. With a `bill` of 0, they can
// only show that a region has no blend.
pub data Weights { bill: Weight, rows: List<Weight>, count: i128, sellers: List<Weight> = [] }
pub type Weight = i128 where it >= 0

pub type Bound = no_blend | at_least(i128) | unknown

pub fn of_region(problem: Problem, region: Region, weights: Weights) -> Bound {
  claim every loads: List<Int> {
    if is_blend(problem, loads) and in_region(region, loads) {
      result is not :no_blend
        and (result is not :at_least(bill) or bill <= exact_total(problem.prices, loads))
    }
  }

  bound = weighted_bound(problem, region, weights)
  if weights.bill == 0 {
    return if bound > 0 { :no_blend } else { :unknown }
  }

  // A bill is a whole number of cents, so the bound rounds up.
  :at_least((bound + weights.bill - 1).floor_div(weights.bill))
}

fn weighted_bound(problem: Problem, region: Region, weights: Weights) -> i128 {
  claim every loads: List<Int> {
    if is_blend(problem, loads) and in_region(region, loads) {
      result <= weights.bill * exact_total(problem.prices, loads)
    }
  }

  var bound = least_product(weights.count, region.count)
  var net_prices = first_net_prices(problem.prices, weights)
  for index, row in problem.rows {
    // Each row takes a weighted surplus off the bill, and a blend's surplus is never negative.
    invariant every loads: List<Int> {
      if is_blend(problem, loads) and in_region(region, loads) {
        bound + exact_total(net_prices, loads) <= weights.bill * exact_total(problem.prices, loads)
      }
    }

    weight = weights.rows[index]
    if weight == 0 { continue }
    bound += i128(row.least) * weight
    subtract(edit net_prices, row.per_load, weight)
  }

  if problem.cap is some(cap) { cap.subtract_rows(edit net_prices, weights.sellers) }

  bound + least_total(net_prices, region)
}

fn first_net_prices(prices: [Int], weights: Weights) -> List<i128> {
  claim result.size == prices.size
  claim every loads: List<Int> {
    if loads.size == prices.size {
      exact_total(result, loads)
        == weights.bill * exact_total(prices, loads) - weights.count * loads.sum()
    }
  }

  net_prices = prices.map(price => i128(price) * weights.bill - weights.count)
  prove every loads: List<Int> {
    if loads.size == prices.size {
      exact_total(net_prices, loads)
        == weights.bill * exact_total(prices, loads) - weights.count * loads.sum()
    }
  } by {
    total_of_scaled(loads.size, net_prices, prices, weights.bill, weights.count, loads)
  }

  net_prices
}

fn subtract(edit net_prices: [i128], per_load: [Int], weight: i128) {
  require per_load.size == net_prices.size
  claim every loads: List<Int> {
    if loads.size == per_load.size {
      exact_total(net_prices, loads)
        == exact_total(old net_prices, loads) - weight * exact_total(per_load, loads)
    }
  } by {
    total_of_mix(net_prices, 1, old net_prices, -weight, per_load, loads, loads.size)
  }

  for at, amount in per_load { net_prices[at] -= i128(amount) * weight }
}

fn least_total(net_prices: [i128], region: Region) -> i128 {
  require net_prices.size == region.loads.size
  claim every loads: List<Int> {
    if in_region(region, loads) { result <= exact_total(net_prices, loads) }
  }

  var least: i128 = 0
  for at, range in region.loads {
    invariant every loads: List<Int> {
      if in_region(region, loads) { least <= total_of_first(at, net_prices, loads) }
    }

    least += least_product(net_prices[at], range)
  }

  least
}

fn least_product(factor: i128, range: Range) -> i128 {
  factor * if factor >= 0 { range.low } else { range.high }
}

proof fn total_of_scaled(
  offers: Int,
  scaled: [Int],
  prices: [Int],
  factor: Int,
  less: Int,
  loads: [Int],
) {
  require 0 <= offers <= loads.size, scaled.size == loads.size, prices.size == loads.size
  require every at in 0..loads.size { scaled[at] == prices[at] * factor - less }
  claim total_of_first(offers, scaled, loads)
    == factor * total_of_first(offers, prices, loads) - less * loads[..offers].sum()

  if offers > 0 {
    total_of_scaled(offers - 1, scaled, prices, factor, less, loads)
  }
}
