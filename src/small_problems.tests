// Problems that are small enough to solve by trying every purchase.
import random
import ./problem { Problem, Row }

// The numbers are small, so that ties and rows that hold with no room are common.
pub fn small_problem(seed: u32) -> Problem {
  var rng = random.new(seed)
  size = rng.below(5)
  var rows: List<Row> = [
    Row { per_load: List.filled_by(size, _ => 1 + rng.below(6)), least: rng.below(16) },
  ]
  for _ in 0..rng.below(4) {
    rows.push(Row { per_load: List.filled_by(size, _ => rng.below(9) - 4), least: -rng.below(4) })
  }

  Problem {
    prices: List.filled_by(size, _ => rng.below(12)),
    offered: List.filled_by(size, _ => rng.below(5)),
    rows,
  }
}

// Its offers each have one of a small problem's kinds of load, at a price of their own.
pub fn repetitive_problem(seed: u32) -> Problem {
  kinds = small_problem(seed)
  if kinds.prices.is_empty() { return kinds }
  var rng = random.new(u64(seed) + 1)
  chosen = List.filled_by(6, _ => rng.below(kinds.prices.size))
  Problem {
    prices: chosen.map(kind => kinds.prices[kind] + rng.below(3)),
    offered: chosen.map(_ => rng.below(3)),
    rows: kinds.rows.map(row => Row { ..row, per_load: chosen.map(kind => row.per_load[kind]) }),
  }
}

pub fn every_purchase(offered: [Int]) -> List<List<Int>> {
  var purchases: List<List<Int>> = [[]]
  for most in offered {
    purchases = purchases.flat_map(start => List.filled_by(most + 1, loads => start + [loads]))
  }

  purchases
}

// Returns the least bill of any purchase that meets every row.
pub fn least_bill(problem: Problem) -> Int? {
  every_purchase(problem.offered)
    .filter(loads => problem.rows.all(row => add_up(row.per_load, loads) >= row.least))
    .map(loads => add_up(problem.prices, loads))
    .min()
}

fn add_up(per_load: [Int], loads: [Int]) -> Int {
  List.filled_by(loads.size, at => per_load[at] * loads[at]).sum()
}
