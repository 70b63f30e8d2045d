// Problems that are small enough to solve by trying every purchase.
import random
import ./cap { Cap }
import ./problem { Problem, Row }
import ./sellers { Sellers }
import ./terms { Terms }

pub fn plain_problem(prices: List<Int>, offered: List<Int>, rows: List<Row>) -> Problem {
  Problem { prices, offered, terms: prices.map(_ => Terms {}), rows }
}

// The numbers are small, so that ties and rows that hold with no room are common.
pub fn small_problem(seed: u32) -> Problem {
  var rng = random.new(seed)
  size = rng.below(5)
  var rows: List<Row> = [
    Row { per_load: List.filled_by(size, _ => 1 + rng.below(6)), least: rng.below(16) },
  ]
  for _ in 0..rng.below(4) {
    rows.push(Row { per_load: List.filled_by(size, _ => rng.below(9) - 4), least: -rng.below(4) })
  }

  plain_problem(
    prices: List.filled_by(size, _ => rng.below(12)),
    offered: List.filled_by(size, _ => rng.below(5)),
    rows: rows,
  )
}

// Its offers each have one of a small problem's kinds of load, at a price of their own.
pub fn repetitive_problem(seed: u32) -> Problem {
  kinds = small_problem(seed)
  if kinds.prices.is_empty() { return kinds }
  var rng = random.new(u64(seed) + 1)
  chosen = List.filled_by(6, _ => rng.below(kinds.prices.size))
  plain_problem(
    prices: chosen.map(kind => kinds.prices[kind] + rng.below(3)),
    offered: chosen.map(_ => rng.below(3)),
    rows: kinds.rows.map(row => Row { ..row, per_load: chosen.map(kind => row.per_load[kind]) }),
  )
}

// A third of these are repetitive.
pub fn mixed_problem(seed: u32) -> Problem {
  if seed % 3 == 0 { repetitive_problem(seed) } else { small_problem(seed) }
}

// Half of these have terms too.
pub fn capped_problem(seed: u32) -> Problem {
  plain = mixed_problem(seed)
  with_cap(if seed % 2 == 0 { plain } else { with_terms(plain, seed) }, seed)
}

// Gives some of the offers a least number of loads, a minimum order or both.
pub fn with_terms(problem: Problem, seed: u32) -> Problem {
  var rng = random.new(u64(seed) + 2)
  terms = problem.offered.map(offered => Terms {
    least: if rng.below(4) == 0 { rng.below(offered + 1) } else { 0 },
    min_order: if rng.below(2) == 0 { rng.below(offered + 2) } else { 0 },
  })

  Problem { ..problem, terms }
}

// Shares the offers among three sellers, and caps their shares of the first row.
pub fn with_cap(problem: Problem, seed: u32) -> Problem {
  var rng = random.new(u64(seed) + 3)
  sellers = Sellers { of_offer: problem.prices.map(_ => rng.below(3)), count: 3 }
  share = [0, 4_000, 5_000, 6_000, 7_500, 10_000][rng.below(6)]
  Problem { ..problem, cap: Cap { share, per_load: problem.rows[0].per_load, sellers } }
}

pub fn every_purchase(offered: [Int]) -> List<List<Int>> {
  var purchases: List<List<Int>> = [[]]
  for most in offered {
    purchases = purchases.flat_map(start => List.filled_by(most + 1, loads => start + [loads]))
  }

  purchases
}

// Returns the least bill of any purchase that meets every row and keeps the terms and the cap.
pub fn least_bill(problem: Problem) -> Int? {
  every_purchase(problem.offered)
    .filter(loads => problem.rows.all(row => add_up(row.per_load, loads) >= row.least))
    .filter(loads => keeps_terms(problem.terms, loads))
    .filter(loads => problem.cap is not some(cap) or keeps_cap(cap, loads))
    .map(loads => add_up(problem.prices, loads))
    .min()
}

fn keeps_terms(terms: [Terms], loads: [Int]) -> Bool {
  not any at in 0..loads.size {
    loads[at] < terms[at].least or 0 < loads[at] < terms[at].min_order
  }
}

fn keeps_cap(cap: Cap, loads: [Int]) -> Bool {
  cap.sellers.of_offer.all(seller => {
    its_loads = List.filled_by(loads.size, at => if cap.sellers.of_offer[at] == seller {
      loads[at]
    } else {
      0
    })

    10_000 * add_up(cap.per_load, its_loads) <= cap.share * add_up(cap.per_load, loads)
  })
}

fn add_up(per_load: [Int], loads: [Int]) -> Int {
  List.filled_by(loads.size, at => per_load[at] * loads[at]).sum()
}
