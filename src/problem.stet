// The purchase as a problem in whole numbers: choose how many loads to take from each offer, so
// that every row holds, each offer's terms and any cap are kept, and the bill is as low as it can
// be.
part proofs/problem

import ./cap { Cap, is_under }
import ./terms { Terms, keeps }

// A row holds if the loads, each counted at its `per_load`, add up to at least `least`.
pub data Row { per_load: List<Int>, least: Int }

pub data Problem {
  prices: List<Int>,
  offered: List<Int>,
  terms: List<Terms>,
  rows: List<Row>,
  cap: Cap? = none,
}
  where offered.size == prices.size
    and terms.size == prices.size
    and rows.all(row => row.per_load.size == prices.size)
    and (cap is not some(given) or given.per_load.size == prices.size)
    and prices.all(price => price >= 0)

pub data Range { low: Int, high: Int }

// The purchases whose loads from each offer, and whose number of loads in all, are in these ranges.
pub data Region { loads: List<Range>, count: Range }

// The total over the first `offers` offers.
pub spec fn total_of_first(offers: Int, per_load: [Int], loads: [Int]) -> Int {
  if offers <= 0 or offers > per_load.size or offers > loads.size { return 0 }
  total_of_first(offers - 1, per_load, loads) + per_load[offers - 1] * loads[offers - 1]
}

pub spec fn exact_total(per_load: [Int], loads: [Int]) -> Int {
  total_of_first(loads.size, per_load, loads)
}

pub spec fn is_blend(problem: Problem, loads: [Int]) -> Bool {
  loads.size == problem.offered.size
    and (every at in 0..loads.size { 0 <= loads[at] <= problem.offered[at] })
    and (every at in 0..loads.size { keeps(problem.terms[at], loads[at]) })
    and (every row in problem.rows { exact_total(row.per_load, loads) >= row.least })
    and (problem.cap is not some(cap) or is_under(cap, loads))
}

pub spec fn in_range(range: Range, value: Int) -> Bool { range.low <= value <= range.high }

pub spec fn in_region(region: Region, loads: [Int]) -> Bool {
  loads.size == region.loads.size
    and (every at in 0..loads.size { in_range(region.loads[at], loads[at]) })
    and in_range(region.count, loads.sum())
}

pub fn total(per_load: [Int], loads: [Int]) -> i128 {
  require per_load.size == loads.size
  claim result == exact_total(per_load, loads)

  var sum: i128 = 0
  for at, taken in loads { sum += i128(per_load[at]) * taken }

  sum
}

pub fn Problem.accepts(self, loads: [Int]) -> Bool {
  claim result == is_blend(self, loads)

  loads.size == @offered.size
    and (every at in 0..loads.size { 0 <= loads[at] <= @offered[at] })
    and (every at in 0..loads.size { @terms[at].allow(loads[at]) })
    and @rows.all(row => total(row.per_load, loads) >= row.least)
    and (@cap is not some(cap) or cap.allows(loads))
}

// A region, kept as just the ranges that splitting has narrowed, since many wait to be searched.
pub data Branch { narrowed: List<Narrowed>, count: Range }
pub data Narrowed { offer: Int, loads: Range }

pub spec fn in_branch(branch: Branch, loads: [Int]) -> Bool {
  in_range(branch.count, loads.sum()) and every narrowed in branch.narrowed {
    0 <= narrowed.offer < loads.size and in_range(narrowed.loads, loads[narrowed.offer])
  }
}

// A branch's size counts each purchase in its ranges once for each number of loads that it allows.
// Splitting shares that out, which is why a search comes to an end.
pub spec fn branch_size(problem: Problem, branch: Branch) -> Int {
  claim result >= 1

  choices(ranges_of(problem.offered, branch.narrowed)) * width(branch.count)
}

pub spec fn trunk_size(offered: [Int]) -> Int {
  choices(ranges_of(offered, [])) * max(offered.sum() + 1, 1)
}

pub spec fn ranges_of(offered: [Int], narrowed: [Narrowed]) -> [Range] {
  claim result.size == offered.size

  last = narrowed.last() else return offered.map(most => Range { low: 0, high: most })
  ranges = ranges_of(offered, narrowed[..narrowed.size - 1])
  if 0 <= last.offer < ranges.size { ranges.with_item_at(last.offer, last.loads) } else { ranges }
}

// How many ways there are to take a number from each range.
pub spec fn choices(ranges: [Range]) -> Int {
  claim result >= 1

  last = ranges.last() else return 1
  choices(ranges[..ranges.size - 1]) * width(last)
}

pub spec fn width(range: Range) -> Int { max(range.high - range.low + 1, 1) }

pub fn Problem.trunk(self) -> Branch {
  claim branch_size(self, result) == trunk_size(@offered)
  claim every loads: List<Int> {
    if is_blend(self, loads) {
      in_branch(result, loads) and exact_total(@prices, loads) >= 0
    }
  }

  Branch { narrowed: [], count: Range { low: 0, high: @offered.sum() } }
}

pub fn Problem.region(self, branch: Branch) -> Region {
  claim is_region_of(self, branch, result)
  claim every loads: List<Int> {
    if is_blend(self, loads) and in_branch(branch, loads) { in_region(result, loads) }
  }

  var ranges = @offered.map(offered => Range { low: 0, high: offered })
  for narrowed in branch.narrowed { ranges[narrowed.offer] = narrowed.loads }

  Region { loads: ranges, count: branch.count }
}

pub spec fn is_within(inner: [Range], outer: [Range]) -> Bool {
  inner.size == outer.size and every at in 0..inner.size {
    outer[at].low <= inner[at].low and inner[at].high <= outer[at].high
  }
}

// Narrows a region's ranges to those that the offers' terms allow.
pub fn Problem.narrow(self, region: Region) -> Region {
  require region.loads.size == @terms.size
  claim is_within(result.loads, region.loads) and result.count == region.count
  claim every loads: List<Int> {
    if is_blend(self, loads) and in_region(region, loads) { in_region(result, loads) }
  }

  ranges = List.filled_by(@terms.size, at => @terms[at].narrow(region.loads[at]))
  Region { loads: ranges, count: region.count }
}

// Divides the purchases with at most this many loads, from one offer or in all, from those with
// more.
pub type Split = offer(Int, Int) | count(Int)

// Whether a split leaves something on both sides.
pub spec fn divides(split: Split, region: Region) -> Bool {
  match split {
    :offer(offer, at) =>
      0 <= offer < region.loads.size and region.loads[offer].low <= at < region.loads[offer].high
    :count(at) => region.count.low <= at < region.count.high
  }
}

// `region` is this branch's own.
pub fn Branch.split(self, region: Region, split: Split) -> (Branch, Branch) {
  claim every problem: Problem {
    if is_region_of(problem, self, region) and divides(split, region) {
      branch_size(problem, result.0) + branch_size(problem, result.1) == branch_size(problem, self)
    }
  } by {
    if is_region_of(problem, self, region)
        and divides(split, region)
        and split is :offer(offer, _) {
      choices_add_up(
        region.loads,
        ranges_of(problem.offered, result.0.narrowed),
        ranges_of(problem.offered, result.1.narrowed),
        offer,
      )
    }
  }

  claim every loads: List<Int> {
    if in_branch(self, loads) and in_region(region, loads) {
      in_branch(result.0, loads) or in_branch(result.1, loads)
    }
  }

  match split {
    :offer(offer, at) => {
      (below, above) = region.loads[offer].split(at)
      (@with_loads(offer, below), @with_loads(offer, above))
    }
    :count(at) => {
      (below, above) = @count.split(at)
      (Branch { ..self, count: below }, Branch { ..self, count: above })
    }
  }
}

fn Range.split(self, at: Int) -> (Range, Range) {
  (Range { low: @low, high: at }, Range { low: at + 1, high: @high })
}

fn Branch.with_loads(self, offer: Int, loads: Range) -> Branch {
  claim every offered: List<Int> {
    every at in 0..offered.size {
      ranges_of(offered, result.narrowed)[at]
        == if at == offer { loads } else { ranges_of(offered, @narrowed)[at] }
    }
  } by {
    if at != offer { narrowing_replaces_a_range(offered, @narrowed, offer, at) }
  }

  var narrowed = @narrowed.filter(other => other.offer != offer)
  narrowed.push(Narrowed { offer, loads })
  Branch { narrowed, count: @count }
}

// Totals are linear in what each load counts for.
pub proof fn total_of_mix(
  mix: [Int],
  a: Int,
  first: [Int],
  b: Int,
  second: [Int],
  loads: [Int],
  offers: Int,
) {
  require 0 <= offers <= loads.size,
    mix.size == loads.size,
    first.size == loads.size,
    second.size == loads.size
  require every at in 0..loads.size { mix[at] == a * first[at] + b * second[at] }
  claim total_of_first(offers, mix, loads)
    == a * total_of_first(offers, first, loads) + b * total_of_first(offers, second, loads)

  if offers > 0 { total_of_mix(mix, a, first, b, second, loads, offers - 1) }
}
