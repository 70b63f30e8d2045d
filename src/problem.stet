// The purchase as a problem in whole numbers: choose how many loads to take from each offer, so
// that every row holds and the bill is as low as it can be.

// A row holds if the loads, each counted at its `per_load`, add up to at least `least`.
pub data Row { per_load: List<Int>, least: Int }

pub data Problem { prices: List<Int>, offered: List<Int>, rows: List<Row> }
  where offered.size == prices.size and rows.all(row => row.per_load.size == prices.size)

pub data Range { low: Int, high: Int }

// The purchases whose loads from each offer, and whose number of loads in all, are in these ranges.
pub data Region { loads: List<Range>, count: Range }

pub fn total(per_load: [Int], loads: [Int]) -> i128 {
  var sum: i128 = 0
  for at, taken in loads { sum += i128(per_load[at]) * taken }
  sum
}

pub fn Problem.accepts(self, loads: [Int]) -> Bool {
  loads.size == @offered.size
    and (every at in 0..loads.size { 0 <= loads[at] <= @offered[at] })
    and @rows.all(row => total(row.per_load, loads) >= row.least)
}

// A region, kept as just the ranges that splitting has narrowed, since many wait to be searched.
pub data Branch { narrowed: List<Narrowed>, count: Range }
pub data Narrowed { offer: Int, loads: Range }

pub fn Problem.trunk(self) -> Branch {
  Branch { narrowed: [], count: Range { low: 0, high: @offered.sum() } }
}

pub fn Problem.region(self, branch: Branch) -> Region {
  var loads = @offered.map(offered => Range { low: 0, high: offered })
  for narrowed in branch.narrowed { loads[narrowed.offer] = narrowed.loads }
  Region { loads, count: branch.count }
}

// Divides the purchases with at most this many loads, from one offer or in all, from those with
// more.
pub type Split = offer(Int, Int) | count(Int)

// `region` is this branch's own.
pub fn Branch.split(self, region: Region, split: Split) -> (Branch, Branch) {
  match split {
    :offer(offer, at) => {
      (below, above) = region.loads[offer].split(at)
      (@with_loads(offer, below), @with_loads(offer, above))
    }
    :count(at) => {
      (below, above) = @count.split(at)
      (Branch { ..self, count: below }, Branch { ..self, count: above })
    }
  }
}

fn Range.split(self, at: Int) -> (Range, Range) {
  (Range { low: @low, high: at }, Range { low: at + 1, high: @high })
}

fn Branch.with_loads(self, offer: Int, loads: Range) -> Branch {
  var narrowed = @narrowed.filter(other => other.offer != offer)
  narrowed.push(Narrowed { offer, loads })
  Branch { narrowed, count: @count }
}
