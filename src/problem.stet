// The purchase as a problem in whole numbers: choose how many loads to take from each offer, so
// that every row holds and the bill is as low as it can be.

// A row holds if the loads, each counted at its `per_load`, add up to at least `least`.
pub data Row { per_load: List<Int>, least: Int }

pub data Problem { prices: List<Int>, offered: List<Int>, rows: List<Row> }
  where offered.size == prices.size and rows.all(row => row.per_load.size == prices.size)

pub data Range { low: Int, high: Int }

// The purchases whose loads from each offer, and whose number of loads in all, are in these ranges.
pub data Region { loads: List<Range>, count: Range }

pub fn total(per_load: [Int], loads: [Int]) -> i128 {
  var sum: i128 = 0
  for at, taken in loads { sum += i128(per_load[at]) * taken }
  sum
}

pub fn Problem.accepts(self, loads: [Int]) -> Bool {
  loads.size == @offered.size
    and (every at in 0..loads.size { 0 <= loads[at] <= @offered[at] })
    and @rows.all(row => total(row.per_load, loads) >= row.least)
}

pub fn Problem.whole_region(self) -> Region {
  Region {
    loads: @offered.map(offered => Range { low: 0, high: offered }),
    count: Range { low: 0, high: @offered.sum() },
  }
}

// Divides the purchases with at most this many loads, from one offer or in all, from those with
// more.
pub type Split = offer(Int, Int) | count(Int)

pub fn Region.split(self, split: Split) -> (Region, Region) {
  var below = copy self, above = copy self
  match split {
    :offer(offer, at) => {
      below.loads[offer].high = at
      above.loads[offer].low = at + 1
    }
    :count(at) => {
      below.count.high = at
      above.count.low = at + 1
    }
  }

  (below, above)
}
