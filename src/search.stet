// Branch and bound over whole loads.
//
// The purchases are split into regions. A region is only dropped once exact arithmetic shows that
// it has no blend that's cheaper than the best so far. Fractional blends decide the rest: which
// purchases to try, and where to split.
import ./bound
import ./problem { Branch, Problem, Range, Region, Split, total }
import ./simplex { Basis, Simplex }

pub data Found { loads: List<Int>, bill: i128 }

pub data Outcome {
  best: Found?,
  // No blend that's cheaper than `best` costs less than this. It's none if the search finished.
  unsearched: i128?,
  nodes: Int,
}

// A branch that's still to be searched, and a bound on the bill of any blend in it.
type Node { branch: Branch, floor: i128, basis: Basis, depth: Int }

// The lowest floor goes first, so that no time is spent on a branch that a better blend would have
// ruled out. Among equals it's the deepest, which is the nearest to whole loads.
fn goes_first(a: Node, b: Node) -> Bool { (a.floor, b.depth) < (b.floor, a.depth) }

// Searches at most `max_nodes` branches for something cheaper than `start`, which needn't be valid.
pub fn cheapest(problem: Problem, start: [Int], max_nodes: Int) -> Outcome {
  simplex = Simplex(problem)
  var best: Found? = none, nodes = 0, open = Heap<Node>()
  consider(problem, edit best, start)
  open.push(
    Node { branch: problem.trunk(), floor: 0, basis: simplex.first_basis(), depth: 0 },
    goes_first,
  )

  while open.pop(goes_first) is some(node) and may_improve(best, node.floor) {
    if nodes >= max_nodes { return Outcome { best, unsearched: node.floor, nodes } }
    nodes += 1
    for part in take explore(problem, simplex, node, edit best) { open.push(part, goes_first) }
  }

  Outcome { best, unsearched: none, nodes }
}

fn may_improve(best: Found?, bill: i128) -> Bool { best is not some(found) or bill < found.bill }

fn consider(problem: Problem, edit best: Found?, loads: [Int]) {
  if not problem.accepts(loads) { return }
  bill = total(problem.prices, loads)
  if may_improve(best, bill) { best = Found { loads, bill } }
}

// Returns the parts of a node that still have to be searched.
fn explore(problem: Problem, simplex: Simplex, node: Node, edit best: Found?) -> List<Node> {
  region = problem.region(node.branch)
  solution = simplex.solve(region, node.basis)
  floor = match bound.of_region(problem, region, solution.weights) {
    :no_blend => return []
    :at_least(bill) => max(bill, node.floor)
    :unknown => node.floor
  }

  if solution.loads is some(loads) { consider(problem, edit best, nearest_whole(loads)) }
  if not may_improve(best, floor) { return [] }

  split = choose_split(region, solution.loads) else {
    consider(problem, edit best, region.loads.map(range => range.low))
    return []
  }

  (below, above) = node.branch.split(region, split)
  [below, above].map(branch => Node { branch, floor, basis: solution.basis, depth: node.depth + 1 })
}

fn nearest_whole(loads: [F64]) -> List<Int> {
  loads.map(taken => taken.round().to_int_clamped(0, Int.max_value()))
}

// Returns none if the region has just one purchase.
fn choose_split(region: Region, fractional: List<F64>?) -> Split? {
  if fractional is some(loads) {
    count = loads.sum()
    if inside(region.count, count) is some(at) { return :count(at) }
    var choice: Split? = none, farthest = 0.0
    for offer, taken in loads {
      distance = (taken - taken.round()).abs()
      if distance > farthest and inside(region.loads[offer], taken) is some(at) {
        choice = :offer(offer, at)
        farthest = distance
      }
    }

    if choice is not none { return choice }
  }

  // Rounding error has hidden the way, so halve any range.
  offer = try region.loads.find_where(range => range.low < range.high)
  :offer(offer, (region.loads[offer].low + region.loads[offer].high) / 2)
}

// Returns the whole number below a fractional one, if splitting there leaves two smaller ranges.
fn inside(range: Range, value: F64) -> Int? {
  if (value - value.round()).abs() < 1e-6 { return none }
  below = try value.floor().to_int()
  if range.low <= below < range.high { below } else { none }
}
