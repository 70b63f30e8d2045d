// Branch and bound over whole loads.
//
// The purchases are split into regions. A region is only dropped once exact arithmetic shows that
// it has no orderly blend (see alike.stet) that's cheaper than the best so far. Fractional blends
// decide the rest: which purchases to try, and where to split.
import ./alike { Succession, are_preferences, is_orderly }
import ./bound
import ./guess { Guess }
import ./problem {
  Branch, Problem, Range, Region, Split, branch_size, divides, exact_total, in_branch, in_region,
  is_blend, total, trunk_size,
}
import ./rounding
import ./simplex { Basis, Simplex, Solution }
import ./terms { Terms }

pub data Found { loads: List<Int>, bill: i128 }

pub data Outcome {
  best: Found?,
  // No blend that's cheaper than `best` costs less than this. It's none if the search finished.
  unsearched: i128?,
  nodes: Int,
}

// A branch that's still to be searched, and a bound on the bill of any blend in it.
type Node { branch: Branch, floor: i128, basis: Basis, depth: Int }

// The lowest floor goes first, so that no time is spent on a branch that a better blend would have
// ruled out. Among equals it's the deepest, which is the nearest to whole loads.
fn goes_first(a: Node, b: Node) -> Bool { (a.floor, b.depth) < (b.floor, a.depth) }

pub spec fn is_sound(problem: Problem, best: Found?) -> Bool {
  best is not some(found)
    or (is_blend(problem, found.loads) and found.bill == exact_total(problem.prices, found.loads))
}

// Whether `best` costs no more than these loads.
pub spec fn is_matched(problem: Problem, best: Found?, loads: [Int]) -> Bool {
  best is some(found) and found.bill <= exact_total(problem.prices, loads)
}

spec fn in_node(problem: Problem, node: Node, loads: [Int]) -> Bool {
  in_branch(node.branch, loads) and node.floor <= exact_total(problem.prices, loads)
}

spec fn in_any_node(problem: Problem, nodes: [Node], loads: [Int]) -> Bool {
  opaque
  any node in nodes { in_node(problem, node, loads) }
}

spec fn is_no_worse(best: Found?, earlier: Found?) -> Bool {
  earlier is not some(was) or (best is some(found) and found.bill <= was.bill)
}

// The most branches that it can take to search a node, if it's split down to single purchases.
spec fn most_work(problem: Problem, node: Node) -> Int {
  claim result >= 1

  2 * branch_size(problem, node.branch) - 1
}

spec fn work_left(problem: Problem, nodes: [Node]) -> Int {
  claim result >= 0

  nodes.sum(node => most_work(problem, node))
}

// Searches at most `max_nodes` branches for something cheaper than `start`, which needn't be valid.
pub fn cheapest(problem: Problem, start: [Int], max_nodes: Int) -> Outcome {
  require max_nodes >= 0
  claim is_sound(problem, result.best)
  claim if is_blend(problem, start) { is_matched(problem, result.best, start) }

  // No blend is overlooked.
  claim every loads: List<Int> {
    if is_blend(problem, loads) {
      is_matched(problem, result.best, loads)
        or (result.unsearched is some(floor) and floor <= exact_total(problem.prices, loads))
    }
  } by {
    if is_blend(problem, loads) { alike.some_orderly_blend_is_no_dearer(problem, loads) }
  }

  // It only gives up when it has to.
  claim result.nodes == explore.calls.size and result.nodes <= max_nodes
  claim if result.unsearched is some(floor) {
    result.nodes == max_nodes and may_improve(result.best, floor)
  }

  // It never goes round in circles, so with enough branches it finishes.
  claim if max_nodes >= 2 * trunk_size(problem.offered) { result.unsearched is none }

  simplex = Simplex(problem)
  successions = alike.successions(problem)
  var best: Found? = none, nodes = 0, open = Heap<Node>()
  consider(problem, edit best, start)
  add(edit open, Node { branch: problem.trunk(), floor: 0, basis: simplex.first_basis(), depth: 0 })

  loop {
    // Any orderly blend that's cheaper than the best so far is in a branch that's still open.
    invariant every loads: List<Int> {
      if is_orderly(problem, loads) {
        is_matched(problem, best, loads) or in_any_node(problem, open.items(), loads)
      }
    }

    invariant nodes + work_left(problem, open.items()) < 2 * trunk_size(problem.offered)

    node = take_first(edit open) else break
    if not may_improve(best, node.floor) { break }
    if nodes >= max_nodes { return Outcome { best, unsearched: node.floor, nodes } }
    nodes += 1
    if explore(problem, simplex, successions, node, nodes, edit best) is some((below, above)) {
      add(edit open, below)
      add(edit open, above)
    }
  }

  Outcome { best, unsearched: none, nodes }
}

fn add(edit open: Heap<Node>, take node: Node) {
  claim if is_heap(old open.items(), goes_first) { is_heap(open.items(), goes_first) }
  claim every problem: Problem, loads: List<Int> {
    if in_node(problem, old node, loads) or in_any_node(problem, old open.items(), loads) {
      in_any_node(problem, open.items(), loads)
    }
  }

  claim every problem: Problem {
    work_left(problem, open.items())
      == work_left(problem, old open.items()) + most_work(problem, old node)
  }

  open.push(node, goes_first)
}

fn take_first(edit open: Heap<Node>) -> Node? {
  proved require is_heap(open.items(), goes_first)
  claim is_heap(open.items(), goes_first)
  claim every problem: Problem, loads: List<Int> {
    if in_any_node(problem, old open.items(), loads) {
      result is some(first)
        and first.floor <= exact_total(problem.prices, loads)
        and (in_node(problem, first, loads) or in_any_node(problem, open.items(), loads))
    }
  }

  claim every problem: Problem {
    if result is some(first) {
      work_left(problem, open.items()) + most_work(problem, first)
        == work_left(problem, old open.items())
    }
  }

  open.pop(goes_first)
}

fn may_improve(best: Found?, bill: i128) -> Bool { best is not some(found) or bill < found.bill }

fn consider(problem: Problem, edit best: Found?, loads: [Int]) {
  claim if is_sound(problem, old best) { is_sound(problem, best) }
  claim is_no_worse(best, old best)
  claim if is_blend(problem, loads) { is_matched(problem, best, loads) }

  if not problem.accepts(loads) { return }
  bill = total(problem.prices, loads)
  if may_improve(best, bill) { best = Found { loads, bill } }
}

fn try_guesses(
  problem: Problem,
  simplex: Simplex,
  number: Int,
  solution: Solution,
  edit best: Found?,
) {
  claim if is_sound(problem, old best) { is_sound(problem, best) }
  claim is_no_worse(best, old best)

  for guess in Guess.all {
    if not guess.is_due(number) { continue }
    loads = guess.propose(problem, simplex, number, solution, to_beat: best?.bill) else continue
    consider(problem, edit best, loads)
  }
}

// Returns the two halves of a node, or none if it has nothing better than `best`. `number` counts
// the nodes that have been explored, with this one.
fn explore(
  problem: Problem,
  simplex: Simplex,
  successions: [Succession],
  node: Node,
  number: Int,
  edit best: Found?,
) -> (Node, Node)? {
  proved require are_preferences(problem, successions)
  claim if is_sound(problem, old best) { is_sound(problem, best) }
  claim is_no_worse(best, old best)
  claim every loads: List<Int> {
    if is_orderly(problem, loads) and in_node(problem, node, loads) {
      is_matched(problem, best, loads)
        or (result is some((below, above))
          and (in_node(problem, below, loads) or in_node(problem, above, loads)))
    }
  }

  claim if result is some((below, above)) {
    most_work(problem, below) + most_work(problem, above) < most_work(problem, node)
  }

  whole = problem.region(node.branch)
  region = alike.narrow(problem, successions, problem.narrow(whole))
  var solution = simplex.solve(region, node.basis)
  try_guesses(problem, simplex, number, solution, edit best)
  floor = match bound.of_region(problem, region, solution.weights) {
    :no_blend => return none
    :at_least(bill) => max(bill, node.floor)
    :unknown => node.floor
  }

  if edit solution.loads is some(loads) {
    alike.put_in_order(edit loads, successions, region)
    consider(problem, edit best, rounding.nearest(loads))
  }

  if not may_improve(best, floor) { return none }

  split = choose_split(problem.terms, region, solution.loads) else {
    only = region.loads.map(range => range.low)
    consider(problem, edit best, only)
    return none
  }

  (below, above) = node.branch.split(whole, split)
  half = Node { branch: below, floor, basis: solution.basis, depth: node.depth + 1 }
  (half, Node { ..half, branch: above })
}

// Returns none if the region has just one purchase.
fn choose_split(terms: [Terms], region: Region, fractional: List<F64>?) -> Split? {
  claim if result is some(split) { divides(split, region) }
  claim if result is none {
    every range in region.loads { range.low >= range.high }
  }

  if fractional is some(loads) {
    count = loads.sum()
    if not rounding.is_whole(count) and inside(region.count, count) is some(at) {
      return :count(at)
    }

    var choice: Split? = none, farthest = 0.0
    for offer, taken in loads {
      distance = rounding.distance(terms[offer], taken)
      if distance > farthest
          and not rounding.is_settled(terms[offer], taken)
          and inside(region.loads[offer], taken) is some(at) {
        choice = :offer(offer, at)
        farthest = distance
      }
    }

    if choice is not none { return choice }
  }

  // Rounding error has hidden the way, so halve any range.
  offer = try region.loads.find_where(range => range.low < range.high)
  :offer(offer, (region.loads[offer].low + region.loads[offer].high).floor_div(2))
}

// Rounds a number down, if splitting there leaves two smaller ranges.
fn inside(range: Range, value: F64) -> Int? {
  below = try value.floor().to_int()
  if range.low <= below < range.high { below } else { none }
}
