// Ways to get from a fractional blend to whole loads. They only propose a purchase, which the
// search checks in exact arithmetic, so nothing depends on their being right.
import random
import ./floats { sum_of_products }
import ./problem { Problem, Range, Region }
import ./simplex { Simplex, Solution }
import ./terms { Terms }

const tolerance = 1e-6

// A dive chooses afresh up to this many of the blend's whole loads.
const max_freed = 8

// A step settles about one load. This only stops a dive that wanders. Each seller on the cap has
// a part load, so a wary dive gets this many more for each that it starts with.
const max_steps = 30

pub fn is_whole(taken: F64) -> Bool { (taken - taken.round()).abs() < tolerance }

// How far a fractional number of loads is from a whole one, or from either side of the gap below a
// minimum order.
pub fn distance(terms: Terms, taken: F64) -> F64 {
  max((taken - taken.round()).abs(), terms.depth_in_gap(taken))
}

pub fn is_settled(terms: Terms, taken: F64) -> Bool {
  is_whole(taken) and terms.depth_in_gap(taken) < tolerance
}

pub fn nearest(loads: [F64]) -> List<Int> {
  loads.map(taken => taken.round().to_int_clamped(0, Int.max_value()))
}

// Keeps most of a fractional blend's whole loads, and then rounds one part load at a time, with the
// rest solved again to make up for it. Each seed goes its own way. Returns none at a dead end.
pub fn dive(
  problem: Problem,
  simplex: Simplex,
  take start: Solution,
  seed: u64,
  to_beat: i128?,
) -> List<Int>? {
  var rng = random.new(seed)
  region = keeping_most(problem, try start.loads, edit rng)

  // Rounding up usually costs little. But it can bring in a whole minimum order, or put a seller
  // over the cap so that far more has to be bought from the others.
  if problem.cap is not none or problem.terms.any(terms => terms.have_gap()) {
    wary_dive(problem, simplex, region, start, to_beat, edit rng)
  } else {
    quick_dive(problem, simplex, region, start, edit rng)
  }
}

// Each part load goes up, or else down if that leaves no blend.
fn quick_dive(
  problem: Problem,
  simplex: Simplex,
  take region: Region,
  take solution: Solution,
  edit rng: random.Rng,
) -> List<Int>? {
  for _ in 0..max_steps {
    loads = try solution.loads
    offer = rng.choice(unsettled(problem, loads)) else return nearest(loads)
    (fewer, more) = try either_side(problem.terms[offer], region.loads[offer], loads[offer])
    region.loads[offer] = more
    up = simplex.solve(region, solution.basis)
    if up.loads is not none {
      solution = up
    } else {
      region.loads[offer] = fewer
      down = simplex.solve(region, solution.basis)
      if cost(problem, down) < F64.infinity() { solution = down } else { return none }
    }
  }

  none
}

// Each part load goes the cheaper way. It gives up once it can't beat the bill.
fn wary_dive(
  problem: Problem,
  simplex: Simplex,
  take region: Region,
  take solution: Solution,
  to_beat: i128?,
  edit rng: random.Rng,
) -> List<Int>? {
  part_loads = unsettled(problem, try solution.loads).size
  for _ in 0..max_steps * (1 + part_loads) {
    loads = try solution.loads
    offer = rng.choice(unsettled(problem, loads)) else return nearest(loads)
    (fewer, more) = try either_side(problem.terms[offer], region.loads[offer], loads[offer])
    region.loads[offer] = more
    up = simplex.solve(region, solution.basis)
    region.loads[offer] = fewer
    down = simplex.solve(region, solution.basis)
    if cost(problem, down) < cost(problem, up) {
      solution = down
    } else {
      region.loads[offer] = more
      solution = up
    }

    if to_beat is some(bill) and cost(problem, solution) >= F64(bill) { return none }
  }

  none
}

// Returns the parts of an offer's range that are below and above a part load, or none if the range
// has just one number.
fn either_side(terms: Terms, range: Range, taken: F64) -> (Range, Range)? {
  Range { low, high } = range
  if low == high { return none }
  below = taken.floor().to_int_clamped(low, high - 1)
  (terms.narrow(Range { low, high: below }), terms.narrow(Range { low: below + 1, high }))
}

fn unsettled(problem: Problem, loads: [F64]) -> List<Int> {
  offers_where(problem, offer => not is_settled(problem.terms[offer], loads[offer]))
}

// It's infinite if there's no fractional blend.
fn cost(problem: Problem, solution: Solution) -> F64 {
  loads = solution.loads else return F64.infinity()
  sum_of_products(loads, offer => F64(problem.prices[offer]))
}

// Returns the purchases that have all but a few of a fractional blend's whole loads.
fn keeping_most(problem: Problem, loads: [F64], edit rng: random.Rng) -> Region {
  var region = problem.region(problem.trunk())
  for offer, taken in loads {
    whole = (taken + tolerance).floor().to_int_clamped(0, problem.offered[offer])
    region.loads[offer].low = kept(problem.terms[offer], whole)
  }

  for _ in 0..rng.below(max_freed + 1) {
    above_least = offers_where(problem, at => region.loads[at].low > problem.terms[at].least)
    offer = rng.choice(above_least) else break
    region.loads[offer].low = kept(problem.terms[offer], region.loads[offer].low - 1)
  }

  problem.narrow(region)
}

// An order that's below its minimum is chosen afresh as a whole.
fn kept(terms: Terms, loads: Int) -> Int {
  if loads < terms.min_order { 0 } else { loads }
}

fn offers_where(problem: Problem, is_wanted: fn(Int) -> Bool) -> List<Int> {
  var found = List<Int>()
  for offer in 0..problem.offered.size {
    if is_wanted(offer) { found.push(offer) }
  }

  found
}
