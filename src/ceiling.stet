// Looks for a blend under a tight cap, where a fractional blend is a poor guide. That puts many
// sellers exactly on the cap, and rounding any one of them moves the cap for all the rest.
//
// So this fixes a ceiling, which is the most weight that any seller may supply. The cap then only
// asks for enough weight in all, and the sellers' bundles of whole loads can be chosen one by one.
//
// This is in floating point, and only proposes a purchase, which the search checks exactly.
import random
import ./bundle { Bundle, Menu }
import ./cap { Cap }
import ./floats { sum_of_products }
import ./per_row { PerRow }
import ./problem { Problem, Range }

// Work is counted in bundles that are looked at. For each unit of effort, there's this much of it
// for each offer, which takes about a tenth as long as one branch of the search.
const work_per_offer = 4
const work_per_turn = 8  // besides that of the seller's bundles

// More effort also lists more bundles, as far as these keep them quick and small.
const effort_per_bundle = 32
const max_bundles_per_seller = 512
const max_bundles = 100_000

// A try at a ceiling starts with weak penalties for missing a row, and stiffens them in stages.
const stages = 6
const rounds_per_stage = 20
const first_stiffness = 0.02
const stiffening = 3.0

type Ceiling {
  weight: F64,
  floor: F64 = 0.0,  // No blend of the menus' bundles that's under this ceiling costs less.
  tries: Int = 0,
}

type Hunt {
  menus: List<Menu>,
  cap: Cap,
  least: PerRow<F64>,
  scales: PerRow<F64>,      // a typical price over the square of a typical load's amount
  ceilings: List<Ceiling>,  // that may still beat the best, with the lowest first
  best: List<Int>? = none,  // the position of a bundle on each menu
  best_bill: F64,
  work: Int = 0,
}

// Returns none if it finds nothing cheaper than `to_beat`.
pub fn propose(problem: Problem, fractional: [F64], effort: Int, to_beat: i128?) -> List<Int>? {
  cap = try problem.cap
  most = min(max_bundles_per_seller, max_bundles / cap.sellers.count)
  menus = bundle.menus(problem, cap, fractional, count: min(effort / effort_per_bundle, most))
  var hunt = Hunt.new(problem, cap, menus, to_beat), rng = random.new(u64(effort))
  while hunt.work < effort * work_per_offer * problem.prices.size {
    hunt.try_ceiling(hunt.next_ceiling() else break, edit rng)
  }

  var loads = problem.prices.map(_ => 0)
  for seller, pick in try hunt.best {
    menu = hunt.menus[seller]
    for line, offer in menu.offers { loads[offer] = menu.bundles[pick].loads[line] }
  }

  loads
}

fn Hunt.new(problem: Problem, cap: Cap, take menus: List<Menu>, to_beat: i128?) -> Hunt {
  rows = per_row.rows_of(problem, cap)
  least = rows.map(row => F64(row.least))

  // A ceiling has to allow the contracts, and gains nothing by being below the least order's cap.
  var lowest = cap.share_of(least.weight)
  for menu in menus { lowest = max(lowest, menu.bundles[0].weight()) }
  var weights = menus.flat_map(menu => menu.bundles.map(bundle => max(bundle.weight(), lowest)))
  weights.sort_by(weight => weight)
  weights.dedup()

  price = typical(problem.prices)
  var hunt = Hunt {
    menus,
    cap,
    least,
    scales: rows.map(row => price / typical(row.per_load).powi(2)),
    ceilings: weights.map(weight => Ceiling { weight }),
    best_bill: to_beat.map(bill => F64(bill)) else F64.infinity(),
  }

  // For an even split, the sellers can't supply enough under any but a few of the ceilings.
  for at, negated in hunt.least_sums(bundle => -bundle.weight()) {
    if -negated < hunt.least_weight(weights[at]) { hunt.ceilings[at].floor = F64.infinity() }
  }

  hunt
}

// The median size of the numbers that aren't 0.
fn typical(numbers: [Int]) -> F64 {
  sizes = numbers.filter(number => number != 0).map(number => number.abs()).sorted()
  if sizes.is_empty() { 1.0 } else { F64(sizes[sizes.size / 2]) }
}

// What a blend has to weigh, for a seller that's on this ceiling to be under the cap.
fn Hunt.least_weight(self, ceiling: F64) -> F64 {
  max(@least.weight, @cap.weight_needed_for(ceiling))
}

// Returns the ceiling that may save the most for each of its tries. Until there's a bill to beat,
// that's the one with the fewest tries, and then the lowest floor.
fn Hunt.next_ceiling(edit self) -> Int? {
  bill = @best_bill
  @ceilings.retain(ceiling => ceiling.floor < bill - 0.5)  // A bill is a whole number of cents.
  @ceilings.find_min_by(ceiling => {
    ((ceiling.floor - bill) / F64(1 + ceiling.tries), ceiling.tries, ceiling.floor)
  })
}

// For each ceiling, adds up every seller's least value for a bundle that's under it.
fn Hunt.least_sums(self, value: fn(Bundle) -> F64) -> List<F64> {
  var sums = List.filled(@ceilings.size, 0.0)
  highest = @ceilings.last() else return sums
  for menu in @menus {
    var least = value(menu.bundles[0])
    sums[0] += least
    for bundle in menu.under(highest.weight) {
      own = value(bundle)
      if own >= least { continue }
      sums[@ceilings.partition_point(ceiling => ceiling.weight < bundle.weight())] += own - least
      least = own
    }
  }

  for at in 1..sums.size { sums[at] += sums[at - 1] }
  sums
}

// As in bound.stet, any worth that's put on each row's surplus gives a floor. One ceiling's figures
// suit those near it too, so most ceilings are ruled out with no try of their own.
fn Hunt.raise_floors(edit self, worth: PerRow<F64>) {
  sums = @least_sums(bundle => bundle.cost - bundle.worth(worth))
  others = sum_of_products(@least.others, row => worth.others[row])
  for at, sum in sums {
    floor = sum + worth.weight * @least_weight(@ceilings[at].weight) + others
    @ceilings[at].floor = max(@ceilings[at].floor, floor)
  }

  highest = @ceilings[sums.size - 1].weight
  @work += sums.size + @menus.sum(menu => menu.under(highest).size)
}

// Returns the part of each menu that's under a ceiling, and not so light that the other sellers
// couldn't make up the weight. For an even split, that's just the bundles right on the ceiling.
fn Hunt.usable_bundles(self, ceiling: F64) -> List<Range> {
  heaviest = @menus.map(menu => menu.under(ceiling).size - 1)
  var to_spare = -@least_weight(ceiling)
  for seller, menu in @menus { to_spare += menu.bundles[heaviest[seller]].weight() }
  List.filled_by(@menus.size, seller => {
    (bundles, high) = (@menus[seller].bundles, heaviest[seller])
    lightest = bundles[high].weight() - to_spare
    Range { low: bundles[..high].partition_point(bundle => bundle.weight() < lightest), high }
  })
}

// How a draft stands on one row, and how hard that row pulls on the next choice.
type Penalty { surplus: F64, worth: F64 = 0.0, stiffness: F64 }

// What a little more would be worth to the row, once this amount was added.
fn Penalty.pull(self, amount: F64) -> F64 { max(@worth - @stiffness * (@surplus + amount), 0.0) }

// What the row charges a bundle that adds this amount to it.
fn Penalty.charge(self, amount: F64) -> F64 {
  pull = @pull(amount)
  pull * pull / (2.0 * @stiffness)
}

fn Penalty.is_met_with(self, amount: F64) -> Bool { @surplus + amount >= 0 }

// A purchase that may still miss some rows.
type Draft { picks: List<Int>, bill: F64, penalties: PerRow<Penalty> }

fn Draft.add(edit self, bundle: Bundle, times: F64) {
  @bill += times * bundle.cost
  @penalties.weight.surplus += times * bundle.weight()
  for row, amount in bundle.in_rows.others { @penalties.others[row].surplus += times * amount }
}

// This is the augmented Lagrangian method. The sellers choose in turn, and after each round a row
// that's short is worth more, and one with a surplus less. So the draft keeps crossing the limits
// near the cheapest blend.
fn Hunt.try_ceiling(edit self, at: Int, edit rng: random.Rng) {
  @ceilings[at].tries += 1
  ceiling = @ceilings[at].weight
  ranges = @usable_bundles(ceiling)
  var draft = Draft {
    picks: ranges.map(range => range.low),
    bill: 0.0,
    penalties: @scales.map(scale => {
      Penalty { surplus: 0.0, stiffness: scale * first_stiffness * (0.5 + rng.float()) }
    }),
  }

  draft.penalties.weight.surplus = -@least_weight(ceiling)
  for row, least in @least.others { draft.penalties.others[row].surplus = -least }
  for seller, menu in @menus { draft.add(menu.bundles[draft.picks[seller]], 1.0) }

  var order = List.filled_by(@menus.size, seller => seller)
  for _ in 0..stages {
    for _ in 0..rounds_per_stage {
      rng.shuffle(edit order)
      for seller in order { @choose_again(edit draft, seller, ranges[seller]) }
      draft.penalties.edit_each((edit penalty) => penalty.worth = penalty.pull(0.0))
    }

    @raise_floors(draft.penalties.map(penalty => penalty.worth))
    if @ceilings[at].floor >= @best_bill { return }
    draft.penalties.edit_each((edit penalty) => penalty.stiffness *= stiffening)
  }
}

// Gives a seller the bundle with the least cost and penalties, and notes any better blend on the
// way.
fn Hunt.choose_again(edit self, edit draft: Draft, seller: Int, range: Range) {
  bundles = @menus[seller].bundles
  draft.add(bundles[draft.picks[seller]], -1.0)
  var lowest = F64.infinity(), chosen = range.low
  for pick in range.low..=range.high {
    bundle = bundles[pick]
    var score = bundle.cost + draft.penalties.weight.charge(bundle.weight())
    var is_blend = draft.penalties.weight.is_met_with(bundle.weight())
    for row, amount in bundle.in_rows.others {
      score += draft.penalties.others[row].charge(amount)
      if not draft.penalties.others[row].is_met_with(amount) { is_blend = false }
    }

    if score < lowest { (lowest, chosen) = (score, pick) }
    if is_blend and draft.bill + bundle.cost < @best_bill {
      draft.picks[seller] = pick
      @best = draft.picks
      @best_bill = draft.bill + bundle.cost
    }
  }

  draft.picks[seller] = chosen
  draft.add(bundles[chosen], 1.0)
  @work += range.high - range.low + work_per_turn
}
