// Chooses a bundle from each seller under one ceiling, by the augmented Lagrangian method.
//
// The sellers choose in turn, and pay a penalty for each row that they leave short. After each
// round, a row that's short is worth more, and one with a surplus less. So the draft keeps crossing
// the limits near the cheapest blend.
import random
import ./bundle { Bundle }
import ./catalog { Catalog }
import ./per_row { PerRow }
import ./problem { Range, Row }

// The penalties start weak, and grow by this factor each time that they're stiffened.
const first_stiffness = 0.02
const stiffening = 3.0

// For each row, a typical price over the square of a typical load's amount. That puts its penalty
// on the scale of the prices.
pub fn scales(prices: [Int], rows: PerRow<Row>) -> PerRow<F64> {
  price = typical(prices)
  rows.map(row => price / typical(row.per_load).powi(2))
}

// The median size of the numbers that aren't 0.
fn typical(numbers: [Int]) -> F64 {
  sizes = numbers.filter(number => number != 0).map(number => number.abs()).sorted()
  if sizes.is_empty() { 1.0 } else { F64(sizes[sizes.size / 2]) }
}

// How a draft stands on one row, and how hard that row pulls on the next choice.
type Penalty { surplus: F64 = 0.0, worth: F64 = 0.0, stiffness: F64 }

// What a little more would be worth to the row, once this amount was added.
fn Penalty.pull(self, amount: F64) -> F64 { max(@worth - @stiffness * (@surplus + amount), 0.0) }

// What the row charges a bundle that adds this amount to it.
fn Penalty.charge(self, amount: F64) -> F64 {
  pull = @pull(amount)
  pull * pull / (2.0 * @stiffness)
}

fn Penalty.is_met_with(self, amount: F64) -> Bool { @surplus + amount >= 0 }

// The bill to beat, and the picks that have it, if it's a draft's.
pub data Best { bill: F64, picks: List<Int>? = none }

// A purchase that may still miss some rows.
pub type Draft {
  pub readonly usable: List<Range>,  // of each menu
  picks: List<Int>,                  // the position of a bundle on each menu
  bill: F64 = 0.0,
  penalties: PerRow<Penalty>,
  turns: List<Int>,  // the sellers, in the order of the last round
}

// Starts with each seller's lightest usable bundle.
pub fn Draft.new(
  catalog: Catalog,
  ceiling: F64,
  scales: PerRow<F64>,
  edit rng: random.Rng,
) -> Draft {
  var penalties = scales.map(scale => {
    Penalty { stiffness: scale * first_stiffness * (0.5 + rng.float()) }
  })

  penalties.weight.surplus = -catalog.least_weight(ceiling)
  for row, least in catalog.least.others { penalties.others[row].surplus = -least }

  usable = catalog.usable_bundles(ceiling)
  picks = usable.map(range => range.low)
  var draft = Draft {
    usable,
    picks,
    penalties,
    turns: List.filled_by(catalog.menus.size, seller => seller),
  }

  for seller, menu in catalog.menus { draft.add(menu.bundles[draft.picks[seller]], 1.0) }
  draft
}

// What one more unit in each row is worth.
pub fn Draft.worth(self) -> PerRow<F64> { @penalties.map(penalty => penalty.worth) }

pub fn Draft.stiffen(edit self) {
  @penalties.edit_each((edit penalty) => penalty.stiffness *= stiffening)
}

// Lets every seller choose again, and then puts a new worth on each row.
pub fn Draft.run_round(edit self, catalog: Catalog, edit best: Best, edit rng: random.Rng) {
  rng.shuffle(edit @turns)
  for turn in 0..@turns.size {
    seller = @turns[turn]
    @choose_again(seller, catalog.menus[seller].bundles, edit best)
  }

  @penalties.edit_each((edit penalty) => penalty.worth = penalty.pull(0.0))
}

// Gives a seller the bundle with the least cost and penalties, and notes any better blend on the
// way.
fn Draft.choose_again(edit self, seller: Int, bundles: [Bundle], edit best: Best) {
  range = @usable[seller]
  @add(bundles[@picks[seller]], -1.0)
  var lowest = F64.infinity(), chosen = range.low
  for pick in range.low..=range.high {
    bundle = bundles[pick]
    var score = bundle.cost + @penalties.weight.charge(bundle.weight())
    var is_blend = @penalties.weight.is_met_with(bundle.weight())
    for row, amount in bundle.in_rows.others {
      score += @penalties.others[row].charge(amount)
      if not @penalties.others[row].is_met_with(amount) { is_blend = false }
    }

    if score < lowest { (lowest, chosen) = (score, pick) }
    if is_blend and @bill + bundle.cost < best.bill {
      @picks[seller] = pick
      best = Best { bill: @bill + bundle.cost, picks: @picks }
    }
  }

  @picks[seller] = chosen
  @add(bundles[chosen], 1.0)
}

fn Draft.add(edit self, bundle: Bundle, times: F64) {
  @bill += times * bundle.cost
  @penalties.weight.surplus += times * bundle.weight()
  for row, amount in bundle.in_rows.others { @penalties.others[row].surplus += times * amount }
}
