// Finds the cheapest fractional blend in a region, by the dual simplex method.
//
// This is in floating point, and nothing depends on its being right. It proposes loads to try and
// weights for an exact bound, so a rounding error can only cost time.
//
// The variables are the loads from each offer, followed by each row's total. The last row counts
// the loads. There's one basic variable for each row, and every other is at an end of its range.
//
// A cap adds a row that weighs the loads, just before the count. After the count it adds a row for
// each seller, whose total is the cap's share of that weight, less the seller's own. The sellers'
// rows are nearly all zeros, so they aren't written out.
import ./bound { Weight, Weights }
import ./inverse { Inverse, Key, numbers_except }
import ./problem { Problem, Region }
import ./sellers { Sellers }
import ./units { whole_share }

const tolerance = 1e-9

// A solve takes a few pivots, and more for each seller that's on the cap. These only stop one that
// goes round in circles.
const max_pivots = 200
const max_pivots_per_seller = 10

// A row of numbers, divided by the largest of them so that one tolerance suits every row.
type Scaled {
  values: List<F64>,
  scale: F64,
  reach: F64,  // No purchase has a larger total, before scaling.
}

fn Scaled.of(numbers: [Int], offered: [Int]) -> Scaled {
  var scale = 1.0, reach = 1.0
  for at, number in numbers {
    scale = max(scale, F64(number).abs())
    reach += F64(number).abs() * F64(offered[at] + 1)
  }

  Scaled { values: numbers.map(number => F64(number) / scale), scale, reach }
}

pub type Simplex {
  prices: Scaled,
  rows: List<Scaled>,
  least: List<F64>,
  sellers: Sellers,   // With no cap, there are none.
  cap_fraction: F64,  // of the weight that one seller may supply, from 0 to 1
}

pub fn Simplex.new(problem: Problem) -> Simplex {
  var rows = problem.rows.map(row => Scaled.of(row.per_load, problem.offered))
  var least = problem.rows.map(row => F64(row.least))
  var sellers = Sellers { of_offer: [], count: 0 }, cap_fraction = 1.0
  if problem.cap is some(cap) {
    rows.push(Scaled.of(cap.per_load, problem.offered))
    least.push(0.0)
    sellers = cap.sellers
    cap_fraction = cap.share_of(1.0)
  }

  rows.push(Scaled.of(problem.offered.map(_ => 1), problem.offered))
  Simplex { prices: Scaled.of(problem.prices, problem.offered), rows, least, sellers, cap_fraction }
}

// These are only there under a cap.
fn Simplex.weight_row(self) -> Int { @rows.size - 2 }
fn Simplex.seller_row(self, seller: Int) -> Int { @rows.size + seller }

fn Simplex.total_of(self, row: Int) -> Int { @prices.values.size + row }

// The basic variables. A solve is quickest from those of a region that holds its own.
// Many wait to be searched, so the sellers' totals aren't listed. They're all basic, apart from
// those of the sellers that are on the cap.
pub type Basis { variables: List<Int>, on_cap: List<Int> }

pub fn Simplex.first_basis(self) -> Basis {
  Basis { variables: List.filled_by(@rows.size, row => @total_of(row)), on_cap: [] }
}

fn Simplex.unpack(self, basis: Basis) -> List<Int> {
  var variables = copy basis.variables
  for seller in numbers_except(@sellers.count, basis.on_cap) {
    variables.push(@total_of(@seller_row(seller)))
  }

  variables
}

fn Simplex.pack(self, take variables: List<Int>) -> Basis {
  if @sellers.count == 0 { return Basis { variables, on_cap: [] } }
  first = @total_of(@seller_row(0))
  below_cap = variables.filter(variable => variable >= first).map(variable => variable - first)
  variables.retain(variable => variable < first)
  Basis { variables, on_cap: numbers_except(@sellers.count, below_cap) }
}

// `loads` is none if the region seems to have no fractional blend.
pub data Solution { loads: List<F64>?, weights: Weights, basis: Basis }

type Variable { low: F64, high: F64, value: F64 }

pub fn Simplex.solve(self, region: Region, start: Basis) -> Solution {
  var basis = @unpack(start), variables = @variables(region)
  var inverse = @invert(basis), duals = @duals(basis, inverse)
  for at, net_price in @net_prices(duals) {
    edit variable = variables[at]
    if net_price < 0 and variable.high < F64.infinity() { variable.value = variable.high }
  }

  for _ in 0..max_pivots + max_pivots_per_seller * @sellers.count {
    @place_basic(edit variables, basis, inverse)
    slot =
      basis.find_max_by(at => variables[at].violation().abs()) else panic("there's a count row")
    violation = variables[basis[slot]].violation()
    if violation.abs() <= tolerance { break }

    // This variable goes to the end that it has passed, and others make up the difference.
    edit leaving = variables[basis[slot]]
    leaving.value = if violation > 0 { leaving.high } else { leaving.low }
    var only_leaving = List.filled(basis.size, 0.0)
    only_leaving[slot] = if violation > 0 { 1.0 } else { -1.0 }
    direction = inverse.row_factors(only_leaving)
    var effects = @combine(direction)
    for at in basis { effects[at] = 0.0 }  // A basic variable can't enter.
    basis[slot] = choose_entering(edit variables, effects, @net_prices(duals), violation.abs())
      else return Solution { loads: none, weights: @whole_weights(0.0, direction), basis: start }
    inverse = @invert(basis)
    duals = @duals(basis, inverse)
  }

  Solution {
    loads: variables[..region.loads.size].map(variable => variable.value),
    weights: @whole_weights(1.0 / @prices.scale, duals),
    basis: @pack(basis),
  }
}

// How far the value is above its range, or below it if that's negative.
fn Variable.violation(self) -> F64 {
  if @value > @high { @value - @high } else if @value < @low { @value - @low } else { 0.0 }
}

fn Variable.at_low(low: F64, high: F64) -> Variable { Variable { low, high, value: low } }

fn Simplex.variables(self, region: Region) -> List<Variable> {
  var variables = List<Variable>()
  variables.reserve(region.loads.size + @rows.size + @sellers.count)
  for range in region.loads {
    variables.push(Variable.at_low(F64(range.low), F64(range.high)))
  }

  for row, least in @least {
    variables.push(Variable.at_low(least / @rows[row].scale, F64.infinity()))
  }

  variables.push(Variable.at_low(F64(region.count.low), F64(region.count.high)))
  variables.grow_by(@sellers.count, Variable.at_low(0.0, F64.infinity()))
  variables
}

// Each row says that its loads, less its total, come to 0. This is a variable's factor in one.
fn Simplex.entry(self, row: Int, variable: Int) -> F64 {
  offers = @prices.values.size
  if variable == @total_of(row) { return -1.0 }
  if row < @rows.size {
    return if variable < offers { @rows[row].values[variable] } else { 0.0 }
  }

  if variable == @total_of(@weight_row()) { return @cap_fraction }
  is_its_own = variable < offers and row == @seller_row(@sellers.of_offer[variable])
  if is_its_own { -@rows[@weight_row()].values[variable] } else { 0.0 }
}

// Adds up the rows, each times its factor, and returns every variable's factor in the sum.
fn Simplex.combine(self, factors: [F64]) -> List<F64> {
  offers = @prices.values.size
  var sum = List.filled(offers + factors.size, 0.0)
  for row, factor in factors[..@rows.size] {
    if factor == 0 { continue }
    for at, value in @rows[row].values { sum[at] += factor * value }
  }

  for row, factor in factors { sum[offers + row] = -factor }
  if @sellers.count > 0 {
    by_seller = factors[@rows.size..]
    sum[@total_of(@weight_row())] += @cap_fraction * by_seller.sum()
    for at, weight in @rows[@weight_row()].values {
      sum[at] -= by_seller[@sellers.of_offer[at]] * weight
    }
  }

  sum
}

// Returns what one more of each variable costs, once the basic ones have made up for it.
fn Simplex.net_prices(self, duals: [F64]) -> List<F64> {
  var net_prices = @combine(duals.map(dual => -dual))
  for at, price in @prices.values { net_prices[at] += price }
  net_prices
}

// Returns what each row's total is worth, which leaves every basic variable a net price of 0.
fn Simplex.duals(self, basis: [Int], inverse: Inverse) -> List<F64> {
  prices = @prices.values
  inverse.row_factors(basis.map(variable => if variable < prices.size {
    prices[variable]
  } else {
    0.0
  }))
}

// Inverts the basic variables' columns.
fn Simplex.invert(self, basis: [Int]) -> Inverse {
  Inverse.of(basis.size, @keys(basis), (row, slot) => @entry(row, basis[slot]))
}

// A seller's loads and total are in no other seller's row, so any that's basic can be the row's
// key. The one with the largest factor is the most accurate.
fn Simplex.keys(self, basis: [Int]) -> List<Key> {
  if @sellers.count == 0 { return [] }
  offers = @prices.values.size
  var keys = List.filled(@sellers.count, Key { row: 0, column: 0, entry: 0.0 })
  for column, variable in basis {
    row = if variable < offers {
      @seller_row(@sellers.of_offer[variable])
    } else {
      variable - offers
    }

    if row < @rows.size { continue }
    entry = @entry(row, variable)
    edit key = keys[row - @rows.size]
    if entry.abs() > key.entry.abs() { key = Key { row, column, entry } }
  }

  keys.retain(key => key.entry != 0)
  keys
}

// Gives the basic variables the values that make every row come to 0.
fn Simplex.place_basic(self, edit variables: [Variable], basis: [Int], inverse: Inverse) {
  for at in basis { variables[at].value = 0.0 }
  var excesses = List<F64>()
  excesses.reserve(basis.size)
  for row, scaled in @rows {
    var excess = -variables[scaled.values.size + row].value
    for at, value in scaled.values { excess += value * variables[at].value }
    excesses.push(excess)
  }

  if @sellers.count > 0 {
    most = @cap_fraction * variables[@total_of(@weight_row())].value
    for total in variables[@total_of(@seller_row(0))..] { excesses.push(most - total.value) }
    for at, weight in @rows[@weight_row()].values {
      excesses[@seller_row(@sellers.of_offer[at])] -= weight * variables[at].value
    }
  }

  for slot, factor in inverse.column_factors(excesses) { variables[basis[slot]].value = -factor }
}

// Makes up a shortfall with the variables that do it most cheaply. Those that aren't enough move to
// the other end of their range, and the one that finishes the job is returned. Returns none if
// all of them together fall short.
fn choose_entering(
  edit variables: [Variable],
  effects: [F64],
  net_prices: [F64],
  shortfall: F64,
) -> Int? {
  var candidates = List<(F64, Int)>()
  candidates.reserve(variables.size)
  for at, variable in variables {
    effect = effects[at]
    can_help = (effect > tolerance and variable.value < variable.high)
      or (effect < -tolerance and variable.value > variable.low)
    if can_help { candidates.push(((net_prices[at] / effect).abs(), at)) }
  }

  var cheapest = Heap.of(candidates, (a, b) => a.0 < b.0), left = shortfall
  while cheapest.pop((a, b) => a.0 < b.0) is some((_, at)) {
    edit variable = variables[at]
    left -= effects[at].abs() * (variable.high - variable.low)
    if left <= tolerance { return at }
    variable.value = if effects[at] > 0 { variable.high } else { variable.low }
  }

  none
}

const two_to_60 = 1_152_921_504_606_846_976

// Scales the weights up as far as the exact bound's 128 bits allow, and makes them whole numbers.
// The bound has no use for that of the row that weighs the loads, since it holds for any purchase.
fn Simplex.whole_weights(self, bill: F64, duals: [F64]) -> Weights {
  weights = List.filled_by(@rows.size, row => duals[row] / @rows[row].scale)

  // The exact rows for the sellers count hundredths of a percent.
  sellers = duals[@rows.size..].map(dual => dual / (F64(whole_share) * @rows[@weight_row()].scale))
  var reach = bill * @prices.reach
  for row, weight in weights { reach += weight.abs() * @rows[row].reach }
  for row, least in @least { reach += (weights[row] * least).abs() }
  for weight in sellers {
    reach += weight.abs() * F64(whole_share) * @rows[@weight_row()].reach
  }

  // A basis that can't be inverted leaves no usable weights. Those of 0 show nothing.
  if not (0 < reach < F64.infinity()) {
    return Weights {
      bill: 0,
      rows: @least.map(_ => Weight(0)),
      count: 0,
      sellers: sellers.map(_ => Weight(0)),
    }
  }

  factor = F64(two_to_60) * F64(two_to_60) / reach
  Weights {
    bill: Weight(to_whole(bill * factor)),
    rows: weights[..@least.size].map(weight => Weight(to_whole(max(weight, 0.0) * factor))),
    count: to_whole(weights[@least.size] * factor),
    sellers: sellers.map(weight => Weight(to_whole(max(weight, 0.0) * factor))),
  }
}

fn to_whole(number: F64) -> i128 {
  high = (number / F64(two_to_60)).to_int() else panic("a weight has at most 121 bits")
  low = (number - F64(high) * F64(two_to_60)).to_int() else panic("the rest has at most 60 bits")
  i128(high) * two_to_60 + low
}
