// The ceilings that are still worth a try (see ceiling.stet), each with a floor on its bill.
import ./bundle { Bundle }
import ./catalog { Catalog }
import ./floats { sum_of_products }
import ./per_row { PerRow }

pub data Ceiling {
  weight: F64,
  floor: F64 = 0.0,  // No blend of the catalog's bundles that's under this ceiling costs less.
  tries: Int = 0,
}

pub type Floors { pub readonly ceilings: List<Ceiling> }  // The lightest is first.

// Starts with a ceiling for each weight that a bundle has.
pub fn Floors.new(catalog: Catalog) -> Floors {
  // A ceiling has to allow the contracts, and gains nothing by being below the least order's cap.
  var lowest = catalog.cap.share_of(catalog.least.weight)
  for menu in catalog.menus { lowest = max(lowest, menu.bundles[0].weight()) }
  var weights = catalog.menus.flat_map(menu => menu.bundles.map(one => max(one.weight(), lowest)))
  weights.sort_by(weight => weight)
  weights.dedup()
  var floors = Floors { ceilings: weights.map(weight => Ceiling { weight }) }

  // For an even split, the sellers can't supply enough under any but a few of the ceilings.
  for at, negated in floors.least_sums(catalog, bundle => -bundle.weight()) {
    if -negated < catalog.least_weight(weights[at]) { floors.ceilings[at].floor = F64.infinity() }
  }

  floors
}

// Drops the ceilings that can't beat the bill, and returns the position of the one that may save
// the most for each of its tries. Until there's a bill to beat, that's the one with the fewest
// tries, and then the lowest floor.
pub fn Floors.begin_try(edit self, to_beat: F64) -> Int? {
  @ceilings.retain(ceiling => ceiling.floor < to_beat - 0.5)  // A bill is a whole number of cents.
  at = try @ceilings.find_min_by(ceiling => {
    ((ceiling.floor - to_beat) / F64(1 + ceiling.tries), ceiling.tries, ceiling.floor)
  })

  @ceilings[at].tries += 1
  at
}

// As in bound.stet, any worth that's put on each row's surplus gives a floor. One ceiling's figures
// suit those near it too, so most ceilings are ruled out with no try of their own.
pub fn Floors.raise(edit self, catalog: Catalog, worth: PerRow<F64>) {
  sums = @least_sums(catalog, bundle => bundle.cost - bundle.worth(worth))
  others = sum_of_products(catalog.least.others, row => worth.others[row])
  for at, sum in sums {
    edit ceiling = @ceilings[at]
    floor = sum + worth.weight * catalog.least_weight(ceiling.weight) + others
    ceiling.floor = max(ceiling.floor, floor)
  }
}

// For each ceiling, adds up every seller's least value for a bundle that's under it.
fn Floors.least_sums(self, catalog: Catalog, value: fn(Bundle) -> F64) -> List<F64> {
  var sums = List.filled(@ceilings.size, 0.0)
  highest = @ceilings.last() else return sums
  for menu in catalog.menus {
    var least = value(menu.bundles[0])
    sums[0] += least
    for bundle in menu.under(highest.weight) {
      own = value(bundle)
      if own >= least { continue }
      sums[@ceilings.partition_point(ceiling => ceiling.weight < bundle.weight())] += own - least
      least = own
    }
  }

  for at in 1..sums.size { sums[at] += sums[at - 1] }
  sums
}
