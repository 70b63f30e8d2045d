// Every seller's menu of bundles, and what a choice of one from each has to add up to.
import ./bundle { Menu }
import ./cap { Cap }
import ./per_row { PerRow }
import ./problem { Range }

pub data Catalog { menus: List<Menu>, least: PerRow<F64>, cap: Cap }

// What a blend has to weigh, for a seller that's on this ceiling to be under the cap.
pub fn Catalog.least_weight(self, ceiling: F64) -> F64 {
  max(@least.weight, @cap.weight_needed_for(ceiling))
}

// Returns the part of each menu that's under a ceiling, and not so light that the other sellers
// couldn't make up the weight. For an even split, that's just the bundles right on the ceiling.
pub fn Catalog.usable_bundles(self, ceiling: F64) -> List<Range> {
  heaviest = @menus.map(menu => menu.under(ceiling).size - 1)
  var excess = -@least_weight(ceiling)
  for seller, menu in @menus { excess += menu.bundles[heaviest[seller]].weight() }
  List.filled_by(@menus.size, seller => {
    (bundles, high) = (@menus[seller].bundles, heaviest[seller])
    lightest = bundles[high].weight() - excess
    Range { low: bundles[..high].partition_point(bundle => bundle.weight() < lightest), high }
  })
}

// Takes the position of a bundle on each menu, and returns the loads from each offer.
pub fn Catalog.loads(self, picks: [Int]) -> List<Int> {
  var loads = @cap.per_load.map(_ => 0)
  for seller, menu in @menus {
    for line, offer in menu.offers { loads[offer] = menu.bundles[picks[seller]].loads[line] }
  }

  loads
}
