// The cap on each seller's share, as the search sees it.
//
// It's like a row for each seller. But a row has a number for every offer, so with many sellers
// those would be far too large to write out.
import ./problem { exact_total, total }
import ./sellers { Sellers, only_from }

// No seller supplies more than `share` ten-thousandths of the loads' total weight.
pub data Cap { share: Int, per_load: List<Int>, sellers: Sellers }
  where per_load.size == sellers.of_offer.size

pub spec fn is_under(cap: Cap, loads: [Int]) -> Bool {
  every seller in 0..cap.sellers.count {
    10_000 * exact_total(only_from(cap.sellers, seller, cap.per_load), loads)
      <= cap.share * exact_total(cap.per_load, loads)
  }
}

pub fn Cap.allows(self, loads: [Int]) -> Bool {
  require loads.size == @per_load.size
  claim result == is_under(self, loads)

  most = @share * total(@per_load, loads)
  @sellers.totals(@per_load, loads).all(supplied => 10_000 * supplied <= most)
}
