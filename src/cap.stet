// The cap on each seller's share, as the search sees it.
//
// It's like a row for each seller. But a row has a number for every offer, so with many sellers
// those would be far too large to write out.
part proofs/cap

import ./bound { Weight }
import ./problem { exact_total, total, total_of_mix }
import ./sellers { Sellers, only_from }
import ./units { whole_share }

// No seller supplies more than `share`, out of `whole_share`, of the loads' total weight.
pub data Cap { share: Int, per_load: List<Int>, sellers: Sellers }
  where per_load.size == sellers.of_offer.size

pub spec fn is_under(cap: Cap, loads: [Int]) -> Bool {
  every seller in 0..cap.sellers.count {
    whole_share * exact_total(only_from(cap.sellers, seller, cap.per_load), loads)
      <= cap.share * exact_total(cap.per_load, loads)
  }
}

pub fn Cap.allows(self, loads: [Int]) -> Bool {
  require loads.size == @per_load.size
  claim result == is_under(self, loads)

  most = @share * total(@per_load, loads)
  @sellers.totals(@per_load, loads).all(supplied => whole_share * supplied <= most)
}

// Adds up the sellers' rows, each times its weight. A row has what each load does for the room that
// its seller has under the cap.
pub fn Cap.weighted_row(self, weights: [Weight]) -> List<i128> {
  require weights.size == @sellers.count
  claim result.size == @per_load.size
  claim every loads: List<Int> {
    if loads.size == @per_load.size and is_under(self, loads) { exact_total(result, loads) >= 0 }
  } by {
    if loads.size == @per_load.size and is_under(self, loads) {
      first_rows_hold(self, weights, loads, weights.size)
    }
  }

  for_all = @share * weights.sum(weight => i128(weight))
  List.filled_by(
    @per_load.size,
    at => @per_load[at] * (for_all - whole_share * weights[@sellers.of_offer[at]]),
  )
}
