// The cap on each seller's share, as the search sees it.
//
// It's like a row for each seller. But a row has a number for every offer, so with many sellers
// those would be far too large to write out.
part proofs/cap

import ./bound { Weight }
import ./problem { exact_total, total, total_of_mix }
import ./sellers { Sellers, only_from }
import ./units { whole_share }

// No seller supplies more than `share`, out of `whole_share`, of the loads' total weight.
pub data Cap { share: Int, per_load: List<Int>, sellers: Sellers }
  where per_load.size == sellers.of_offer.size

pub spec fn is_under(cap: Cap, loads: [Int]) -> Bool {
  every seller in 0..cap.sellers.count {
    whole_share * exact_total(only_from(cap.sellers, seller, cap.per_load), loads)
      <= cap.share * exact_total(cap.per_load, loads)
  }
}

pub fn Cap.allows(self, loads: [Int]) -> Bool {
  require loads.size == @per_load.size
  claim result == is_under(self, loads)

  @allows_totals(@sellers.totals(@per_load, loads), total(@per_load, loads))
}

// Takes the weight from each seller, and that from them all.
pub fn Cap.allows_totals(self, by_seller: [i128], weight: i128) -> Bool {
  most = @share * weight
  by_seller.all(supplied => whole_share * supplied <= most)
}

// The most that one seller may supply, in a blend of this weight. This and `weight_needed_for` are
// in floating point, so they're only for guessing.
pub fn Cap.share_of(self, weight: F64) -> F64 { weight * F64(@share) / F64(whole_share) }

// What a blend has to weigh, for one seller to supply this much of it.
pub fn Cap.weight_needed_for(self, supplied: F64) -> F64 {
  F64(whole_share) * supplied / F64(@share)
}

// Takes each seller's row, times its weight, off the net prices of bound.stet. A row has what each
// load does for the room that its seller has under the cap.
pub fn Cap.subtract_rows(self, edit net_prices: [i128], weights: [Weight]) {
  require weights.size == @sellers.count, net_prices.size == @per_load.size
  claim every loads: List<Int> {
    if loads.size == @per_load.size and is_under(self, loads) {
      exact_total(net_prices, loads) <= exact_total(old net_prices, loads)
    }
  } by {
    if loads.size == @per_load.size and is_under(self, loads) {
      first_rows_hold(self, weights, loads, weights.size)
      total_of_mix(
        net_prices,
        1,
        old net_prices,
        -1,
        first_rows(self, weights, weights.size),
        loads,
        loads.size,
      )
    }
  }

  for_all = @share * weights.sum(weight => i128(weight))
  for at, seller in @sellers.of_offer {
    net_prices[at] -= @per_load[at] * (for_all - whole_share * weights[seller])
  }
}
