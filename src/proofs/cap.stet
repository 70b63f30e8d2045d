// Shows that a purchase that's under the cap meets any weighted sum of the sellers' rows.
part of cap

spec fn seller_row(cap: Cap, seller: Int) -> [Int] {
  range_list(0, cap.per_load.size).map(at => {
    cap.share * cap.per_load[at] - whole_share * only_from(cap.sellers, seller, cap.per_load)[at]
  })
}

// The weighted sum of the first `count` sellers' rows.
spec fn first_rows(cap: Cap, weights: [Weight], count: Int) -> [Int] {
  if not (0 <= count <= weights.size) { return [] }
  range_list(0, cap.per_load.size).map(at => {
    seller = cap.sellers.of_offer[at]
    own = if seller < count { weights[seller] } else { 0 }
    cap.per_load[at] * (cap.share * weights[..count].sum() - whole_share * own)
  })
}

proof fn first_rows_hold(cap: Cap, weights: [Weight], loads: [Int], count: Int) {
  require loads.size == cap.per_load.size,
    weights.size == cap.sellers.count,
    0 <= count <= weights.size
  require is_under(cap, loads)
  claim exact_total(first_rows(cap, weights, count), loads) >= 0

  sum = first_rows(cap, weights, count)
  if count == 0 {
    total_of_mix(sum, 0, sum, 0, sum, loads, loads.size)
  } else {
    last = count - 1
    row = seller_row(cap, last)
    own = only_from(cap.sellers, last, cap.per_load)
    first_rows_hold(cap, weights, loads, last)
    total_of_mix(row, cap.share, cap.per_load, -whole_share, own, loads, loads.size)
    prove exact_total(row, loads) >= 0
    prove weights[..count].sum() == weights[..last].sum() + weights[last]
    total_of_mix(sum, 1, first_rows(cap, weights, last), weights[last], row, loads, loads.size)
  }
}
