// Shows that the search's rows say just what the recipe says.
part of plan

spec fn exact_margin(lot: Lot, limit: Limit, allowed: Int) -> Int {
  offer = lot.offer
  dry = rules.dry_weight(offer)
  delivered = offer.tonnes_per_load.units
  match limit {
    :min_dry => dry
    :max_dry => -dry
    :min_strong_fiber => dry * offer.strong_fiber.units - allowed * dry
    :max_contamination => allowed * dry - dry * offer.contamination.units
    :max_moisture => allowed * delivered - delivered * offer.moisture.units
    :max_seller_share => 0  // The cap isn't a single row.
  }
}

// The loads' margins for a limit, in terms of the blend's total weights.
spec fn total_margin(lots: [Lot], limit: Limit, allowed: Int, loads: [Int]) -> Int {
  dry = exact_total(rules.dry_weights(lots), loads)
  delivered = exact_total(rules.delivered_weights(lots), loads)
  match limit {
    :min_dry => dry
    :max_dry => -dry
    :min_strong_fiber => exact_total(rules.strong_fiber_weights(lots), loads) - allowed * dry
    :max_contamination => allowed * dry - exact_total(rules.contamination_weights(lots), loads)
    :max_moisture => allowed * delivered - exact_total(rules.water_weights(lots), loads)
    :max_seller_share => 0
  }
}

spec fn meets_limit(lots: [Lot], limit: Limit, allowed: Int, loads: [Int]) -> Bool {
  room = total_margin(lots, limit, allowed, loads)
  match limit {
    :min_dry => room >= allowed * dry_units_per_kilogram
    :max_dry => room >= -allowed * dry_units_per_kilogram
    :min_strong_fiber | :max_contamination | :max_moisture | :max_seller_share => room >= 0
  }
}

proof fn total_of_margins(lots: [Lot], limit: Limit, allowed: Int, margins: [Int], loads: [Int]) {
  require loads.size == lots.size, margins.size == lots.size
  require every at in 0..lots.size { margins[at] == exact_margin(lots[at], limit, allowed) }
  claim exact_total(margins, loads) == total_margin(lots, limit, allowed, loads)

  dry = rules.dry_weights(lots)
  strong_fiber = rules.strong_fiber_weights(lots)
  contamination = rules.contamination_weights(lots)
  delivered = rules.delivered_weights(lots)
  water = rules.water_weights(lots)
  size = loads.size
  match limit {
    :min_dry => total_of_mix(margins, 1, dry, 0, dry, loads, size)
    :max_dry => total_of_mix(margins, -1, dry, 0, dry, loads, size)
    :min_strong_fiber => total_of_mix(margins, 1, strong_fiber, -allowed, dry, loads, size)
    :max_contamination => total_of_mix(margins, -1, contamination, allowed, dry, loads, size)
    :max_moisture => total_of_mix(margins, -1, water, allowed, delivered, loads, size)
    :max_seller_share => total_of_mix(margins, 0, dry, 0, dry, loads, size)
  }
}
