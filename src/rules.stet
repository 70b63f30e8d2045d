// What it means for a purchase to be allowed, for the claims to use. It's written from the offers'
// own figures, in exact arithmetic, and calls none of the program's code.
//
// A weight counts kilograms and a share hundredths of a percent, so a whole is 10,000.
import ./market { Lot }
import ./offer { Offer }
import ./problem { exact_total }
import ./recipe { Limit, Recipe }

// Whole loads, and no more than each seller offers.
pub spec fn is_on_offer(lots: [Lot], loads: [Int]) -> Bool {
  loads.size == lots.size and every at in 0..loads.size { 0 <= loads[at] <= lots[at].offer.loads }
}

pub spec fn keeps_contracts(lots: [Lot], loads: [Int]) -> Bool {
  loads.size == lots.size
    and every at in 0..loads.size { loads[at] >= (lots[at].offer.contracted else 0) }
}

pub spec fn keeps_min_orders(lots: [Lot], loads: [Int]) -> Bool {
  loads.size == lots.size and every at in 0..loads.size {
    loads[at] == 0 or loads[at] >= (lots[at].offer.min_order else 0)
  }
}

pub spec fn bill(lots: [Lot], loads: [Int]) -> Int {
  exact_total(lots.map(lot => lot.offer.price_per_load.units), loads)
}

pub spec fn meets_limits(lots: [Lot], recipe: Recipe, loads: [Int]) -> Bool {
  delivered = exact_total(delivered_weights(lots), loads)
  dry = exact_total(dry_weights(lots), loads)
  strong_fiber = exact_total(strong_fiber_weights(lots), loads)
  contamination = exact_total(contamination_weights(lots), loads)
  water = exact_total(water_weights(lots), loads)

  dry >= recipe.min_dry.units * 10_000
    and (recipe.max_dry is not some(most) or dry <= most.units * 10_000)
    and (recipe.min_strong_fiber is not some(least) or strong_fiber >= least.units * dry)
    and (recipe.max_contamination is not some(most) or contamination <= most.units * dry)
    and (recipe.max_moisture is not some(most) or water <= most.units * delivered)
    and (recipe.max_seller_share is not some(most) or keeps_cap(lots, most.units, loads))
}

pub spec fn keeps_cap(lots: [Lot], share: Int, loads: [Int]) -> Bool {
  every lot in lots {
    dry_from(lot.offer.seller, lots, loads) * 10_000
      <= share * exact_total(dry_weights(lots), loads)
  }
}

// The dry weight that's bought from all of the lines with exactly this seller.
pub spec fn dry_from(seller: [u8], lots: [Lot], loads: [Int]) -> Int {
  exact_total(dry_weights_from(seller, lots), loads)
}

pub spec fn is_valid(lots: [Lot], recipe: Recipe, loads: [Int]) -> Bool {
  is_on_offer(lots, loads)
    and keeps_contracts(lots, loads)
    and keeps_min_orders(lots, loads)
    and meets_limits(lots, recipe, loads)
}

// Whether a purchase would still be valid without one of its free loads, or a whole line of them.
pub spec fn has_spare_free_loads(lots: [Lot], recipe: Recipe, loads: [Int]) -> Bool {
  loads.size == lots.size and any at in 0..loads.size {
    lots[at].offer.price_per_load.units == 0
      and loads[at] > 0
      and (is_valid(lots, recipe, loads.with_item_at(at, loads[at] - 1))
        or is_valid(lots, recipe, loads.with_item_at(at, 0)))
  }
}

// The limits that are set and could be left out, in the order that the report has them.
pub spec fn optional_limits(recipe: Recipe) -> List<Limit> {
  if_set(:max_dry, recipe.max_dry is not none)
    + if_set(:min_strong_fiber, recipe.min_strong_fiber is not none)
    + if_set(:max_contamination, recipe.max_contamination is not none)
    + if_set(:max_moisture, recipe.max_moisture is not none)
    + if_set(:max_seller_share, recipe.max_seller_share is not none)
}

spec fn if_set(limit: Limit, is_set: Bool) -> List<Limit> {
  if is_set { [limit] } else { [] }
}

// All of a recipe but one limit.
pub spec fn all_but(limit: Limit, recipe: Recipe) -> Recipe {
  Recipe {
    min_dry: recipe.min_dry,
    max_dry: if limit is :max_dry { none } else { recipe.max_dry },
    min_strong_fiber: if limit is :min_strong_fiber { none } else { recipe.min_strong_fiber },
    max_contamination: if limit is :max_contamination { none } else { recipe.max_contamination },
    max_moisture: if limit is :max_moisture { none } else { recipe.max_moisture },
    max_seller_share: if limit is :max_seller_share { none } else { recipe.max_seller_share },
  }
}

// These are for one load of each lot. Each share that a weight is multiplied by makes its units
// 10,000 times finer.
pub spec fn delivered_weights(lots: [Lot]) -> [Int] {
  lots.map(lot => lot.offer.tonnes_per_load.units)
}

pub spec fn water_weights(lots: [Lot]) -> [Int] {
  lots.map(lot => lot.offer.tonnes_per_load.units * lot.offer.moisture.units)
}

pub spec fn dry_weights(lots: [Lot]) -> [Int] { lots.map(lot => dry_weight(lot.offer)) }

pub spec fn dry_weights_from(seller: [u8], lots: [Lot]) -> [Int] {
  lots.map(lot => if lot.offer.seller == seller { dry_weight(lot.offer) } else { 0 })
}

pub spec fn strong_fiber_weights(lots: [Lot]) -> [Int] {
  lots.map(lot => dry_weight(lot.offer) * lot.offer.strong_fiber.units)
}

pub spec fn contamination_weights(lots: [Lot]) -> [Int] {
  lots.map(lot => dry_weight(lot.offer) * lot.offer.contamination.units)
}

pub spec fn dry_weight(offer: Offer) -> Int {
  offer.tonnes_per_load.units * (10_000 - offer.moisture.units)
}
