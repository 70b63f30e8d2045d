// How a purchase stands against each limit of a recipe, and which is the tightest, for the claims
// to use. Like rules.stet, it's written from the offers' own figures, and calls none of the
// program's code.
import ./market { Lot }
import ./problem { exact_total, total_of_first }
import ./recipe { Limit, Recipe }
import ./rules

// A limit's value, and the purchase's figure for it, which is the fraction `amount / base`.
pub spec data Standing { limit: Limit, allowed: Int, amount: Int, base: Int }

// Returns none if the recipe doesn't set this limit.
pub spec fn standing(lots: [Lot], recipe: Recipe, loads: [Int], limit: Limit) -> Standing? {
  delivered = exact_total(rules.delivered_weights(lots), loads)
  dry = exact_total(rules.dry_weights(lots), loads)
  strong_fiber = exact_total(rules.strong_fiber_weights(lots), loads)
  contamination = exact_total(rules.contamination_weights(lots), loads)
  water = exact_total(rules.water_weights(lots), loads)
  (allowed, amount, base) = match limit {
    :min_dry => (some(recipe.min_dry.units), dry, 10_000)
    :max_dry => (recipe.max_dry?.units, dry, 10_000)
    :min_strong_fiber => (recipe.min_strong_fiber?.units, strong_fiber, dry)
    :max_contamination => (recipe.max_contamination?.units, contamination, dry)
    :max_moisture => (recipe.max_moisture?.units, water, delivered)
    :max_seller_share =>
      (recipe.max_seller_share?.units, 10_000 * most_from_one_seller(lots, loads), dry)
  }

  Standing { limit, allowed: try allowed, amount, base }
}

// For each line, the dry weight that its seller supplies on all lines.
pub spec fn supplied_by_sellers(lots: [Lot], loads: [Int]) -> [Int] {
  lots.map(lot => rules.dry_from(lot.offer.seller, lots, loads))
}

// Where the largest amount is, or the first of those that tie.
spec fn first_largest(amounts: [Int]) -> Int {
  claim if amounts.size > 0 {
    0 <= result < amounts.size
      and (every amount in amounts { amount <= amounts[result] })
      and every at in 0..result { amounts[at] < amounts[result] }
  }

  last = amounts.size - 1
  if last <= 0 { return 0 }
  earlier = first_largest(amounts[..last])
  if amounts[last] > amounts[earlier] { last } else { earlier }
}

// The seller that supplies the most. Of those that tie, it's the first in the file.
pub spec fn top_seller(lots: [Lot], loads: [Int]) -> [u8] {
  opaque
  if lots.is_empty() { return [] }
  lots[first_largest(supplied_by_sellers(lots, loads))].offer.seller
}

pub spec fn most_from_one_seller(lots: [Lot], loads: [Int]) -> Int {
  opaque
  if lots.is_empty() { return 0 }
  supplied = supplied_by_sellers(lots, loads)
  supplied[first_largest(supplied)]
}

// If the seller that supplies the most is under the cap, they all are.
pub proof fn top_seller_decides_the_cap(lots: [Lot], share: Int, loads: [Int]) {
  claim rules.keeps_cap(lots, share, loads)
    == (10_000 * most_from_one_seller(lots, loads)
      <= share * exact_total(rules.dry_weights(lots), loads))
}

pub spec fn Standing.is_minimum(self) -> Bool { @limit is :min_dry | :min_strong_fiber }

// How far inside the limit the purchase is, over `base`.
pub spec fn Standing.room(self) -> Int {
  if @is_minimum() { @amount - @allowed * @base } else { @allowed * @base - @amount }
}

pub spec fn Standing.is_met(self) -> Bool {
  @allowed >= 0 and @amount >= 0 and @base > 0 and @room() >= 0
}

pub spec fn missed(lots: [Lot], recipe: Recipe, loads: [Int]) -> List<Limit> {
  Limit.all.filter(limit => standing(lots, recipe, loads, limit) is some(one) and one.room() < 0)
}

// The room in whole millionths of the limit. It's none for a minimum of 0, which can't be missed.
pub spec fn Standing.millionths(self) -> Int? {
  if @allowed == 0 and @is_minimum() { return none }
  if @allowed * @base <= 0 { 0 } else { @room() * 1_000_000 / (@allowed * @base) }
}

// The tighter limit goes first, and those that tie are in the order of the options.
pub spec fn goes_before(a: Standing, b: Standing) -> Bool {
  if a.millionths() == b.millionths() { return Int(a.limit) < Int(b.limit) }
  a.millionths() is some(room) and (b.millionths() is not some(other) or room < other)
}

// Whether these are the standings of just the limits that the recipe sets, tightest first.
pub spec fn is_ranking(lots: [Lot], recipe: Recipe, loads: [Int], ranked: [Standing]) -> Bool {
  (every one in ranked { standing(lots, recipe, loads, one.limit) == one })
    and (every limit: Limit {
      standing(lots, recipe, loads, limit) is none or any one in ranked { one.limit == limit }
    })
    and every later in 0..ranked.size {
      every earlier in 0..later { goes_before(ranked[earlier], ranked[later]) }
    }
}

// The buyer is never pointed at the wrong limit: as a share of the limit, none that's listed later
// has less room by as much as a millionth.
pub proof fn no_tighter_limit_is_later(a: Standing, b: Standing) {
  require a.is_met(), b.is_met(), goes_before(a, b), a.allowed > 0, b.allowed > 0

  spec whole_a = a.allowed * a.base
  spec whole_b = b.allowed * b.base
  claim (a.room() * whole_b - b.room() * whole_a) * 1_000_000 < whole_a * whole_b

  millionths = b.room() * 1_000_000 / whole_b
  prove a.room() * 1_000_000 / whole_a <= millionths
  mul_monotonic(a.room() * 1_000_000 + 1, (millionths + 1) * whole_a, whole_b)
}

// A valid purchase has a figure for each limit, with nothing divided by 0, and it's within the
// limit.
pub proof fn valid_meets_every_limit(lots: [Lot], recipe: Recipe, loads: [Int]) {
  require rules.is_valid(lots, recipe, loads)
  claim every limit: Limit {
    standing(lots, recipe, loads, limit) is not some(one) or one.is_met()
  }

  weights_are_in_range(lots, loads, loads.size)
  supply_is_not_negative(lots, loads, top_seller(lots, loads), loads.size)
}

proof fn weights_are_in_range(lots: [Lot], loads: [Int], offers: Int) {
  require rules.is_on_offer(lots, loads), 0 <= offers <= loads.size
  claim total_of_first(offers, rules.dry_weights(lots), loads)
    <= 10_000 * total_of_first(offers, rules.delivered_weights(lots), loads)
  claim total_of_first(offers, rules.strong_fiber_weights(lots), loads) >= 0
  claim total_of_first(offers, rules.contamination_weights(lots), loads) >= 0
  claim total_of_first(offers, rules.water_weights(lots), loads) >= 0

  if offers > 0 { weights_are_in_range(lots, loads, offers - 1) }
}

proof fn supply_is_not_negative(lots: [Lot], loads: [Int], seller: [u8], offers: Int) {
  require rules.is_on_offer(lots, loads), 0 <= offers <= loads.size
  claim total_of_first(offers, rules.dry_weights_from(seller, lots), loads) >= 0

  if offers > 0 { supply_is_not_negative(lots, loads, seller, offers - 1) }
}
