// A purchase of whole loads, and how it stands against a recipe. All of the arithmetic is exact.
import ./market { Lot }
import ./problem { exact_total }
import ./recipe { Limit, Recipe }
import ./rules
import ./standing {
  Standing, goes_before, is_ranking, missed, most_from_one_seller, standing, supplied_by_sellers,
  top_seller, top_seller_decides_the_cap, valid_meets_every_limit,
}
import ./units { dry_units_per_kilogram, whole_share }

pub type Blend {
  pub readonly loads: List<Int>,  // from each lot
  pub readonly cents: i128,
  pub readonly kilograms: i128,  // as delivered
  pub readonly dry: i128,        // in units of DryTonnes
  pub readonly keeps_min_orders: Bool,

  // The seller that supplies the most dry weight, or the first in the file of those that tie.
  pub readonly top_seller: Text,
  top_seller_dry: i128,

  // These are weights multiplied by hundredths of a percent.
  strong_fiber: i128,
  contamination: i128,
  moisture: i128,
}

fn total(lots: [Lot], loads: [Int], per_load: fn(Lot) -> Int) -> i128 {
  problem.total(lots.map(per_load), loads)
}

// Returns, for each lot, the dry weight that its seller supplies from all lots.
fn supplies(lots: [Lot], loads: [Int]) -> List<i128> {
  require loads.size == lots.size
  claim result == supplied_by_sellers(lots, loads)

  sellers = market.sellers_of(lots)
  totals = sellers.totals(lots.map(lot => lot.dry.units), loads)
  sellers.of_offer.map(seller => totals[seller])
}

fn top_supply(lots: [Lot], loads: [Int]) -> (Text, i128) {
  require loads.size == lots.size
  claim result.0 == top_seller(lots, loads) and result.1 == most_from_one_seller(lots, loads)

  supplied = supplies(lots, loads)
  top = supplied.find_max_by(dry => dry) else return ("", 0)
  (lots[top].offer.seller, supplied[top])
}

pub fn Blend.of(lots: [Lot], loads: [Int]) -> Blend {
  require loads.size == lots.size
  claim result.loads == loads and adds_up(result, lots)

  prove lots.map(lot => lot.dry.units) == rules.dry_weights(lots)
  prove lots.map(lot => lot.dry.units * lot.offer.strong_fiber.units)
    == rules.strong_fiber_weights(lots)
  prove lots.map(lot => lot.dry.units * lot.offer.contamination.units)
    == rules.contamination_weights(lots)
  (top_name, top_dry) = top_supply(lots, loads)
  Blend {
    loads,
    cents: total(lots, loads, lot => lot.offer.price_per_load.units),
    kilograms: total(lots, loads, lot => lot.offer.tonnes_per_load.units),
    dry: total(lots, loads, lot => lot.dry.units),
    keeps_min_orders: every at in 0..loads.size {
      loads[at] == 0 or loads[at] >= (lots[at].offer.min_order else 0)
    },
    top_seller: top_name,
    top_seller_dry: top_dry,
    strong_fiber: total(lots, loads, lot => lot.dry.units * lot.offer.strong_fiber.units),
    contamination: total(lots, loads, lot => lot.dry.units * lot.offer.contamination.units),
    moisture: total(lots, loads, lot => lot.offer.tonnes_per_load.units * lot.offer.moisture.units),
  }
}

// Whether a blend's bill, weights and other facts are those of its loads from these lots.
pub spec fn adds_up(blend: Blend, lots: [Lot]) -> Bool {
  blend.cents == rules.bill(lots, blend.loads)
    and blend.kilograms == exact_total(rules.delivered_weights(lots), blend.loads)
    and blend.dry == exact_total(rules.dry_weights(lots), blend.loads)
    and blend.keeps_min_orders == rules.keeps_min_orders(lots, blend.loads)
    and blend.top_seller == top_seller(lots, blend.loads)
    and blend.top_seller_dry == most_from_one_seller(lots, blend.loads)
    and blend.strong_fiber == exact_total(rules.strong_fiber_weights(lots), blend.loads)
    and blend.contamination == exact_total(rules.contamination_weights(lots), blend.loads)
    and blend.moisture == exact_total(rules.water_weights(lots), blend.loads)
}

// The blend's figure for one limit is the fraction `amount / base`. Like `allowed`, it's in
// kilograms or in hundredths of a percent.
pub data Reading { limit: Limit, allowed: Int, amount: i128, base: i128 }

pub spec fn Reading.exact(self) -> Standing {
  Standing { limit: @limit, allowed: @allowed, amount: @amount, base: @base }
}

// Returns none if the recipe doesn't set this limit.
fn Blend.reading(self, recipe: Recipe, limit: Limit) -> Reading? {
  (amount, base) = match limit {
    :min_dry | :max_dry => (@dry, i128(dry_units_per_kilogram))
    :min_strong_fiber => (@strong_fiber, @dry)
    :max_contamination => (@contamination, @dry)
    :max_moisture => (@moisture, @kilograms)
    :max_seller_share => (whole_share * @top_seller_dry, @dry)
  }

  Reading { limit, allowed: try recipe.allowed(limit), amount, base }
}

fn Blend.readings(self, recipe: Recipe) -> List<Reading> {
  claim in_option_order(result)
  claim every limit: Limit {
    recipe.allowed(limit) is none or any reading in result { reading.limit == limit }
  }

  claim every lots: List<Lot> {
    if adds_up(self, lots) {
      every reading in result {
        standing(lots, recipe, @loads, reading.limit) == reading.exact()
      }
    }
  }

  Limit.all.filter_map(limit => @reading(recipe, limit))
}

spec fn in_option_order(readings: [Reading]) -> Bool {
  every later in 0..readings.size {
    every earlier in 0..later { Int(readings[earlier].limit) < Int(readings[later].limit) }
  }
}

// How far inside its limit the blend is, over `base`. It's negative if the blend misses the limit.
pub fn Reading.room(self) -> i128 {
  excess = @amount - @allowed * @base
  if @limit.is_minimum { excess } else { -excess }
}

pub fn Blend.missed_limits(self, recipe: Recipe) -> List<Limit> {
  // A blend is said to miss the limits, and each one of them, just when it does.
  claim every lots: List<Lot> {
    if adds_up(self, lots) {
      result == missed(lots, recipe, @loads)
        and result.is_empty() == rules.meets_limits(lots, recipe, @loads)
    }
  } by {
    if recipe.max_seller_share is some(share) {
      top_seller_decides_the_cap(lots, share.units, @loads)
    }
  }

  Limit.all.filter(limit => @reading(recipe, limit) is some(reading) and reading.room() < 0)
}

// The room as a share of the limit itself, in millionths, so that limits in different units can be
// ranked. No blend can miss a minimum of 0, so that's last, and a maximum of 0 is only met with no
// room.
fn Reading.rank(self) -> (Bool, i128) {
  if @allowed == 0 { return (@limit.is_minimum, 0) }
  (false, @room() * 1_000_000 / (@allowed * @base))
}

fn by_rank(readings: [Reading]) -> List<Reading> {
  claim is_permutation(result, readings)
  claim if in_option_order(readings) and every reading in readings { reading.exact().is_met() } {
    every later in 0..result.size {
      every earlier in 0..later { goes_before(result[earlier].exact(), result[later].exact()) }
    }
  }

  readings.sorted_by(reading => reading.rank())
}

// Returns a reading for each limit of a recipe that this blend meets.
pub fn Blend.tightest_first(self, recipe: Recipe) -> List<Reading> {
  claim every lots: List<Lot> {
    if adds_up(self, lots) and rules.is_valid(lots, recipe, @loads) {
      is_ranking(lots, recipe, @loads, result.map(reading => reading.exact()))
    }
  } by {
    if rules.is_valid(lots, recipe, @loads) { valid_meets_every_limit(lots, recipe, @loads) }
  }

  by_rank(@readings(recipe))
}
