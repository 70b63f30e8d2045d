// Turns a recipe's limits into the search's rows. The cap has no row here, and is in cap.stet.
import ./market { Lot }
import ./problem { Row, exact_total, total_of_mix }
import ./recipe { Recipe }
import ./rules
import ./units { dry_units_per_kilogram }

spec fn holds(row: Row, loads: [Int]) -> Bool { exact_total(row.per_load, loads) >= row.least }

pub fn of_recipe(lots: [Lot], recipe: Recipe) -> List<Row> {
  claim every row in result { row.per_load.size == lots.size }
  claim every loads: List<Int> {
    if loads.size == lots.size {
      (every row in result { holds(row, loads) })
        == rules.meets_limits(lots, rules.all_but(:max_seller_share, recipe), loads)
    }
  }

  delivered = lots.map(lot => lot.offer.tonnes_per_load.units)
  water = lots.map(lot => lot.offer.tonnes_per_load.units * lot.offer.moisture.units)
  dry = lots.map(lot => lot.dry.units)
  strong_fiber = lots.map(lot => lot.dry.units * lot.offer.strong_fiber.units)
  contamination = lots.map(lot => lot.dry.units * lot.offer.contamination.units)
  prove dry == rules.dry_weights(lots)
  prove strong_fiber == rules.strong_fiber_weights(lots)
  prove contamination == rules.contamination_weights(lots)

  if_set: List<Row?> = [
    Row { per_load: dry, least: recipe.min_dry.units * dry_units_per_kilogram },
    recipe.max_dry.map(most => total_at_most(dry, most.units * dry_units_per_kilogram)),
    recipe.min_strong_fiber.map(least => share_at_least(strong_fiber, dry, least.units)),
    recipe.max_contamination.map(most => share_at_most(contamination, dry, most.units)),
    recipe.max_moisture.map(most => share_at_most(water, delivered, most.units)),
  ]
  if_set.filter_map(row => row)
}

fn total_at_most(per_load: [Int], most: Int) -> Row {
  claim result.per_load.size == per_load.size
  claim every loads: List<Int> {
    if loads.size == per_load.size {
      holds(result, loads) == (exact_total(per_load, loads) <= most)
    }
  } by {
    if loads.size == per_load.size {
      total_of_mix(result.per_load, -1, per_load, 0, per_load, loads, loads.size)
    }
  }

  Row { per_load: per_load.map(amount => -amount), least: -most }
}

// A part is a load's weight times its own share. The row has each load's margin over the limit, and
// holds when the margins add up to 0 or more, which needs no division.
fn share_at_least(parts: [Int], weights: [Int], least: Int) -> Row {
  require parts.size == weights.size
  claim result.per_load.size == parts.size
  claim every loads: List<Int> {
    if loads.size == parts.size {
      holds(result, loads) == (exact_total(parts, loads) >= least * exact_total(weights, loads))
    }
  } by {
    if loads.size == parts.size {
      total_of_mix(result.per_load, 1, parts, -least, weights, loads, loads.size)
    }
  }

  Row { per_load: List.filled_by(parts.size, at => parts[at] - least * weights[at]), least: 0 }
}

fn share_at_most(parts: [Int], weights: [Int], most: Int) -> Row {
  require parts.size == weights.size
  claim result.per_load.size == parts.size
  claim every loads: List<Int> {
    if loads.size == parts.size {
      holds(result, loads) == (exact_total(parts, loads) <= most * exact_total(weights, loads))
    }
  } by {
    if loads.size == parts.size {
      total_of_mix(result.per_load, -1, parts, most, weights, loads, loads.size)
    }
  }

  Row { per_load: List.filled_by(parts.size, at => most * weights[at] - parts[at]), least: 0 }
}
