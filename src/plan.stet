// Decides what to buy: turns a recipe into the search's problem, and its outcome into a verdict.
import ./blend { Blend, adds_up }
import ./cap { Cap, is_under }
import ./market { Lot }
import ./offer { Offer }
import ./problem { Problem, is_blend, trunk_size }
import ./recipe { Recipe }
import ./rows
import ./rules { bill, is_valid }
import ./search
import ./spare
import ./terms { Terms, keeps }

pub type Verdict =
  | cheapest(Blend)
  | best_so_far(Blend, floor: i128)  // The search was cut short. No blend costs less than `floor`.
  | undecided                        // The search was cut short before it found a blend.
  | impossible

// `old_loads` is the old buyer's purchase, which is the one to beat if it meets the recipe.
pub fn decide(lots: [Lot], recipe: Recipe, old_loads: [Int], max_nodes: Int) -> Verdict {
  require max_nodes >= 0

  // A blend is whole loads that are on offer, it keeps our terms with the sellers, it meets every
  // limit, and its bill and weights are right.
  claim if result is :cheapest(blend) | :best_so_far(blend, _) {
    is_valid(lots, recipe, blend.loads)
      and blend.cents == bill(lots, blend.loads)
      and adds_up(blend, lots)
  }

  // We're never told to take free loads that we could do without.
  claim if result is :cheapest(blend) | :best_so_far(blend, _) {
    not rules.has_spare_free_loads(lots, recipe, blend.loads)
  }

  // If the old blend is valid, there's always a blend, and it costs no more.
  claim if is_valid(lots, recipe, old_loads) {
    result is :cheapest(blend) | :best_so_far(blend, _) and blend.cents <= bill(lots, old_loads)
  }

  // No valid purchase contradicts the verdict.
  claim every loads: List<Int> {
    if is_valid(lots, recipe, loads) {
      match result {
        :cheapest(blend) => blend.cents <= bill(lots, loads)
        :best_so_far(_, floor) => floor <= bill(lots, loads)
        :undecided => true
        :impossible => false
      }
    }
  }

  // It only gives up once it has searched all the branches that it may.
  claim search.explore.calls.size <= max_nodes
  claim if result is :best_so_far(_, _) | :undecided { search.explore.calls.size == max_nodes }

  // Some number of branches is always enough to settle it.
  claim if max_nodes >= 2 * trunk_size(lots.map(lot => lot.offer.loads)) {
    result is :cheapest(_) | :impossible
  }

  // A floor is the search's own, and leaves something to save.
  claim if result is :best_so_far(blend, floor) {
    floor < blend.cents and any search.cheapest returned found { found.unsearched == floor }
  }

  given = as_problem(lots, recipe)
  outcome = search.cheapest(given, old_loads, max_nodes)
  found = outcome.best else return if outcome.unsearched is none { :impossible } else { :undecided }
  blend = Blend.of(lots, spare.leave_out(given, found.loads))
  if outcome.unsearched is some(floor) { :best_so_far(blend, floor) } else { :cheapest(blend) }
}

fn as_problem(lots: [Lot], recipe: Recipe) -> Problem {
  claim result.prices == lots.map(lot => lot.offer.price_per_load.units)
  claim result.offered == lots.map(lot => lot.offer.loads)
  claim every loads: List<Int> { is_blend(result, loads) == is_valid(lots, recipe, loads) }

  Problem {
    prices: lots.map(lot => lot.offer.price_per_load.units),
    offered: lots.map(lot => lot.offer.loads),
    terms: lots.map(lot => as_terms(lot.offer)),
    rows: rows.of_recipe(lots, recipe),
    cap: recipe.max_seller_share.map(share => as_cap(lots, share.units)),
  }
}

// A contract commits us to the line, and so to its minimum order.
fn as_terms(offer: Offer) -> Terms {
  contracted = offer.contracted else 0
  min_order = offer.min_order else 0
  Terms { least: if contracted > 0 { max(contracted, min_order) } else { 0 }, min_order }
}

fn as_cap(lots: [Lot], share: Int) -> Cap {
  claim result.per_load.size == lots.size
  claim every loads: List<Int> {
    if loads.size == lots.size {
      is_under(result, loads) == rules.keeps_cap(lots, share, loads)
    }
  }

  prove lots.map(lot => lot.dry.units) == rules.dry_weights(lots)
  Cap { share, per_load: lots.map(lot => lot.dry.units), sellers: market.sellers_of(lots) }
}
