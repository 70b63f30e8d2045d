// Finds which limit stands in the way of a blend, by deciding again with each one left out in turn.
import system
import ./market { Lot }
import ./plan { Verdict }
import ./recipe { Limit, Recipe }
import ./rules { all_but, bill, is_valid, optional_limits }

// The verdict on the rest of a recipe, when one limit is left out.
pub data Trial { left_out: Limit, verdict: Verdict }

// Whether a trial's blend keeps all of the recipe but its limit, and no purchase that does so
// contradicts its verdict.
pub spec fn is_true(one: Trial, lots: [Lot], recipe: Recipe) -> Bool {
  rest = all_but(one.left_out, recipe)
  match one.verdict {
    :cheapest(blend) => is_priced(one, lots)
      and is_valid(lots, rest, blend.loads)
      and every loads: List<Int> {
        if is_valid(lots, rest, loads) { blend.cents <= bill(lots, loads) }
      }
    :best_so_far(blend, _) => is_priced(one, lots) and is_valid(lots, rest, blend.loads)
    :undecided => true
    :impossible => every loads: List<Int> { not is_valid(lots, rest, loads) }
  }
}

pub spec fn is_priced(one: Trial, lots: [Lot]) -> Bool {
  one.verdict is not (:cheapest(blend) | :best_so_far(blend, _))
    or blend.cents == bill(lots, blend.loads)
}

// Whether there's one true trial for each limit that could be left out, in order.
pub spec fn are_trials_of(trials: [Trial], lots: [Lot], recipe: Recipe) -> Bool {
  trials.map(one => one.left_out) == optional_limits(recipe)
    and every one in trials { is_true(one, lots, recipe) }
}

// Each search may take `max_nodes` branches, as a run without that limit would.
pub fn without_each_limit(lots: [Lot], recipe: Recipe, max_nodes: Int) -> List<Trial> {
  require max_nodes >= 0
  claim are_trials_of(result, lots, recipe)

  var trials = List<Trial>()
  for left_out in Limit.all {
    rest = recipe.without(left_out) else continue
    verdict = plan.decide(lots, rest, blend_to_beat(lots, rest, left_out), max_nodes)
    trials.push(Trial { left_out, verdict })
  }

  trials
}

// The run's answer is already settled, so a failure here mustn't change it. A search is just as
// sound with no blend to beat.
fn blend_to_beat(lots: [Lot], rest: Recipe, left_out: Limit) -> List<Int> {
  market.old_purchase(lots.map(lot => lot.offer), rest) catch e {
    cause = system.unquoted_line(market.explain(e))
    Log.line("wastepaper: without {left_out.option}, the old Python module {cause}")
    []
  }
}
