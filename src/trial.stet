// Finds which limit stands in the way of a blend, by deciding again with each one left out in turn.
import system
import ./market { Lot }
import ./plan { Verdict }
import ./recipe { Limit, Recipe }

// The verdict on the rest of a recipe, when one limit is left out.
pub data Trial { left_out: Limit, verdict: Verdict }

// Each search may take `max_nodes` branches, as a run without that limit would.
pub fn without_each_limit(lots: [Lot], recipe: Recipe, max_nodes: Int) -> List<Trial> {
  require max_nodes >= 0

  var trials = List<Trial>()
  for left_out in Limit.all {
    rest = recipe.without(left_out) else continue
    verdict = plan.decide(lots, rest, blend_to_beat(lots, rest, left_out), max_nodes)
    trials.push(Trial { left_out, verdict })
  }

  trials
}

// The run's answer is already settled, so a failure here mustn't change it. A search is just as
// sound with no blend to beat.
fn blend_to_beat(lots: [Lot], rest: Recipe, left_out: Limit) -> List<Int> {
  market.old_purchase(lots.map(lot => lot.offer), rest) catch e {
    cause = system.unquoted_line(market.explain(e))
    Log.line("wastepaper: without {left_out.option}, the old Python module {cause}")
    []
  }
}
