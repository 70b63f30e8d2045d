// Looks for a blend under a tight cap, where a fractional blend is a poor guide. That puts many
// sellers exactly on the cap, and rounding any one of them moves the cap for all the rest.
//
// So this fixes a ceiling, which is the most weight that any seller may supply. The cap then only
// asks for enough weight in all, and the sellers' bundles of whole loads can be chosen one by one.
// bundle.stet lists the bundles, floors.stet says which ceiling to try next, and penalty.stet
// chooses under it. This file decides how much work they get.
//
// It's all in floating point, and only proposes a purchase, which the search checks exactly.
import random
import ./bundle
import ./cap { Cap }
import ./catalog { Catalog }
import ./floors { Floors }
import ./penalty { Best, Draft }
import ./per_row
import ./problem { Problem }

// Work is counted in bundles that are looked at. For each unit of effort, there's this much of it
// for each offer, which takes about a tenth as long as one branch of the search.
const work_per_offer = 4
const work_per_turn = 8  // besides that of the seller's bundles

// More effort also lists more bundles, as far as these keep them quick and small.
const effort_per_bundle = 32
const max_bundles_per_seller = 512
const max_bundles = 100_000

// A try at a ceiling stiffens its penalties in stages, and raises the floors after each.
const stages = 6
const rounds_per_stage = 20

// Takes the problem's own cap. Returns none if it finds nothing cheaper than `to_beat`.
pub fn propose(
  problem: Problem,
  cap: Cap,
  fractional: [F64],
  effort: Int,
  to_beat: i128?,
) -> List<Int>? {
  rows = per_row.rows_of(problem, cap)
  most = min(max_bundles_per_seller, max_bundles / cap.sellers.count)
  menus = bundle.menus(problem, cap, fractional, count: min(effort / effort_per_bundle, most))
  catalog = Catalog { menus, least: rows.map(row => F64(row.least)), cap }
  scales = penalty.scales(problem.prices, rows)

  var floors = Floors(catalog)
  var best = Best { bill: to_beat.map(bill => F64(bill)) else F64.infinity() }
  var rng = random.new(u64(effort)), work = 0
  while work < effort * work_per_offer * problem.prices.size {
    at = floors.begin_try(best.bill) else break
    var draft = Draft(catalog, floors.ceilings[at].weight, scales, edit rng)
    for _ in 0..stages {
      for _ in 0..rounds_per_stage { draft.run_round(catalog, edit best, edit rng) }
      floors.raise(catalog, draft.worth())
      work += work_of_stage(catalog, floors, draft)
      if floors.ceilings[at].floor >= best.bill { break }
      draft.stiffen()
    }
  }

  catalog.loads(try best.picks)
}

fn work_of_stage(catalog: Catalog, floors: Floors, draft: Draft) -> Int {
  per_round = draft.usable.sum(range => range.high - range.low + work_per_turn)
  highest = floors.ceilings[floors.ceilings.size - 1].weight
  to_raise = floors.ceilings.size + catalog.menus.sum(menu => menu.under(highest).size)
  rounds_per_stage * per_round + to_raise
}
