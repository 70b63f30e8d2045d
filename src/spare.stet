// Leaves out the free loads that a blend can do without. They add nothing to the bill, so the
// search and the old buyer have no reason to avoid them.
import ./cap { is_under }
import ./problem { Problem, exact_total, is_blend, total, total_of_first }
import ./sellers { only_from }

// Whether one of an offer's free loads, or all of them, could be left out of a blend.
pub spec fn has_spare(problem: Problem, loads: [Int], offer: Int) -> Bool {
  0 <= offer < loads.size
    and problem.prices.get(offer) == 0
    and loads[offer] > 0
    and (is_blend(problem, loads.with_item_at(offer, loads[offer] - 1))
      or is_blend(problem, loads.with_item_at(offer, 0)))
}

pub fn leave_out(problem: Problem, loads: [Int]) -> List<Int> {
  proved require is_blend(problem, loads)
  claim is_blend(problem, result)
  claim exact_total(problem.prices, result) == exact_total(problem.prices, loads)
  claim every offer in 0..result.size { not has_spare(problem, result, offer) }

  offers = List.filled_by(loads.size, offer => offer)
  var free = offers.filter(offer => problem.prices[offer] == 0), tally = Tally.of(problem, loads)

  // Fewer loads from one offer can make room to take fewer from another, so this goes round until
  // nothing changes.
  loop {
    invariant tally.is_blend_with_bill_of(problem, loads)
    invariant every offer in free { 0 <= offer < loads.size and problem.prices[offer] == 0 }
    invariant every offer in 0..loads.size {
      if problem.prices[offer] == 0 and tally.loads[offer] > 0 { free.has(offer) }
    }

    free.retain(offer => tally.loads[offer] > 0)
    var has_changed = false
    for done, offer in free {
      invariant has_changed or every at in free[..done] { not has_spare(problem, tally.loads, at) }

      if tally.thin_out(problem, offer) { has_changed = true }
    }

    if not has_changed { return tally.loads }
  }
}

// A purchase with its running totals, so that trying a change doesn't take a pass over every offer.
type Tally {
  loads: List<Int>,
  in_rows: List<i128>,

  // These are only kept under a cap.
  weight: i128 = 0,
  by_seller: List<i128> = [],
}

spec fn Tally.adds_up(self, problem: Problem) -> Bool {
  @loads.size == problem.prices.size
    and @in_rows.size == problem.rows.size
    and (every at in 0..@in_rows.size {
      @in_rows[at] == exact_total(problem.rows[at].per_load, @loads)
    })
    and (problem.cap is not some(cap)
      or (@weight == exact_total(cap.per_load, @loads)
        and @by_seller.size == cap.sellers.count
        and every seller in 0..cap.sellers.count {
          @by_seller[seller] == exact_total(only_from(cap.sellers, seller, cap.per_load), @loads)
        }))
}

spec fn Tally.is_blend_with_bill_of(self, problem: Problem, loads: [Int]) -> Bool {
  @adds_up(problem)
    and is_blend(problem, @loads)
    and exact_total(problem.prices, @loads) == exact_total(problem.prices, loads)
}

fn Tally.of(problem: Problem, loads: [Int]) -> Tally {
  require loads.size == problem.prices.size
  claim result.loads == loads and result.adds_up(problem)

  in_rows = problem.rows.map(row => total(row.per_load, loads))
  cap = problem.cap else return Tally { loads, in_rows }
  by_seller = cap.sellers.totals(cap.per_load, loads)
  Tally { loads, in_rows, weight: total(cap.per_load, loads), by_seller }
}

// Leaves out all of an offer's loads, or else twice as many at each try. Returns whether any went.
fn Tally.thin_out(edit self, problem: Problem, offer: Int) -> Bool {
  proved require @adds_up(problem), is_blend(problem, @loads)
  proved require 0 <= offer < @loads.size, problem.prices[offer] == 0
  claim @is_blend_with_bill_of(problem, old @loads)
  claim every at in 0..@loads.size { @loads[at] <= (old @loads)[at] }
  claim result or (@loads == old @loads and not has_spare(problem, @loads, offer))

  if @lower(problem, offer, 0) { return true }
  var step = 1
  while step < @loads[offer] and @lower(problem, offer, @loads[offer] - step) { step *= 2 }
  step > 1
}

// Lowers an offer's loads, if that leaves a blend. Returns whether it did.
fn Tally.lower(edit self, problem: Problem, offer: Int, to: Int) -> Bool {
  proved require @adds_up(problem), is_blend(problem, @loads)
  proved require 0 <= offer < @loads.size, problem.prices[offer] == 0, 0 <= to <= @loads[offer]
  claim @is_blend_with_bill_of(problem, old @loads)
  claim result == is_blend(problem, (old @loads).with_item_at(offer, to))
  claim @loads == if result { (old @loads).with_item_at(offer, to) } else { old @loads }

  had = @loads[offer]
  @set(problem, offer, to)
  if problem.terms[offer].allow(to) and @meets_limits(problem) { return true }
  @set(problem, offer, had)
  false
}

fn Tally.set(edit self, problem: Problem, offer: Int, to: Int) {
  proved require @adds_up(problem), 0 <= offer < @loads.size
  claim @loads == (old @loads).with_item_at(offer, to) and @adds_up(problem)

  prove every per_load: List<Int> {
    if per_load.size == @loads.size {
      exact_total(per_load, @loads.with_item_at(offer, to))
        == exact_total(per_load, @loads) + (to - @loads[offer]) * per_load[offer]
    }
  } by {
    if per_load.size == @loads.size { total_after_change(per_load, @loads, offer, to, @loads.size) }
  }

  change = i128(to - @loads[offer])
  @loads[offer] = to
  for at, row in problem.rows { @in_rows[at] += change * row.per_load[offer] }
  if problem.cap is some(cap) {
    @weight += change * cap.per_load[offer]
    @by_seller[cap.sellers.of_offer[offer]] += change * cap.per_load[offer]
  }
}

fn Tally.meets_limits(self, problem: Problem) -> Bool {
  proved require @adds_up(problem)
  claim result
    == ((every row in problem.rows { exact_total(row.per_load, @loads) >= row.least })
      and (problem.cap is not some(cap) or is_under(cap, @loads)))

  (every at in 0..@in_rows.size { @in_rows[at] >= problem.rows[at].least })
    and (problem.cap is not some(cap) or cap.allows_totals(@by_seller, @weight))
}

proof fn total_after_change(per_load: [Int], loads: [Int], offer: Int, to: Int, offers: Int) {
  require per_load.size == loads.size, 0 <= offers <= loads.size, 0 <= offer < loads.size
  claim total_of_first(offers, per_load, loads.with_item_at(offer, to))
    == total_of_first(offers, per_load, loads)
      + if offer < offers { (to - loads[offer]) * per_load[offer] } else { 0 }

  if offers > 0 { total_after_change(per_load, loads, offer, to, offers - 1) }
}
