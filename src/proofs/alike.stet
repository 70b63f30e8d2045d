// Shows that no blend is cheaper than every orderly one, so a search may leave out the others.
part of alike

// While a blend isn't orderly, one of its loads can be bought from a preferred offer instead.
pub proof fn some_orderly_blend_is_no_dearer(problem: Problem, loads: [Int]) {
  require is_blend(problem, loads)
  claim any orderly: List<Int> {
    is_orderly(problem, orderly)
      and exact_total(problem.prices, orderly) <= exact_total(problem.prices, loads)
  }

  // Each move lowers the bill, or else takes a load to an earlier line.
  decreases (exact_total(problem.prices, loads), exact_total(range_list(0, loads.size), loads))

  prove every first in 0..loads.size {
    every second in 0..loads.size {
      if is_preferred(problem, first, second)
          and loads[second] > problem.terms[second].least
          and loads[first] < problem.offered[first] {
        any orderly: List<Int> {
          is_orderly(problem, orderly)
            and exact_total(problem.prices, orderly) <= exact_total(problem.prices, loads)
        }
      }
    }
  } by {
    if is_preferred(problem, first, second)
        and loads[second] > problem.terms[second].least
        and loads[first] < problem.offered[first] {
      moving_keeps_a_blend(problem, loads, second, first)
      total_after_move(problem.prices, loads, second, first, loads.size)
      total_is_not_negative(problem.prices, moved(loads, second, first), loads.size)
      some_orderly_blend_is_no_dearer(problem, moved(loads, second, first))
    }
  }
}

spec fn moved(loads: [Int], from: Int, to: Int) -> [Int] {
  range_list(0, loads.size).map(at => if at == from {
    loads[at] - 1
  } else if at == to {
    loads[at] + 1
  } else {
    loads[at]
  })
}

// The load that's moved counts the same in every row, so no row's total changes.
proof fn moving_keeps_a_blend(problem: Problem, loads: [Int], from: Int, to: Int) {
  require is_blend(problem, loads), is_preferred(problem, to, from)
  require loads[from] > problem.terms[from].least, loads[to] < problem.offered[to]
  claim is_blend(problem, moved(loads, from, to))

  prove every row in problem.rows {
    exact_total(row.per_load, moved(loads, from, to)) == exact_total(row.per_load, loads)
  } by {
    total_after_move(row.per_load, loads, from, to, loads.size)
  }
}

proof fn total_after_move(per_load: [Int], loads: [Int], from: Int, to: Int, offers: Int) {
  require per_load.size == loads.size, 0 <= offers <= loads.size, from >= 0, to >= 0, from != to
  claim total_of_first(offers, per_load, moved(loads, from, to))
    == total_of_first(offers, per_load, loads)
      - (if from < offers { per_load[from] } else { 0 })
      + (if to < offers { per_load[to] } else { 0 })

  if offers > 0 { total_after_move(per_load, loads, from, to, offers - 1) }
}

proof fn total_is_not_negative(per_load: [Int], loads: [Int], offers: Int) {
  require per_load.size == loads.size, 0 <= offers <= loads.size
  require every at in 0..loads.size { per_load[at] >= 0 and loads[at] >= 0 }
  claim total_of_first(offers, per_load, loads) >= 0

  if offers > 0 { total_is_not_negative(per_load, loads, offers - 1) }
}
