// The slower ways to look for a good blend, and when the search tries each. They only propose a
// purchase, which the search checks in exact arithmetic, so no proof depends on them.
import ./ceiling
import ./problem { Problem }
import ./rounding
import ./simplex { Simplex, Solution }

const branches_per_dive = 64
const first_branch_for_ceilings = 1_024

pub type Guess =
  // Where many loads are nearly alike, the branches with the lowest floors may never get to whole
  // loads. So the search also dives for a blend, at regular intervals.
  | dive
  // Under a cap, a long search also tries ceilings. It does so again, for twice as long, each time
  // that its branches have doubled.
  | ceilings

// `number` counts the search's branches from 1.
pub fn Guess.is_due(self, number: Int) -> Bool {
  match self {
    :dive => number % branches_per_dive == 0
    :ceilings => number >= first_branch_for_ceilings and number.is_power_of_two()
  }
}

// Takes the number of the branch that the search is on, and that branch's fractional blend.
pub fn Guess.propose(
  self,
  problem: Problem,
  simplex: Simplex,
  number: Int,
  solution: Solution,
  to_beat: i128?,
) -> List<Int>? {
  match self {
    :dive => rounding.dive(problem, simplex, solution, seed: u64(number), to_beat: to_beat)
    :ceilings => {
      cap = try problem.cap
      whole = simplex.solve(problem.narrow(problem.region(problem.trunk())), simplex.first_basis())
      ceiling.propose(problem, cap, try whole.loads, effort: number, to_beat: to_beat)
    }
  }
}
