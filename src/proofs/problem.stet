// Shows that splitting a branch shares its size between the two halves.
part of problem

spec fn is_region_of(problem: Problem, branch: Branch, region: Region) -> Bool {
  region.count == branch.count and region.loads == ranges_of(problem.offered, branch.narrowed)
}

proof fn narrowing_replaces_a_range(offered: [Int], narrowed: [Narrowed], offer: Int, at: Int) {
  require 0 <= at < offered.size, at != offer
  claim ranges_of(offered, narrowed.filter(other => other.offer != offer))[at]
    == ranges_of(offered, narrowed)[at]

  if narrowed.size > 0 {
    narrowing_replaces_a_range(offered, narrowed[..narrowed.size - 1], offer, at)
  }
}

proof fn choices_add_up(whole: [Range], below: [Range], above: [Range], offer: Int) {
  require below.size == whole.size, above.size == whole.size, 0 <= offer < whole.size
  require every at in 0..whole.size {
    if at != offer { below[at] == whole[at] and above[at] == whole[at] }
  }

  require width(below[offer]) + width(above[offer]) == width(whole[offer])
  claim choices(below) + choices(above) == choices(whole)

  last = whole.size - 1
  if offer < last {
    choices_add_up(whole[..last], below[..last], above[..last], offer)
  } else {
    prove below[..last] == whole[..last] and above[..last] == whole[..last]
  }
}
