// A value for each of a problem's rows. A ceiling changes what the row for the least weight asks
// for (see ceiling.stet), so that row is kept apart from the others.
import ./cap { Cap }
import ./problem { Problem, Row }

pub data PerRow<T> { weight: T, others: List<T> }

// The row for the least weight is known by weighing the loads as the cap does, and not by its
// place.
pub fn rows_of(problem: Problem, cap: Cap) -> PerRow<Row> {
  at = problem.rows.find_where(row => row.per_load == cap.per_load)
    else panic("every recipe has a least weight")
  var others = copy problem.rows
  weight = others.remove(at)
  PerRow { weight, others }
}

pub fn PerRow.map<T, U>(self, change: fn(T) -> U) -> PerRow<U> {
  PerRow { weight: change(@weight), others: @others.map(change) }
}

pub fn PerRow.edit_each(edit self, change: fn(edit T)) {
  change(edit @weight)
  for edit other in @others { change(edit other) }
}
