import ./cap { Cap }
import ./problem { Row }
import ./sellers { Sellers }
import ./small_problems { plain_problem }

fn weighing(least: Int, prices: List<Int>, per_load: List<Int>) -> Problem {
  plain_problem(prices, offered: prices.map(_ => 1_000_000), rows: [Row { per_load, least }])
}

test "only free loads are left out, and never those that we've contracted for" {
  var given = weighing(1, prices: [0, 7, 0], per_load: [1, 1, 1])
  given.terms[2].least = 2
  expect leave_out(given, [5, 5, 5]) == [0, 5, 2]
}

test "a line with a minimum order goes as a whole, or else down to its minimum" {
  (least, left) = each((3, 0), (4, 5))
  var given = weighing(least, prices: [0, 7], per_load: [1, 1])
  given.terms[0].min_order = 5
  expect leave_out(given, [9, 3]) == [left, 3]
}

test "sellers that hold each other under the cap give up their loads in turn" {
  sellers = Sellers { of_offer: [0, 1, 2], count: 3 }
  cap = Cap { share: 5_000, per_load: [1, 1, 1], sellers }
  given = Problem { ..weighing(21, prices: [0, 0, 7], per_load: [1, 1, 1]), cap }
  expect leave_out(given, [1_000_000, 1_000_000, 1]) == [10, 10, 1]
}
