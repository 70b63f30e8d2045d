import glue
import ./offer { LoadWeight, Moisture }
import ./samples { sample }

test "Python converts a load to dry weight without rounding" {
  expect convert([sample(1, 900, tonnes: 21.337, moisture: 11.11)])[0].dry == 18.9664593
}

test "Python's conversion passes the check for any load" (tonnes: LoadWeight, moisture: Moisture) {
  expect convert([sample(1, 900, tonnes: tonnes, moisture: moisture)]).size == 1
}

test "a wrong or missing dry weight is refused" {
  offers = [sample(1, 900, moisture: 10)]
  OldBuyer.dry_weights.answer_next(:ok([18.0000001]))
  expect convert(offers) fails :wrong_dry_weight
  OldBuyer.dry_weights.answer_next(:ok([]))
  expect convert(offers) fails :wrong_dry_weight
}

test "each quality limit reaches the old buyer" {
  offers = [
    sample(9, 1000, moisture: 20, strong: 40, contamination: 4),
    sample(9, 2000, strong: 80),
  ]
  expect old_purchase(offers, Recipe { min_dry: 80 }) == [5, 0]
  expect old_purchase(offers, Recipe { min_dry: 80, min_strong_fiber: 60 }) == [2, 3]
  expect old_purchase(offers, Recipe { min_dry: 80, max_contamination: 0 }) == [0, 4]
  expect old_purchase(offers, Recipe { min_dry: 80, max_moisture: 12 }) == [3, 2]
}

test "a contract reaches the old buyer, and a minimum order doesn't" {
  offers = [sample(9, 1000, min_order: 5), sample(9, 2000, contracted: 1, min_order: 2)]
  expect old_purchase(offers, Recipe { min_dry: 80 }) == [3, 1]
}

test "an old purchase that leaves out a contracted load is refused" {
  OldBuyer.buy.answer_next(:ok([1]))
  expect old_purchase([sample(2, 900, contracted: 2)], Recipe {
    min_dry: 20,
  }) fails :broken_contract
}

test "an old purchase of loads that aren't on offer is refused" {
  wrong: List<List<Int>> = [[3], [-1], [], [1, 1]]
  for loads in wrong {
    OldBuyer.buy.answer_next(:ok(loads))
    expect old_purchase([sample(2, 900)], Recipe { min_dry: 20 }) fails :loads_not_on_offer
  }
}

test "an exception in Python keeps its message" {
  OldBuyer.buy.answer_next(:failed(glue.LibraryError { message: "oops" }))
  expect old_purchase([], Recipe { min_dry: 20 }) fails :raised("oops")
}
