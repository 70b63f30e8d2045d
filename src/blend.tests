import ./market
import ./offer { Offer }
import ./samples { sample }

// This is 60 t as delivered and 50 t dry, with 60% strong fiber, 2% contamination and 16.67% water.
fn mixed() -> Blend {
  lots = market.convert([
    sample(9, 1000.25, moisture: 25, strong: 50, contamination: 3),
    sample(9, 2000, strong: 75, contamination: 0.5),
  ])

  Blend.of(lots, [2, 1])
}

const exact = Recipe {
  min_dry: 50,
  max_dry: 50,
  min_strong_fiber: 60,
  max_contamination: 2,
  max_moisture: 16.67,
}

test "the bill is the sum of the loads" { expect mixed().cents == 400_050 }

test "a blend may sit right on its limits" { expect mixed().missed_limits(exact).is_empty() }

test "the smallest miss counts" {
  blend = mixed()
  expect blend.missed_limits(Recipe { min_dry: 50.001 }) == [:min_dry]
  expect blend.missed_limits(Recipe { min_dry: 1, max_dry: 49.999 }) == [:max_dry]
  expect blend.missed_limits(Recipe { ..exact, min_strong_fiber: 60.01 }) == [:min_strong_fiber]
  expect blend.missed_limits(Recipe { ..exact, max_contamination: 1.99 }) == [:max_contamination]
  expect blend.missed_limits(Recipe { ..exact, max_moisture: 16.66 }) == [:max_moisture]
}

test "limits are ranked by their room as a share of the limit" {
  recipe = Recipe { min_dry: 40, max_dry: 51, min_strong_fiber: 57, max_contamination: 2.2 }
  expect mixed().tightest_first(recipe).map(reading => reading.limit)
    == [:max_dry, :min_strong_fiber, :max_contamination, :min_dry]
}

test "a maximum of 0 is tight, and a minimum of 0 never is" {
  blend = Blend.of(market.convert([sample(1, 900, strong: 0)]), [1])
  recipe = Recipe { min_dry: 1, min_strong_fiber: 0, max_contamination: 0 }
  expect blend.tightest_first(recipe).map(reading => reading.limit)
    == [:max_contamination, :min_dry, :min_strong_fiber]
}

test "limits that tie to a millionth are in the order of the options" {
  // The minimum has 1 kg of room in 10,000 t, and the maximum has none.
  blend = Blend.of(market.convert([sample(10, 900, tonnes: 1000)]), [10])
  expect blend.tightest_first(Recipe { min_dry: 9_999.999, max_dry: 10_000 }).map(one => one.limit)
    == [:min_dry, :max_dry]
  expect blend.tightest_first(Recipe { min_dry: 9_999.990, max_dry: 10_000 }).map(one => one.limit)
    == [:max_dry, :min_dry]
}

// Birch's lines are the first and the last, and every load weighs 20 t.
fn from_two_sellers(loads: [Int]) -> Blend {
  birch = Offer { ..sample(9, 900), seller: "Birch" }
  Blend.of(market.convert([birch, sample(9, 900), birch]), loads)
}

test "a seller's lines count together, and may be right on the cap" {
  blend = from_two_sellers([1, 2, 2])
  expect blend.missed_limits(Recipe { min_dry: 1, max_seller_share: 60 }).is_empty()
  expect blend.missed_limits(Recipe { min_dry: 1, max_seller_share: 59.99 }) == [:max_seller_share]
}

test "of sellers that tie, the top one is the first in the file, whichever lines are bought" {
  expect from_two_sellers([0, 2, 2]).top_seller == "Birch"
  expect from_two_sellers([0, 3, 2]).top_seller == "Ames"
}

test "the cap goes last among limits that tie" {
  recipe = Recipe { min_dry: 80, max_moisture: 0, max_seller_share: 50 }
  expect from_two_sellers([1, 2, 1]).tightest_first(recipe).map(reading => reading.limit)
    == [:min_dry, :max_moisture, :max_seller_share]
}
