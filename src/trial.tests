import glue
import system { FakeLog }
import ./offer { Offer }
import ./old_buyer { OldBuyer }
import ./samples { sample }

with Log = FakeLog.new()

fn tried(offers: [Offer], recipe: Recipe, max_nodes: Int = 100_000) -> List<Trial> {
  without_each_limit(market.convert(offers), recipe, max_nodes)
}

// Returns none for a limit that it isn't enough to leave out.
fn bills(offers: [Offer], recipe: Recipe) -> List<(Limit, i128?)> {
  tried(offers, recipe).map(one => {
    expect one.verdict is :cheapest(_) | :impossible
    (one.left_out, if one.verdict is :cheapest(blend) { some(blend.cents) } else { none })
  })
}

test "each limit is left out alone, in the order of the options" {
  // Each of Ames's lines misses one limit, and Birch's meets all but the cap.
  offers = [
    sample(1, 100, tonnes: 50),
    sample(1, 200, strong: 0),
    sample(1, 300, contamination: 9),
    sample(1, 400, tonnes: 40, moisture: 50),
    Offer { ..sample(1, 1000), seller: "Birch" },
  ]
  recipe = Recipe {
    min_dry: 20,
    max_dry: 40,
    min_strong_fiber: 50,
    max_contamination: 0,
    max_moisture: 0,
    max_seller_share: 75,
  }

  expect bills(offers, recipe) == [
    (:max_dry, 1100_00),
    (:min_strong_fiber, 1200_00),
    (:max_contamination, 1300_00),
    (:max_moisture, 1400_00),
    (:max_seller_share, 1000_00),
  ]
}

test "only the limits that are set are left out, even if they're 0, and never the least weight" {
  offers = [sample(1, 100)]
  expect bills(offers, Recipe { min_dry: 21 }) == []
  expect bills(offers, Recipe { min_dry: 21, min_strong_fiber: 0 }) == [(:min_strong_fiber, none)]
}

test "contracts and minimum orders are still kept" {
  offers = [sample(5, 1000, min_order: 3), sample(5, 9000, contracted: 1)]
  expect bills(offers, Recipe { min_dry: 40, max_dry: 40 }) == [(:max_dry, 12_000_00)]
}

test "a search that's cut short falls back on the old blend for the rest of the recipe" {
  offers = [sample(2, 1000, strong: 40), sample(1, 2000, strong: 80)]
  recipe = Recipe { min_dry: 40, min_strong_fiber: 70 }
  expect market.old_purchase(offers, recipe) == [1, 1]
  expect tried(offers, recipe, 0) is [Trial { verdict: :best_so_far(blend, _), .. }]
    and blend.loads == [2, 0]
}

test "if the old buyer fails, that's logged and the search goes on" {
  OldBuyer.buy.answer_next(:failed(glue.LibraryError { message: "oops" }))
  expect bills([sample(1, 100)], Recipe { min_dry: 20, min_strong_fiber: 60 })
    == [(:min_strong_fiber, 100_00)]
  expect Log.lines == ["wastepaper: without --min-strong-fiber, the old Python module failed: oops"]
}
