import ./market
import ./offer { Offer, Share }
import ./samples { sample }

test decimal {
  0, 2                           => "0.00"
  5, 3                           => "0.005"
  123_456, 2                     => "1,234.56"
  100_000_000_000_000_000_001, 2 => "1,000,000,000,000,000,000.01"
}

test dry_tonnes {
  189_664_999 => "18.966"
  189_665_000 => "18.967"
}

fn lots() -> List<Lot> {
  market.convert([
    sample(9, 1000.25, moisture: 25, strong: 50, contamination: 3),
    Offer { ..sample(9, 1), seller: "Unused" },
    Offer { ..sample(3, 2000, strong: 75, contamination: 0.5), seller: "Birch", grade: "kraft" },
  ])
}

const mill = Recipe { min_dry: 45, min_strong_fiber: 60, max_moisture: 17 }

test "a report has the purchases, both bills and the limits" {
  verdict = Verdict.cheapest(Blend.of(lots(), [2, 0, 1]))
  expect render(lots(), mill, Blend.of(lots(), [1, 0, 2]), verdict) == """
    This is the cheapest blend that meets the recipe.

    Seller  Grade  Loads  Offered  Dry tonnes      Cost
    Ames    OCC        2        9      30.000  2,000.50
    Birch   kraft      1        3      20.000  2,000.00
    Total              3               50.000  4,000.50

    New bill  4,000.50
    Old bill  5,000.25
    Saving      999.75

    Tightest limits first     Recipe     Blend     Room
    strong fiber, at least  60.000 %  60.000 %  0.000 %
    moisture, at most       17.000 %  16.667 %  0.333 %
    dry weight, at least    45.000 t  50.000 t  5.000 t

    """
}

test "the terms are shown if any line has some, even one that we don't buy from" {
  listed = market.convert([sample(9, 1000), sample(9, 900, min_order: 10)])
  expect purchases(listed, Blend.of(listed, [2, 0])) == """
    Seller  Grade  Loads  Offered  Contracted  Min order  Dry tonnes      Cost
    Ames    OCC        2        9           0          0      40.000  2,000.00
    Total              2                                      40.000  2,000.00

    """
}

test "no saving is shown against an old blend that misses the recipe" {
  expect bills(mill, Blend.of(lots(), [3, 0, 0]), Blend.of(lots(), [2, 0, 1])) == """
    New bill  4,000.50
    Old bill  3,000.75  for a blend that misses the recipe on strong fiber, moisture

    """
}

test "an old blend that breaks a minimum order has no saving, and that's its last miss" {
  strict = market.convert([sample(9, 1000, min_order: 3)])
  (old_blend, new_blend) = (Blend.of(strict, [2]), Blend.of(strict, [3]))
  expect bills(Recipe { min_dry: 40 }, old_blend, new_blend) == """
    New bill  3,000.00
    Old bill  2,000.00  for a blend that misses the recipe on minimum orders

    """
  expect misses(Recipe { min_dry: 41 }, old_blend) == ["dry weight", "minimum orders"]
}

test "the cap's row names the seller that supplies the most" {
  expect limits(Recipe { min_dry: 50, max_seller_share: 75 }, Blend.of(lots(), [1, 0, 2])) == """
    Tightest limits first        Recipe     Blend     Room
    share from Birch, at most  75.000 %  72.727 %  2.273 %
    dry weight, at least       50.000 t  55.000 t  5.000 t

    """
}

test "a search that's cut short says how much more could be saved" {
  expect headline(:best_so_far(Blend.of(lots(), [2, 0, 1]), 390_000))
    .contains("at most 100.50 more")
}

test "a figure just inside its limit is rounded onto it, and never past it" {
  expect limit_row(
    Reading { limit: :max_contamination, allowed: 250, amount: 24_996, base: 100 },
    "",
  ) == ["contamination, at most", "2.500 %", "2.500 %", "0.000 %"]
  expect limit_row(
    Reading { limit: :min_dry, allowed: 1_000, amount: 10_004_999, base: 10_000 },
    "",
  ) == ["dry weight, at least", "1.000 t", "1.000 t", "0.000 t"]
}

test "a report with no blend has just the verdict and the old bill" {
  old_blend = Blend.of(lots(), [0, 0, 0])
  expect render(lots(), mill, old_blend, :impossible) == """
    No blend of whole loads from these offers meets the recipe.

    Old bill  0.00  for a blend that misses the recipe on dry weight

    """
  expect render(lots(), mill, old_blend, :undecided) == """
    The search was cut short before it found a blend.
    There may still be one, so try raising --max-nodes.

    Old bill  0.00  for a blend that misses the recipe on dry weight

    """
}

test "a row whose search was cut short says so, and not that it's the cheapest or has no blend" {
  blend = Blend.of(lots(), [2, 0, 1])
  expect trial_bills([
    Trial { left_out: :max_dry, verdict: :cheapest(blend) },
    Trial { left_out: :min_strong_fiber, verdict: :best_so_far(blend, 390_000) },
    Trial { left_out: :max_contamination, verdict: :undecided },
    Trial { left_out: :max_moisture, verdict: :impossible },
  ]) == """
    Without                 Cheapest bill
    --max-dry-tonnes             4,000.50
    --min-strong-fiber   at most 4,000.50  the search was cut short, so try raising --max-nodes
    --max-contamination         not known  the search was cut short, so try raising --max-nodes
    --max-moisture               no blend

    """
}

test "a seller's name can't add a line to the report, or move the cursor" {
  forged = market.convert([Offer { ..sample(1, 900), seller: "Ames\nNew bill  1.00\u{1b}[A" }])
  blend = Blend.of(forged, [1])
  recipe = Recipe { min_dry: 20, max_seller_share: each(none, some(Share(100))) }
  text = render(forged, recipe, blend, :cheapest(blend))
  expect text.lines().filter(line => line.starts_with("New bill")) == ["New bill  900.00"]
  expect not text.contains("\u{1b}")
}
