// Words a verdict for the buyer. Weights and shares are only rounded here, to be shown.
import unicode
import ./blend { Blend, Reading, adds_up }
import ./market { Lot }
import ./plan { Verdict }
import ./recipe { Limit, Recipe }
import ./rules
import ./standing { valid_meets_every_limit }
import ./trial { Trial, is_priced }
import ./units { dry_units_per_kilogram }
import ./wording { is_table }

pub fn render(
  lots: [Lot],
  recipe: Recipe,
  old_blend: Blend,
  verdict: Verdict,
  trials: [Trial] = [],
) -> Text {
  proved require is_old_blend(old_blend, lots)
  proved require if verdict is :cheapest(blend) | :best_so_far(blend, _) {
    adds_up(blend, lots) and rules.is_valid(lots, recipe, blend.loads)
  }

  proved require every one in trials { is_priced(one, lots) }
  claim wording.is_report(result, lots, recipe, old_blend.loads, verdict, trials)

  top = headline(verdict)
  match verdict {
    :cheapest(blend) | :best_so_far(blend, _) => """
      {top}

      {purchases(lots, blend)}
      {bills(recipe, old_blend, blend)}
      {limits(recipe, blend)}
      """
    :impossible if not trials.is_empty() => """
      {top}

      {bills(recipe, old_blend, none)}
      {trial_bills(trials)}
      """
    :undecided | :impossible => "{top}\n\n{bills(recipe, old_blend, none)}"
  }
}

// The old buyer's purchase is checked to be on offer, and to keep the contracts.
pub spec fn is_old_blend(blend: Blend, lots: [Lot]) -> Bool {
  adds_up(blend, lots)
    and rules.is_on_offer(lots, blend.loads)
    and rules.keeps_contracts(lots, blend.loads)
}

fn headline(verdict: Verdict) -> Text {
  claim every lots: List<Lot> {
    if verdict is not :best_so_far(blend, _) or adds_up(blend, lots) {
      result == wording.headline(lots, verdict)
    }
  }

  match verdict {
    :cheapest(_) => "This is the cheapest blend that meets the recipe."
    :best_so_far(blend, floor) => """
      This blend meets the recipe, but the search was cut short.
      Raising --max-nodes could save at most {money(blend.cents - floor)} more.
      """
    :undecided => """
      The search was cut short before it found a blend.
      There may still be one, so try raising --max-nodes.
      """
    :impossible => "No blend of whole loads from these offers meets the recipe."
  }
}

fn lay_out(rows: [List<Text>], alignments: [unicode.Align]) -> Text {
  claim is_table(result, rows)

  unicode.format_table(rows, alignments)
}

// The cells in one row of the purchases.
data PurchaseRow {
  seller: Text,
  grade: Text = "",
  loads: Text,
  offered: Text = "",
  contracted: Text = "",
  min_order: Text = "",
  dry_tonnes: Text,
  cost: Text,
}

spec fn PurchaseRow.all_cells(self) -> wording.Row {
  [@seller, @grade, @loads, @offered, @contracted, @min_order, @dry_tonnes, @cost]
}

// `has_terms` says whether any line has a contract or a minimum order.
fn PurchaseRow.cells(take self, has_terms: Bool) -> List<Text> {
  claim result == wording.shown(has_terms, (old self).all_cells())

  if has_terms {
    [@seller, @grade, @loads, @offered, @contracted, @min_order, @dry_tonnes, @cost]
  } else {
    [@seller, @grade, @loads, @offered, @dry_tonnes, @cost]
  }
}

fn purchases(lots: [Lot], blend: Blend) -> Text {
  claim if adds_up(blend, lots) and rules.is_on_offer(lots, blend.loads) {
    is_table(result, wording.purchase_rows(lots, blend.loads))
  }

  has_terms = lots.any(lot => lot.offer.has_terms())
  heading = PurchaseRow {
    seller: "Seller",
    grade: "Grade",
    loads: "Loads",
    offered: "Offered",
    contracted: "Contracted",
    min_order: "Min order",
    dry_tonnes: "Dry tonnes",
    cost: "Cost",
  }

  var rows: List<List<Text>> = [heading.cells(has_terms)]
  for at, lot in lots {
    invariant if rules.is_on_offer(lots, blend.loads) {
      rows == wording.first_purchase_rows(at, lots, blend.loads)
    }

    if blend.loads[at] != 0 {
      rows.push(purchase_row(lot, blend.loads[at]).cells(has_terms))
    }
  }

  total = PurchaseRow {
    seller: "Total",
    loads: blend.loads.sum().with_commas(),
    dry_tonnes: dry_tonnes(blend.dry),
    cost: money(blend.cents),
  }

  rows.push(total.cells(has_terms))
  lay_out(rows, [:left, :left, :right, :right, :right, :right, :right, :right])
}

fn purchase_row(lot: Lot, loads: Int) -> PurchaseRow {
  claim if loads >= 0 { result.all_cells() == wording.purchase_row(lot.offer, loads) }

  offer = lot.offer
  PurchaseRow {
    seller: offer.seller,
    grade: offer.grade,
    loads: loads.with_commas(),
    offered: offer.loads.with_commas(),
    contracted: (offer.contracted else 0).with_commas(),
    min_order: (offer.min_order else 0).with_commas(),
    dry_tonnes: dry_tonnes(i128(loads) * lot.dry.units),
    cost: money(i128(loads) * offer.price_per_load.units),
  }
}

fn bills(recipe: Recipe, old_blend: Blend, new_blend: Blend?) -> Text {
  claim every lots: List<Lot> {
    if is_old_blend(old_blend, lots) {
      is_table(result, wording.bill_rows(lots, recipe, old_blend.loads, new_blend?.cents))
    }
  }

  var rows = List<List<Text>>()
  if new_blend is some(blend) { rows.push(["New bill", money(blend.cents)]) }

  // A blend that misses the recipe is of no use, so there's no saving to be had against it.
  missed = misses(recipe, old_blend)
  if missed.is_empty() {
    rows.push(["Old bill", money(old_blend.cents)])
    if new_blend is some(blend) { rows.push(["Saving", money(old_blend.cents - blend.cents)]) }
  } else {
    rows.push([
      "Old bill",
      money(old_blend.cents),
      "for a blend that misses the recipe on {missed.join(", ")}",
    ])
  }

  lay_out(rows, [:left, :right])
}

fn misses(recipe: Recipe, blend: Blend) -> List<Text> {
  claim every lots: List<Lot> {
    if is_old_blend(blend, lots) {
      result == wording.misses(lots, recipe, blend.loads)
        and result.is_empty() == rules.is_valid(lots, recipe, blend.loads)
    }
  }

  var subjects = blend.missed_limits(recipe).map(limit => Text(limit.subject))
  if not blend.keeps_min_orders { subjects.push("minimum orders") }
  subjects
}

fn trial_bills(trials: [Trial]) -> Text {
  claim every lots: List<Lot> {
    if every one in trials { is_priced(one, lots) } {
      is_table(result, wording.trial_rows(lots, trials))
    }
  }

  heading: List<Text> = ["Without", "Cheapest bill"]
  lay_out([heading] + trials.map(trial_row), [:left, :right])
}

fn trial_row(one: Trial) -> List<Text> {
  claim every lots: List<Lot> {
    if is_priced(one, lots) { result == wording.trial_row(lots, one) }
  }

  option = one.left_out.option
  caveat = "the search was cut short, so try raising --max-nodes"
  match one.verdict {
    :cheapest(blend) => [option, money(blend.cents)]
    :best_so_far(blend, _) => [option, "at most {money(blend.cents)}", caveat]
    :undecided => [option, "not known", caveat]
    :impossible => [option, "no blend"]
  }
}

fn limits(recipe: Recipe, blend: Blend) -> Text {
  claim every lots: List<Lot> {
    if adds_up(blend, lots) and rules.is_valid(lots, recipe, blend.loads) {
      wording.shows_limits(result, lots, recipe, blend.loads)
    }
  } by {
    if rules.is_valid(lots, recipe, blend.loads) {
      valid_meets_every_limit(lots, recipe, blend.loads)
    }
  }

  lay_out(limit_rows(blend.tightest_first(recipe), blend.top_seller), [
    :left,
    :right,
    :right,
    :right,
  ])
}

fn limit_rows(readings: [Reading], top_seller: Str) -> List<List<Text>> {
  claim if every reading in readings { reading.exact().is_met() } {
    result == wording.limit_rows(readings.map(reading => reading.exact()), top_seller)
  }

  heading: List<Text> = ["Tightest limits first", "Recipe", "Blend", "Room"]
  [heading] + readings.map(reading => limit_row(reading, top_seller))
}

// Each figure has three places, which is at least as many as its limit has. So rounding never
// takes it past the limit.
fn limit_row(reading: Reading, top_seller: Str) -> List<Text> {
  claim if reading.exact().is_met() { result == wording.limit_row(reading.exact(), top_seller) }

  (unit, thousandths) = unit_of(reading.limit)
  allowed = i128(reading.allowed) * thousandths
  actual = rounded(reading.amount * thousandths, reading.base)
  subject = if reading.limit is :max_seller_share {
    "share from {top_seller}"
  } else {
    Text(reading.limit.subject)
  }

  side = if reading.limit.is_minimum { "at least" } else { "at most" }
  room = (actual - allowed).abs()
  prove if reading.exact().is_met() {
    wording.figures(reading.exact()) == wording.Figures { recipe: allowed, blend: actual, room }
  } by {
    wording.rounding_is_harmless(reading.exact())
  }

  [
    "{subject}, {side}",
    "{decimal(allowed, 3)} {unit}",
    "{decimal(actual, 3)} {unit}",
    "{decimal(room, 3)} {unit}",
  ]
}

// The unit that a limit is shown in, and how many thousandths of it are in one of a Reading's.
table unit_of(limit: Limit) -> (Str, Int) {
  :min_dry or :max_dry => ("t", 1)
  :min_strong_fiber or :max_contamination or :max_moisture or :max_seller_share => ("%", 10)
}

fn rounded(amount: i128, base: i128) -> i128 {
  claim if amount >= 0 and base > 0 { result == wording.nearest(amount, base) }

  (2 * amount + base) / (2 * base)
}

fn dry_tonnes(units: i128) -> Text { decimal(rounded(units, dry_units_per_kilogram), 3) }

fn money(cents: i128) -> Text { decimal(cents, 2) }

// A Decimal would do this, but a total may not fit in its 64 bits.
fn decimal(units: i128, places: Size) -> Text {
  require units >= 0
  claim if places == 2 { result == wording.money(units) }
  claim if places == 3 { result == wording.three_places(units) }

  one = 10.pow(places)
  whole = "{units / one}"
  "{whole.with_commas()}.{Int(units % one).zero_pad(places)}"
}
