// What the report has to say, for the claims to use. Every figure is worked out from the offers'
// own, and none of the program's code is called.
import unicode
import ./market { Lot }
import ./offer { Offer }
import ./plan { Verdict }
import ./problem { exact_total }
import ./recipe { Limit, Recipe }
import ./rules
import ./standing { Standing, is_ranking, missed, top_seller }
import ./trial { Trial }

pub type Row = List<List<u8>>

pub spec fn money(cents: Int) -> List<u8> {
  decimal_with_commas(cents / 100) + "." + zero_padded(cents % 100, 2)
}

pub spec fn three_places(thousandths: Int) -> List<u8> {
  decimal_with_commas(thousandths / 1_000) + "." + zero_padded(thousandths % 1_000, 3)
}

// The whole number that's nearest to `amount / base`. A half goes up.
pub spec fn nearest(amount: Int, base: Int) -> Int {
  claim if amount >= 0 and base > 0 { -base < 2 * (result * base - amount) <= base }

  if base <= 0 { return 0 }
  amount / base + if 2 * (amount % base) >= base { 1 } else { 0 }
}

// A limit's figures as they're shown, in thousandths of a tonne or of a percent.
pub spec data Figures { recipe: Int, blend: Int, room: Int }

// A Standing counts kilograms or hundredths of a percent.
spec fn thousandths_in_unit(one: Standing) -> Int {
  if one.limit is :min_dry | :max_dry { 1 } else { 10 }
}

pub spec fn figures(one: Standing) -> Figures {
  recipe = one.allowed * thousandths_in_unit(one)
  blend = nearest(one.amount * thousandths_in_unit(one), one.base)
  Figures { recipe, blend, room: if one.is_minimum() { blend - recipe } else { recipe - blend } }
}

// Rounding never shows a blend as past its limit, or moves its room by over half of the last place.
pub proof fn rounding_is_harmless(one: Standing) {
  require one.is_met()
  claim figures(one).room >= 0
  claim -one.base
    <= 2 * (figures(one).room * one.base - one.room() * thousandths_in_unit(one))
    <= one.base
}

pub spec fn limit_row(one: Standing, seller: [u8]) -> Row {
  name: List<u8> = match one.limit {
    :min_dry => "dry weight, at least"
    :max_dry => "dry weight, at most"
    :min_strong_fiber => "strong fiber, at least"
    :max_contamination => "contamination, at most"
    :max_moisture => "moisture, at most"
    :max_seller_share => "share from " + seller + ", at most"
  }

  unit = if one.limit is :min_dry | :max_dry { " t" } else { " %" }
  shown = figures(one)
  [
    name,
    three_places(shown.recipe) + unit,
    three_places(shown.blend) + unit,
    three_places(shown.room) + unit,
  ]
}

pub spec fn limit_rows(ranked: [Standing], seller: [u8]) -> List<Row> {
  heading: Row = ["Tightest limits first", "Recipe", "Blend", "Room"]
  [heading] + ranked.map(one => limit_row(one, seller))
}

pub spec fn shows_limits(text: [u8], lots: [Lot], recipe: Recipe, loads: [Int]) -> Bool {
  any ranked: List<Standing> {
    is_ranking(lots, recipe, loads, ranked)
      and is_table(text, limit_rows(ranked, top_seller(lots, loads)))
  }
}

spec fn dry_tonnes(units: Int) -> List<u8> { three_places(nearest(units, 10_000)) }

pub spec fn purchase_row(offer: Offer, loads: Int) -> Row {
  [
    offer.seller,
    offer.grade,
    decimal_with_commas(loads),
    decimal_with_commas(offer.loads),
    decimal_with_commas(offer.contracted else 0),
    decimal_with_commas(offer.min_order else 0),
    dry_tonnes(loads * rules.dry_weight(offer)),
    money(loads * offer.price_per_load.units),
  ]
}

spec fn has_terms(lots: [Lot]) -> Bool {
  any lot in lots {
    (lot.offer.contracted else 0) > 0 or (lot.offer.min_order else 0) > 0
  }
}

// The fifth and sixth cells are only shown if some line has a contract or a minimum order.
pub spec fn shown(with_terms: Bool, row: Row) -> Row {
  if with_terms or row.size < 6 { row } else { row[..4] + row[6..] }
}

// The heading, and a row for each of the first `offers` offers that any loads are bought from.
pub spec fn first_purchase_rows(offers: Int, lots: [Lot], loads: [Int]) -> List<Row> {
  heading: Row = [
    "Seller", "Grade", "Loads", "Offered", "Contracted", "Min order", "Dry tonnes", "Cost",
  ]
  if offers <= 0 or offers > lots.size or offers > loads.size {
    return [shown(has_terms(lots), heading)]
  }

  earlier = first_purchase_rows(offers - 1, lots, loads)
  if loads[offers - 1] == 0 {
    earlier
  } else {
    earlier + [shown(has_terms(lots), purchase_row(lots[offers - 1].offer, loads[offers - 1]))]
  }
}

pub spec fn purchase_rows(lots: [Lot], loads: [Int]) -> List<Row> {
  dry = exact_total(rules.dry_weights(lots), loads)
  total: Row = [
    "Total",
    "",
    decimal_with_commas(loads.sum()),
    "",
    "",
    "",
    dry_tonnes(dry),
    money(rules.bill(lots, loads)),
  ]
  first_purchase_rows(lots.size, lots, loads) + [shown(has_terms(lots), total)]
}

// Whether the text is these rows, as the library lines them up.
pub spec fn is_table(text: [u8], rows: [Row]) -> Bool {
  opaque
  any cells: List<List<Text>>, alignments: List<unicode.Align> {
    cells == rows
      and unicode.format_table(cells, alignments) returns _
      and text == unicode.format_table(cells, alignments)
  }
}

spec fn subject(limit: Limit) -> List<u8> {
  match limit {
    :min_dry | :max_dry => "dry weight"
    :min_strong_fiber => "strong fiber"
    :max_contamination => "contamination"
    :max_moisture => "moisture"
    :max_seller_share => "seller share"
  }
}

// What a purchase misses the recipe on, in the order that it's listed.
pub spec fn misses(lots: [Lot], recipe: Recipe, loads: [Int]) -> List<List<u8>> {
  limits = missed(lots, recipe, loads).map(subject)
  min_orders: List<List<u8>> = ["minimum orders"]
  if rules.keeps_min_orders(lots, loads) { limits } else { limits + min_orders }
}

// A saving is shown just when there's a new bill, and the old blend meets the recipe and keeps
// our terms with the sellers.
pub spec fn bill_rows(lots: [Lot], recipe: Recipe, old_loads: [Int], new_bill: Int?) -> List<Row> {
  old_bill = rules.bill(lots, old_loads)
  old_row: Row = ["Old bill", money(old_bill)]
  caveat: Row = [
    "for a blend that misses the recipe on " + misses(lots, recipe, old_loads).join(", "),
  ]
  is_comparable = rules.is_valid(lots, recipe, old_loads)
  cents = new_bill else return [if is_comparable { old_row } else { old_row + caveat }]
  new_row: Row = ["New bill", money(cents)]
  saving: Row = ["Saving", money(old_bill - cents)]
  if is_comparable { [new_row, old_row, saving] } else { [new_row, old_row + caveat] }
}

// Only a search that finished gives a plain bill, or says that there's no blend.
pub spec fn trial_row(lots: [Lot], one: Trial) -> Row {
  option: List<u8> = match one.left_out {
    :min_dry => "--dry-tonnes"
    :max_dry => "--max-dry-tonnes"
    :min_strong_fiber => "--min-strong-fiber"
    :max_contamination => "--max-contamination"
    :max_moisture => "--max-moisture"
    :max_seller_share => "--max-seller-share"
  }

  caveat: List<u8> = "the search was cut short, so try raising --max-nodes"
  match one.verdict {
    :cheapest(blend) => [option, money(rules.bill(lots, blend.loads))]
    :best_so_far(blend, _) => [option, "at most " + money(rules.bill(lots, blend.loads)), caveat]
    :undecided => [option, "not known", caveat]
    :impossible => [option, "no blend"]
  }
}

pub spec fn trial_rows(lots: [Lot], trials: [Trial]) -> List<Row> {
  heading: Row = ["Without", "Cheapest bill"]
  [heading] + trials.map(one => trial_row(lots, one))
}

pub spec fn headline(lots: [Lot], verdict: Verdict) -> List<u8> {
  match verdict {
    :cheapest(_) => "This is the cheapest blend that meets the recipe."
    :best_so_far(blend, floor) => "This blend meets the recipe, but the search was cut short.\n"
      + "Raising --max-nodes could save at most "
      + money(rules.bill(lots, blend.loads) - floor)
      + " more."
    :undecided => "The search was cut short before it found a blend.\n"
      + "There may still be one, so try raising --max-nodes."
    :impossible => "No blend of whole loads from these offers meets the recipe."
  }
}

// Whether the text is the whole report on a verdict, and nothing else.
pub spec fn is_report(
  text: [u8],
  lots: [Lot],
  recipe: Recipe,
  old_loads: [Int],
  verdict: Verdict,
  trials: [Trial],
) -> Bool {
  opaque
  match verdict {
    :cheapest(blend) | :best_so_far(blend, _) => any purchases: Text, bills: Text, limits: Text {
      text == headline(lots, verdict) + "\n\n" + purchases + "\n" + bills + "\n" + limits
        and is_table(purchases, purchase_rows(lots, blend.loads))
        and is_table(bills, bill_rows(lots, recipe, old_loads, rules.bill(lots, blend.loads)))
        and shows_limits(limits, lots, recipe, blend.loads)
    }
    :impossible if not trials.is_empty() => any bills: Text, without: Text {
      text == headline(lots, verdict) + "\n\n" + bills + "\n" + without
        and is_table(bills, bill_rows(lots, recipe, old_loads, none))
        and is_table(without, trial_rows(lots, trials))
    }
    :undecided | :impossible => any bills: Text {
      text == headline(lots, verdict) + "\n\n" + bills
        and is_table(bills, bill_rows(lots, recipe, old_loads, none))
    }
  }
}
