// What the sellers offer, as it's read from a CSV file.
import csv

pub type Money = Decimal(2)
pub type Tonnes = Decimal(3)
pub type Percent = Decimal(2)

// The upper limits are far beyond any real offer. They keep each load's figures within 64 bits.
pub type Loads = Int where 0 <= it <= 1_000_000, "must be from 0 to 1,000,000"
pub type LoadWeight = Tonnes where 0 < it <= 1_000, "must be above 0 and at most 1,000"
pub type Price = Money where 0 <= it <= 1_000_000_000, "must be from 0 to 1,000,000,000"
pub type Share = Percent where 0 <= it <= 100, "must be from 0 to 100"
pub type Moisture = Percent where 0 <= it < 100, "must be at least 0 and below 100"

pub data Offer {
  seller: Text,
  grade: Text,
  loads: Loads,
  tonnes_per_load: LoadWeight,
  price_per_load: Price,
  moisture: Moisture,    // of the delivered weight
  strong_fiber: Share,   // of the dry weight
  contamination: Share,  // of the dry weight

  // These are none for an empty cell or a missing column, which means 0.
  contracted: Loads? = none,  // We must buy this many of the loads.
  min_order: Loads? = none,   // We buy either none of them, or at least this many.
}
  where strong_fiber + contamination <= 100, "strong_fiber and contamination add up to over 100",
    (contracted else 0) <= loads, "contracted is above loads",
    (contracted else 0) == 0 or (min_order else 0) <= loads,
    "contracted is above 0 while min_order is above loads"

pub Offer is csv.Csv

pub fn Offer.has_terms(self) -> Bool { (@contracted else 0) > 0 or (@min_order else 0) > 0 }

pub fn read_all(text: Str) -> List<Offer> {
  refuse_repeated_columns(text)
  options = csv.Options {
    header_rules: csv.HeaderRules { duplicate_names: :first },
    max_row_bytes: text.size,
  }

  records = csv.RecordOptions { allow_missing: ["contracted", "min_order"], trim_cells: true }
  csv.decode_with<Offer>(text, options, records: records)
}

// Other columns may share a name, but there's no telling which of two prices is meant.
fn refuse_repeated_columns(text: Str) {
  var header = csv.reader(text, ',')
  if not header.next() { return }
  for column in csv.column_names<Offer>() {
    if header.row.count(name => name.trim() == column) > 1 {
      fail csv.RecordError { column, line: header.line, message: "appears twice" }
    }
  }
}
