// What the sellers offer, as it's read from a CSV file.
import csv
import unicode

pub type Money = Decimal(2)
pub type Tonnes = Decimal(3)
pub type Percent = Decimal(2)

// The upper limits are far beyond any real offer. They keep each load's figures within 64 bits.
pub type Loads = Int where 0 <= it <= 1_000_000, "must be from 0 to 1,000,000"
pub type LoadWeight = Tonnes where 0 < it <= 1_000, "must be above 0 and at most 1,000"
pub type Price = Money where 0 <= it <= 1_000_000_000, "must be from 0 to 1,000,000,000"
pub type Share = Percent where 0 <= it <= 100, "must be from 0 to 100"
pub type Moisture = Percent where 0 <= it < 100, "must be at least 0 and below 100"

pub type SellerName = Text where not unicode.trim(it).is_empty(), "can't be blank"

pub data Offer {
  seller: SellerName,
  grade: Text,
  loads: Loads,
  tonnes_per_load: LoadWeight,
  price_per_load: Price,
  moisture: Moisture,    // of the delivered weight
  strong_fiber: Share,   // of the dry weight
  contamination: Share,  // of the dry weight

  // These are none for an empty cell or a missing column, which means 0.
  contracted: Loads? = none,  // We must buy this many of the loads.
  min_order: Loads? = none,   // We buy either none of them, or at least this many.
}
  where strong_fiber + contamination <= 100, "strong_fiber and contamination add up to over 100",
    (contracted else 0) <= loads, "contracted is above loads",
    (contracted else 0) == 0 or (min_order else 0) <= loads,
    "contracted is above 0 while min_order is above loads"

pub Offer is csv.Csv

pub fn Offer.has_terms(self) -> Bool { (@contracted else 0) > 0 or (@min_order else 0) > 0 }

const optional_columns: [Str] = ["contracted", "min_order"]

pub fn read_all(text: Str) -> List<Offer> {
  refuse_swallowed_lines(text)
  var header = csv.reader(text, ',')
  if header.next() {
    refuse_repeated_columns(header)
    refuse_near_misses(header)
  }

  options = csv.Options {
    header_rules: csv.HeaderRules { duplicate_names: :first },
    max_row_bytes: text.size,
  }

  records = csv.RecordOptions { allow_missing: optional_columns, trim_cells: true }
  var offers = csv.decode_with<Offer>(text, options, records: records)
  for edit offer in offers { offer.seller = plain_name(offer.seller) }
  offers
}

// Gives names that read the same one spelling, since the cap and the report compare their bytes.
fn plain_name(typed: SellerName) -> SellerName { unicode.nfc(unicode.words(typed).join(" ")) }

// The commas in a line that has just the required columns.
const commas_per_line = 7

// Two ditto marks quote all that's between them, so whole lines would be read as one cell.
fn refuse_swallowed_lines(text: Str) {
  var rows = csv.reader(text, ',')

  // A row that can't be parsed is left to the decoder, which may have an earlier fault to report.
  while rows.next() catch _ { false } {
    var line = Int(rows.line)
    for cell in rows.row {
      if (cell.has('\n') or cell.has('\r')) and cell.count(",") >= commas_per_line {
        fail SwallowedLine { line }
      }

      line += cell.count("\n")
    }
  }
}

pub type SwallowedLine { line: Int }

pub SwallowedLine is Shown {
  fn text(self) -> LogLine {
    "a cell seems to hold a line of offers between two ditto marks, on line {@line}"
  }
}

// Other columns may share a name, but there's no telling which of two prices is meant.
fn refuse_repeated_columns(header: csv.Reader) {
  for column in csv.column_names<Offer>() {
    if header.row.count(name => name.trim() == column) > 1 {
      fail csv.RecordError { column, line: header.line, message: "appears twice" }
    }
  }
}

// What `trim_cells` drops. A heading with any other space around it isn't taken for its column.
const padding = ascii_set(" \t")

// A misspelled optional column would be ignored like any other, and our terms with it.
fn refuse_near_misses(header: csv.Reader) {
  for heading in header.row {
    for column in optional_columns {
      if heading.trim_chars(padding) != column and essence(heading) == essence(column) {
        fail csv.RecordError {
          column,
          line: header.line,
          message: "must be spelled exactly this way",
          hint: "not '{heading}'",
        }
      }
    }
  }
}

// A heading's letters and digits, without their case.
fn essence(heading: Str) -> Text {
  var kept = ""
  for char in unicode.fold_simple(heading).chars {
    if unicode.is_letter(char) or unicode.is_digit(char) { kept.push_char(char) }
  }

  kept
}
