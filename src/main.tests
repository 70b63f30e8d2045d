// These tests run the real main, and the real Python, on a simulated disk. They cover the options
// and the exit codes. Each other subject has a file in command/, which uses the helpers here.
import glue
import system { FakeDisk, FakeEnv, FakeLog, FakeStdout }
import ./old_buyer { OldBuyer }

const example: [u8] = embed "../examples/offers.csv"
const example_report: [u8] = embed "../examples/report.txt"
pub const terms_example: [u8] = embed "../examples/terms.csv"

pub fn disk() -> FakeDisk {
  var files = FakeDisk.new()
  files.files["offers.csv"] = copy example
  files.files["terms.csv"] = copy terms_example
  files.files["bad.csv"] = copy example.replace(",12,", ",1.5,")
  files
}

with Env = FakeEnv.new(), Fs, Disk = disk(), Log = FakeLog.new(), Stdout, Console = FakeStdout.new()

pub fn run_with(arguments: Str) -> u8 {
  Env.arguments = arguments.words().map(word => Text(word))
  main()
}

pub const mill = "offers.csv --dry-tonnes 400 --min-strong-fiber 60 --max-contamination 2.5"
pub const quality = "--min-strong-fiber 60 --max-contamination 2.5 --max-moisture 11"

// The columns that every file needs.
pub const heading =
  "seller,grade,loads,tonnes_per_load,price_per_load,moisture,strong_fiber,contamination"

pub fn list(offers: Str) { Fs.files["offers.csv"] = copy offers.bytes }

pub fn list_three_offers() {
  list("""
    {heading}
    Ames,mixed paper,5,20,1000,14,40,4
    Birch,old corrugated,3,20,2400,10,75,2
    County,old newsprint,4,20,1800,8,30,1
    """)
}

test "every option reaches the report" {
  expect run_with("{mill} --max-dry-tonnes 420 --max-moisture 11") == 0
  expect Stdout.out == example_report
}

test "a recipe that no blend meets exits with 1" {
  expect run_with("offers.csv --dry-tonnes 400 --min-strong-fiber 90") == 1
  expect Stdout.out.starts_with("No blend of whole loads") and Stdout.out.contains("Old bill")
}

test "a list that's offered on each of five days is still searched to the end" {
  (_, some(lines)) = example.cut('\n') else panic("the example has offers")
  Fs.files["week.csv"] = concat([heading, "\n", lines, lines, lines, lines, lines])
  expect run_with("week.csv --dry-tonnes 1800 --max-dry-tonnes 1810 {quality}") == 0
  expect Stdout.out.starts_with("This is the cheapest")
  expect Stdout.out.contains("New bill  201,200.00")
}

test "bad input exits with 2, and says what's wrong" {
  (arguments, message) = each(
    ("missing.csv --dry-tonnes 1", "no such file"),
    ("bad.csv --dry-tonnes 1", "bad.csv: loads: must be a whole number, on line 2"),
    ("offers.csv", "--dry-tonnes"),
    ("offers.csv --dry-tonnes 0", "must be above 0"),
    ("offers.csv --dry-tonnes 2 --max-dry-tonnes 1", "is above --max-dry-tonnes"),
    ("offers.csv --dry-tonnes 1 --max-moisture 101", "must be from 0 to 100"),
    ("offers.csv --dry-tonnes 1 --max-seller-share 100.01", "must be from 0 to 100"),
    ("offers.csv --dry-tonnes 1 --max-seller-share 33.333", "--max-seller-share"),
    ("offers.csv --dry-tonnes 1 --max-nodes -1", "can't be negative"),
  )

  expect run_with(arguments) == 2 and Stdout.out.is_empty()
  expect Log.lines.any(line => line.contains(message))
}

test "a failure in Python exits with 4, and buys nothing" {
  OldBuyer.buy.answer_next(:failed(glue.LibraryError { message: "oops" }))
  expect run_with(mill) == 4 and Stdout.out.is_empty()
  expect Log.lines == ["wastepaper: the old Python module failed: oops"]
}

fn expect_python_error(message: Str) {
  expect run_with(mill) == 4 and Stdout.out.is_empty()
  expect Log.lines.last() == "wastepaper: the old Python module {message}"
}

test "a wrong answer from Python, or none, exits with 4 and buys nothing" {
  OldBuyer.dry_weights.answer_next(:failed(glue.LibraryError { message: "oops" }))
  expect_python_error("failed: oops")
  OldBuyer.dry_weights.answer_next(:malformed)
  expect_python_error("didn't answer")
  OldBuyer.dry_weights.answer_next(:ok([1, 1, 1, 1, 1, 1, 1]))
  expect_python_error("gave a wrong dry weight")
  OldBuyer.buy.answer_next(:malformed)
  expect_python_error("didn't answer")
  OldBuyer.buy.answer_next(:ok([13, 0, 0, 0, 0, 0, 0]))
  expect_python_error("bought loads that aren't on offer")
}
