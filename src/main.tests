// These tests run the real main, and the real Python, on a simulated disk.
import glue
import system { FakeDisk, FakeEnv, FakeLog, FakeStdout }
import ./old_buyer { OldBuyer }

const example: [u8] = embed "../examples/offers.csv"
const example_report: [u8] = embed "../examples/report.txt"

fn disk() -> FakeDisk {
  var files = FakeDisk.new()
  files.files["offers.csv"] = copy example
  files.files["bad.csv"] = copy example.replace(",12,", ",1.5,")
  files
}

with Env = FakeEnv.new(), Fs, Disk = disk(), Log = FakeLog.new(), Stdout, Console = FakeStdout.new()

fn run_with(arguments: Str) -> u8 {
  Env.arguments = arguments.words().map(word => Text(word))
  main()
}

const mill = "offers.csv --dry-tonnes 400 --min-strong-fiber 60 --max-contamination 2.5"

test "every option reaches the report" {
  expect run_with("{mill} --max-dry-tonnes 420 --max-moisture 11") == 0
  expect Stdout.out == example_report
}

test "a recipe that no blend meets exits with 1" {
  expect run_with("offers.csv --dry-tonnes 400 --min-strong-fiber 90") == 1
  expect Stdout.out.starts_with("No blend of whole loads") and Stdout.out.contains("Old bill")
}

test "a search that's cut short with no blend exits with 3, and doesn't say that there's none" {
  expect run_with("{mill} --max-dry-tonnes 400.5 --max-nodes 1") == 3
  expect Stdout.out.starts_with("The search was cut short") and not Stdout.out.contains("No blend")
  expect run_with("{mill} --max-dry-tonnes 400.5") == 0
}

test "a search that's cut short falls back on a valid old blend" {
  expect run_with("{mill} --max-nodes 0") == 0
  expect Stdout.out.contains("cut short") and Stdout.out.contains("Saving         0.00")
}

test "a list that's offered on each of five days is still searched to the end" {
  (heading, some(lines)) = example.cut('\n') else panic("the example has offers")
  Fs.files["week.csv"] = concat([heading, "\n", lines, lines, lines, lines, lines])
  quality = "--min-strong-fiber 60 --max-contamination 2.5 --max-moisture 11"
  expect run_with("week.csv --dry-tonnes 1800 --max-dry-tonnes 1810 {quality}") == 0
  expect Stdout.out.starts_with("This is the cheapest")
  expect Stdout.out.contains("New bill  201,200.00")
}

test "bad input exits with 2, and says what's wrong" {
  (arguments, message) = each(
    ("missing.csv --dry-tonnes 1", "no such file"),
    ("bad.csv --dry-tonnes 1", "bad.csv: loads: must be a whole number, on line 2"),
    ("offers.csv", "--dry-tonnes"),
    ("offers.csv --dry-tonnes 0", "must be above 0"),
    ("offers.csv --dry-tonnes 2 --max-dry-tonnes 1", "is above --max-dry-tonnes"),
    ("offers.csv --dry-tonnes 1 --max-moisture 101", "must be from 0 to 100"),
    ("offers.csv --dry-tonnes 1 --max-nodes -1", "can't be negative"),
  )

  expect run_with(arguments) == 2 and Stdout.out.is_empty()
  expect Log.lines.any(line => line.contains(message))
}

test "a failure in Python exits with 4, and buys nothing" {
  OldBuyer.buy.answer_next(:failed(glue.LibraryError { message: "oops" }))
  expect run_with(mill) == 4 and Stdout.out.is_empty()
  expect Log.lines == ["wastepaper: the old Python module failed: oops"]
}

fn expect_python_error(message: Str) {
  expect run_with(mill) == 4 and Stdout.out.is_empty()
  expect Log.lines.last() == "wastepaper: the old Python module {message}"
}

test "so does a wrong answer from Python, or none" {
  OldBuyer.dry_weights.answer_next(:failed(glue.LibraryError { message: "oops" }))
  expect_python_error("failed: oops")
  OldBuyer.dry_weights.answer_next(:malformed)
  expect_python_error("didn't answer")
  OldBuyer.dry_weights.answer_next(:ok([1, 1, 1, 1, 1, 1, 1]))
  expect_python_error("gave a wrong dry weight")
  OldBuyer.buy.answer_next(:malformed)
  expect_python_error("didn't answer")
  OldBuyer.buy.answer_next(:ok([13, 0, 0, 0, 0, 0, 0]))
  expect_python_error("bought loads that aren't on offer")
}
