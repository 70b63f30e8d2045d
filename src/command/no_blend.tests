// Runs the command on recipes that no blend meets, for the table of limits that are left out.
import system { FakeEnv, FakeLog, FakeStdout }
import ../main { disk, heading, list, list_three_offers, run_with }
import ../old_buyer { OldBuyer }

with Env = FakeEnv.new(), Fs, Disk = disk(), Log = FakeLog.new(), Stdout, Console = FakeStdout.new()

const no_blend_report: [u8] = embed "../../examples/no_blend_report.txt"

test "with no blend, each limit is left out in turn, in the table's own order" {
  limits = "--max-moisture 11 --max-contamination 2.5 --min-strong-fiber 70 --max-dry-tonnes 220"
  expect run_with("terms.csv --dry-tonnes 200 --max-seller-share 34 {limits}") == 1
  expect Stdout.out == no_blend_report
}

test "only the limits that were given have a row" {
  list_three_offers()
  limits = "--min-strong-fiber 52 --max-contamination 2.2 --max-moisture 12"
  expect run_with("offers.csv --dry-tonnes 120 {limits}") == 1
  expect Stdout.out == """
    No blend of whole loads from these offers meets the recipe.

    Old bill  11,200.00  for a blend that misses the recipe on contamination, moisture

    Without              Cheapest bill
    --min-strong-fiber       11,600.00
    --max-contamination      12,000.00
    --max-moisture            no blend

    """
}

test "with no limit to leave out, there's no table and no blank line" {
  list_three_offers()
  expect run_with("offers.csv --dry-tonnes 300") == 1
  expect Stdout.out == """
    No blend of whole loads from these offers meets the recipe.

    Old bill  19,400.00  for a blend that misses the recipe on dry weight

    """
}

test "limits are never left out in pairs" {
  list_three_offers()
  limits = "--min-strong-fiber 80 --max-contamination 0.5"
  expect run_with("offers.csv --dry-tonnes 100 {limits}") == 1
  expect Stdout.out == """
    No blend of whole loads from these offers meets the recipe.

    Old bill  6,800.00  for a blend that misses the recipe on strong fiber, contamination

    Without              Cheapest bill
    --min-strong-fiber        no blend
    --max-contamination       no blend

    """
}

test "a row keeps the contracts and the minimum orders" {
  list("""
    {heading},contracted,min_order
    Ames,mixed paper,6,20,1000,10,40,3,,
    Birch,old corrugated,4,20,2000,10,75,2,,3
    Ames,old newsprint,2,20,1500,10,30,1,1,
    """)
  expect run_with("offers.csv --dry-tonnes 140 --max-seller-share 45 --min-strong-fiber 42") == 1
  expect Stdout.out == """
    No blend of whole loads from these offers meets the recipe.

    Old bill  9,500.00  for a blend that misses the recipe on seller share, minimum orders

    Without             Cheapest bill
    --min-strong-fiber       no blend
    --max-seller-share      11,500.00

    """
}

test "a repeated option has one row, and is left out altogether" {
  list_three_offers()
  expect run_with("offers.csv --dry-tonnes 100 --min-strong-fiber 50 --min-strong-fiber 70") == 1
  expect Stdout.out == """
    No blend of whole loads from these offers meets the recipe.

    Old bill  10,200.00  for a blend that misses the recipe on strong fiber

    Without             Cheapest bill
    --min-strong-fiber       6,800.00

    """
}

test "a report with a blend has no table of limits left out, and asks the old buyer just once" {
  list_three_offers()
  limits = "--min-strong-fiber 50 --max-contamination 2.5 --max-moisture 12"
  expect run_with("offers.csv --dry-tonnes 120 {limits}") == 0
  expect OldBuyer.buy.calls.size == 1
  expect Stdout.out == """
    This is the cheapest blend that meets the recipe.

    Seller  Grade           Loads  Offered  Dry tonnes       Cost
    Ames    mixed paper         2        5      34.400   2,000.00
    Birch   old corrugated      3        3      54.000   7,200.00
    County  old newsprint       2        4      36.800   3,600.00
    Total                       7              125.200  12,800.00

    New bill  12,800.00
    Old bill  11,200.00  for a blend that misses the recipe on contamination, moisture

    Tightest limits first      Recipe      Blend     Room
    strong fiber, at least   50.000 %   52.157 %  2.157 %
    dry weight, at least    120.000 t  125.200 t  5.200 t
    contamination, at most    2.500 %    2.256 %  0.244 %
    moisture, at most        12.000 %   10.571 %  1.429 %

    """
}

test "a failure in Python for a row changes neither the report nor the exit code" {
  list_three_offers()
  OldBuyer.buy.answer_next(:ok([5, 1, 0]))
  OldBuyer.buy.answer_next(each(:malformed, :ok([6, 0, 0])))
  expect run_with("offers.csv --dry-tonnes 100 --min-strong-fiber 70") == 1
  expect Stdout.out.ends_with("--min-strong-fiber       6,800.00\n")
  expect Log.lines is [line] and line.starts_with("wastepaper: without --min-strong-fiber, the old")
}
