// Runs the command on searches that are cut short.
import system { FakeEnv, FakeLog, FakeStdout }
import ../main { disk, heading, list, list_three_offers, mill, run_with }

with Env = FakeEnv.new(), Fs, Disk = disk(), Log = FakeLog.new(), Stdout, Console = FakeStdout.new()

test "a search that's cut short with no blend exits with 3, and doesn't say that there's none" {
  expect run_with("{mill} --max-dry-tonnes 400.5 --max-nodes 1") == 3
  expect Stdout.out.starts_with("The search was cut short") and not Stdout.out.contains("No blend")
  expect run_with("{mill} --max-dry-tonnes 400.5") == 0
}

test "a search that's cut short falls back on a valid old blend" {
  expect run_with("{mill} --max-nodes 0") == 0
  expect Stdout.out.contains("cut short") and Stdout.out.contains("Saving         0.00")
}

test "a search that's cut short with no blend still shows the old bill" {
  list_three_offers()
  limits = "--min-strong-fiber 50 --max-contamination 2.5 --max-moisture 12"
  expect run_with("offers.csv --dry-tonnes 120 {limits} --max-nodes 0") == 3
  expect Stdout.out == """
    The search was cut short before it found a blend.
    There may still be one, so try raising --max-nodes.

    Old bill  11,200.00  for a blend that misses the recipe on contamination, moisture

    """
}

// For 25 t, the old buyer takes both of Ames's loads, though one of each is cheaper.
fn list_two_sizes() {
  list("""
    {heading}
    Ames,mixed paper,2,20,1000,0,40,3
    Birch,mixed paper,1,5,400,0,40,3
    """)
}

test "a search that's cut short says the most that a longer one could save" {
  list_two_sizes()
  expect run_with("offers.csv --dry-tonnes 25 --max-nodes 1") == 0
  expect Stdout.out == """
    This blend meets the recipe, but the search was cut short.
    Raising --max-nodes could save at most 750.00 more.

    Seller  Grade        Loads  Offered  Dry tonnes      Cost
    Ames    mixed paper      2        2      40.000  2,000.00
    Total                    2               40.000  2,000.00

    New bill  2,000.00
    Old bill  2,000.00
    Saving        0.00

    Tightest limits first    Recipe     Blend      Room
    dry weight, at least   25.000 t  40.000 t  15.000 t

    """
}

test "a row whose search is cut short has the best bill that was found" {
  list_two_sizes()
  limits = "--min-strong-fiber 60 --max-moisture 5"
  expect run_with("offers.csv --dry-tonnes 25 {limits} --max-nodes 1") == 1
  expect Stdout.out == """
    No blend of whole loads from these offers meets the recipe.

    Old bill  2,000.00  for a blend that misses the recipe on strong fiber

    Without                Cheapest bill
    --min-strong-fiber  at most 2,000.00  the search was cut short, so try raising --max-nodes
    --max-moisture              no blend

    """
}

test "a search that's cut short keeps the even split that it found under a ceiling" {
  list("""
    {heading}
    S1,corrugated,20,20,2000,10,75,2
    S1,mixed,20,18.1,1200,12,40,3
    S1,news,20,19.1,1200,13,40,3
    S2,corrugated,20,20,2000,10,75,2
    S2,mixed,20,18.2,1200,12,40,3
    S2,news,20,19.2,1200,13,40,3
    S3,corrugated,20,20,2000,10,75,2
    S3,mixed,20,18.3,1200,12,40,3
    S3,news,20,19.3,1200,13,40,3
    S4,corrugated,20,20,2000,10,75,2
    S4,mixed,20,18.4,1200,12,40,3
    S4,news,20,19.4,1200,13,40,3
    """)
  expect run_with("offers.csv --dry-tonnes 700 --max-seller-share 25 --max-nodes 2048") == 0
  expect Stdout.out == """
    This blend meets the recipe, but the search was cut short.
    Raising --max-nodes could save at most 28,256.04 more.

    Seller  Grade       Loads  Offered  Dry tonnes       Cost
    S1      corrugated     10       20     180.000  20,000.00
    S2      corrugated     10       20     180.000  20,000.00
    S3      corrugated     10       20     180.000  20,000.00
    S4      corrugated     10       20     180.000  20,000.00
    Total                  40              720.000  80,000.00

    New bill  80,000.00
    Old bill  50,400.00  for a blend that misses the recipe on seller share

    Tightest limits first      Recipe      Blend      Room
    share from S1, at most   25.000 %   25.000 %   0.000 %
    dry weight, at least    700.000 t  720.000 t  20.000 t

    """
}
