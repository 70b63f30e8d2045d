// These tests run the real main, and the real Python, on a simulated disk.
import glue
import system { FakeDisk, FakeEnv, FakeLog, FakeStdout }
import ./old_buyer { OldBuyer }

const example: [u8] = embed "../examples/offers.csv"
const example_report: [u8] = embed "../examples/report.txt"
const terms_example: [u8] = embed "../examples/terms.csv"
const terms_report: [u8] = embed "../examples/terms_report.txt"
const no_blend_report: [u8] = embed "../examples/no_blend_report.txt"

fn disk() -> FakeDisk {
  var files = FakeDisk.new()
  files.files["offers.csv"] = copy example
  files.files["terms.csv"] = copy terms_example
  files.files["bad.csv"] = copy example.replace(",12,", ",1.5,")
  files
}

with Env = FakeEnv.new(), Fs, Disk = disk(), Log = FakeLog.new(), Stdout, Console = FakeStdout.new()

fn run_with(arguments: Str) -> u8 {
  Env.arguments = arguments.words().map(word => Text(word))
  main()
}

const mill = "offers.csv --dry-tonnes 400 --min-strong-fiber 60 --max-contamination 2.5"
const quality = "--min-strong-fiber 60 --max-contamination 2.5 --max-moisture 11"

test "every option reaches the report" {
  expect run_with("{mill} --max-dry-tonnes 420 --max-moisture 11") == 0
  expect Stdout.out == example_report
}

test "a recipe that no blend meets exits with 1" {
  expect run_with("offers.csv --dry-tonnes 400 --min-strong-fiber 90") == 1
  expect Stdout.out.starts_with("No blend of whole loads") and Stdout.out.contains("Old bill")
}

test "a search that's cut short with no blend exits with 3, and doesn't say that there's none" {
  expect run_with("{mill} --max-dry-tonnes 400.5 --max-nodes 1") == 3
  expect Stdout.out.starts_with("The search was cut short") and not Stdout.out.contains("No blend")
  expect run_with("{mill} --max-dry-tonnes 400.5") == 0
}

test "a search that's cut short falls back on a valid old blend" {
  expect run_with("{mill} --max-nodes 0") == 0
  expect Stdout.out.contains("cut short") and Stdout.out.contains("Saving         0.00")
}

test "a list that's offered on each of five days is still searched to the end" {
  (_, some(lines)) = example.cut('\n') else panic("the example has offers")
  Fs.files["week.csv"] = concat([heading, "\n", lines, lines, lines, lines, lines])
  expect run_with("week.csv --dry-tonnes 1800 --max-dry-tonnes 1810 {quality}") == 0
  expect Stdout.out.starts_with("This is the cheapest")
  expect Stdout.out.contains("New bill  201,200.00")
}

test "bad input exits with 2, and says what's wrong" {
  (arguments, message) = each(
    ("missing.csv --dry-tonnes 1", "no such file"),
    ("bad.csv --dry-tonnes 1", "bad.csv: loads: must be a whole number, on line 2"),
    ("offers.csv", "--dry-tonnes"),
    ("offers.csv --dry-tonnes 0", "must be above 0"),
    ("offers.csv --dry-tonnes 2 --max-dry-tonnes 1", "is above --max-dry-tonnes"),
    ("offers.csv --dry-tonnes 1 --max-moisture 101", "must be from 0 to 100"),
    ("offers.csv --dry-tonnes 1 --max-seller-share 100.01", "must be from 0 to 100"),
    ("offers.csv --dry-tonnes 1 --max-seller-share 33.333", "--max-seller-share"),
    ("offers.csv --dry-tonnes 1 --max-nodes -1", "can't be negative"),
  )

  expect run_with(arguments) == 2 and Stdout.out.is_empty()
  expect Log.lines.any(line => line.contains(message))
}

test "a failure in Python exits with 4, and buys nothing" {
  OldBuyer.buy.answer_next(:failed(glue.LibraryError { message: "oops" }))
  expect run_with(mill) == 4 and Stdout.out.is_empty()
  expect Log.lines == ["wastepaper: the old Python module failed: oops"]
}

fn expect_python_error(message: Str) {
  expect run_with(mill) == 4 and Stdout.out.is_empty()
  expect Log.lines.last() == "wastepaper: the old Python module {message}"
}

test "a wrong answer from Python, or none, exits with 4 and buys nothing" {
  OldBuyer.dry_weights.answer_next(:failed(glue.LibraryError { message: "oops" }))
  expect_python_error("failed: oops")
  OldBuyer.dry_weights.answer_next(:malformed)
  expect_python_error("didn't answer")
  OldBuyer.dry_weights.answer_next(:ok([1, 1, 1, 1, 1, 1, 1]))
  expect_python_error("gave a wrong dry weight")
  OldBuyer.buy.answer_next(:malformed)
  expect_python_error("didn't answer")
  OldBuyer.buy.answer_next(:ok([13, 0, 0, 0, 0, 0, 0]))
  expect_python_error("bought loads that aren't on offer")
}

// The columns that every file needs.
const heading =
  "seller,grade,loads,tonnes_per_load,price_per_load,moisture,strong_fiber,contamination"

fn list(offers: Str) { Fs.files["offers.csv"] = copy offers.bytes }

test "contracted loads count in every total, limit and bill" {
  list("""
    {heading},contracted
    Ames Recycling,mixed paper,6,21.5,1290,14,34,4.8,2
    Birch Street Depot,mixed paper,4,19.8,1310,10.5,41,3.1,
    County Transfer,old newsprint,4,22,1870,9,28,0.9,2
    Dunmore Fiber,old corrugated,6,20.4,2450,12,76,2.6,0
    Eastgate Markets,old corrugated,4,17.25,2190,8,79,1.4,
    Foley Box Plant,box cuttings,4,18.6,3160,7,88,0.3,
    """)
  expect run_with("offers.csv --dry-tonnes 200 {quality}") == 0
  expect Stdout.out == """
    This is the cheapest blend that meets the recipe.

    Seller            Grade           Loads  Offered  Contracted  Min order  Dry tonnes       Cost
    Ames Recycling    mixed paper         2        6           2          0      36.980   2,580.00
    County Transfer   old newsprint       2        4           2          0      40.040   3,740.00
    Dunmore Fiber     old corrugated      4        6           0          0      71.808   9,800.00
    Eastgate Markets  old corrugated      4        4           0          0      63.480   8,760.00
    Total                                12                                     212.308  24,880.00

    New bill  24,880.00
    Old bill  25,870.00
    Saving       990.00

    Tightest limits first      Recipe      Blend      Room
    strong fiber, at least   60.000 %   60.529 %   0.529 %
    moisture, at most        11.000 %   10.645 %   0.355 %
    dry weight, at least    200.000 t  212.308 t  12.308 t
    contamination, at most    2.500 %    2.304 %   0.196 %

    """
}

test "we buy nothing from a line, or at least its minimum order" {
  list("""
    {heading},min_order
    Ames Recycling,mixed paper,6,21.5,1290,14,34,4.8,3
    Birch Street Depot,mixed paper,4,19.8,1310,10.5,41,3.1,4
    County Transfer,old newsprint,4,22,1870,9,28,0.9,5
    Dunmore Fiber,old corrugated,6,20.4,2450,12,76,2.6,4
    Eastgate Markets,old corrugated,4,17.25,2190,8,79,1.4,
    Foley Box Plant,box cuttings,4,18.6,3160,7,88,0.3,2
    """)
  expect run_with("offers.csv --dry-tonnes 200 {quality}") == 0
  expect Stdout.out == """
    This is the cheapest blend that meets the recipe.

    Seller              Grade           Loads  Offered  Contracted  Min order  Dry tonnes       Cost
    Birch Street Depot  mixed paper         4        4           0          4      70.884   5,240.00
    Dunmore Fiber       old corrugated      4        6           0          4      71.808   9,800.00
    Eastgate Markets    old corrugated      4        4           0          0      63.480   8,760.00
    Total                                  12                                     206.172  23,800.00

    New bill  23,800.00
    Old bill  24,770.00  for a blend that misses the recipe on minimum orders

    Tightest limits first      Recipe      Blend     Room
    dry weight, at least    200.000 t  206.172 t  6.172 t
    contamination, at most    2.500 %    2.402 %  0.098 %
    moisture, at most        11.000 %   10.282 %  0.718 %
    strong fiber, at least   60.000 %   64.890 %  4.890 %

    """
}

test "a contracted load counts toward its line's minimum order" {
  list("""
    {heading},contracted,min_order
    Ames,mixed paper,5,20,1000,10,40,3,0,4
    Birch,mixed paper,5,20,1200,10,40,3,0,0
    County,mixed paper,5,20,1300,10,40,3,1,2
    """)
  expect run_with("offers.csv --dry-tonnes 72") == 0
  expect Stdout.out == """
    This is the cheapest blend that meets the recipe.

    Seller  Grade        Loads  Offered  Contracted  Min order  Dry tonnes      Cost
    Birch   mixed paper      2        5           0          0      36.000  2,400.00
    County  mixed paper      2        5           1          2      36.000  2,600.00
    Total                    4                                      72.000  5,000.00

    New bill  5,000.00
    Old bill  4,300.00  for a blend that misses the recipe on minimum orders

    Tightest limits first    Recipe     Blend     Room
    dry weight, at least   72.000 t  72.000 t  0.000 t

    """
}

test "contracts that are over the greatest weight leave no blend" {
  list("""
    {heading},contracted
    Ames,mixed paper,5,20,1000,10,40,3,3
    Birch,old corrugated,4,20,2000,10,75,2,
    """)
  expect run_with("offers.csv --dry-tonnes 30 --max-dry-tonnes 50") == 1
  expect Stdout.out == """
    No blend of whole loads from these offers meets the recipe.

    Old bill  3,000.00  for a blend that misses the recipe on dry weight

    Without           Cheapest bill
    --max-dry-tonnes       3,000.00

    """
}

test "terms that are all 0 or empty add no columns" {
  list("""
    {heading},contracted,min_order
    Ames,mixed paper,5,20,1000,10,40,3,,0
    Birch,old corrugated,4,20,2000,10,75,2,0,
    """)
  expect run_with("offers.csv --dry-tonnes 70 --min-strong-fiber 55") == 0
  expect Stdout.out == """
    This is the cheapest blend that meets the recipe.

    Seller  Grade           Loads  Offered  Dry tonnes      Cost
    Ames    mixed paper         2        5      36.000  2,000.00
    Birch   old corrugated      2        4      36.000  4,000.00
    Total                       4               72.000  6,000.00

    New bill  6,000.00
    Old bill  6,000.00
    Saving        0.00

    Tightest limits first     Recipe     Blend     Room
    dry weight, at least    70.000 t  72.000 t  2.000 t
    strong fiber, at least  55.000 %  57.500 %  2.500 %

    """
}

test "a contract for more loads than are on offer is refused" {
  list("""
    {heading},contracted
    Ames,mixed paper,5,20,1000,10,40,3,6
    Birch,old corrugated,4,20,2000,10,75,2,
    """)
  expect run_with("offers.csv --dry-tonnes 30") == 2
  expect Stdout.out.is_empty()
  expect Log.lines == ["wastepaper: offers.csv: contracted is above loads, on line 2"]
}

test "a seller's lines count together, and exactly on the cap meets it" {
  list("""
    {heading}
    Ames,mixed paper,4,20,1000,10,40,3
    Birch,old corrugated,4,20,2000,10,75,2
    Ames,old newsprint,4,20,1100,10,30,1
    """)
  expect run_with("offers.csv --dry-tonnes 108 --max-seller-share 50") == 0
  expect Stdout.out == """
    This is the cheapest blend that meets the recipe.

    Seller  Grade           Loads  Offered  Dry tonnes      Cost
    Ames    mixed paper         3        4      54.000  3,000.00
    Birch   old corrugated      3        4      54.000  6,000.00
    Total                       6              108.000  9,000.00

    New bill  9,000.00
    Old bill  6,200.00  for a blend that misses the recipe on seller share

    Tightest limits first        Recipe      Blend     Room
    dry weight, at least      108.000 t  108.000 t  0.000 t
    share from Ames, at most   50.000 %   50.000 %  0.000 %

    """
}

test "contracts, minimum orders and the cap are kept together" {
  expect run_with("terms.csv --dry-tonnes 200 {quality} --max-seller-share 34") == 0
  expect Stdout.out == terms_report
}

test "with no blend, each limit is left out in turn, in the table's own order" {
  limits = "--max-moisture 11 --max-contamination 2.5 --min-strong-fiber 70 --max-dry-tonnes 220"
  expect run_with("terms.csv --dry-tonnes 200 --max-seller-share 34 {limits}") == 1
  expect Stdout.out == no_blend_report
}

fn list_three_offers() {
  list("""
    {heading}
    Ames,mixed paper,5,20,1000,14,40,4
    Birch,old corrugated,3,20,2400,10,75,2
    County,old newsprint,4,20,1800,8,30,1
    """)
}

test "only the limits that were given have a row" {
  list_three_offers()
  limits = "--min-strong-fiber 52 --max-contamination 2.2 --max-moisture 12"
  expect run_with("offers.csv --dry-tonnes 120 {limits}") == 1
  expect Stdout.out == """
    No blend of whole loads from these offers meets the recipe.

    Old bill  11,200.00  for a blend that misses the recipe on contamination, moisture

    Without              Cheapest bill
    --min-strong-fiber       11,600.00
    --max-contamination      12,000.00
    --max-moisture            no blend

    """
}

test "with no limit to leave out, there's no table and no blank line" {
  list_three_offers()
  expect run_with("offers.csv --dry-tonnes 300") == 1
  expect Stdout.out == """
    No blend of whole loads from these offers meets the recipe.

    Old bill  19,400.00  for a blend that misses the recipe on dry weight

    """
}

test "limits are never left out in pairs" {
  list_three_offers()
  limits = "--min-strong-fiber 80 --max-contamination 0.5"
  expect run_with("offers.csv --dry-tonnes 100 {limits}") == 1
  expect Stdout.out == """
    No blend of whole loads from these offers meets the recipe.

    Old bill  6,800.00  for a blend that misses the recipe on strong fiber, contamination

    Without              Cheapest bill
    --min-strong-fiber        no blend
    --max-contamination       no blend

    """
}

test "a row keeps the contracts and the minimum orders" {
  list("""
    {heading},contracted,min_order
    Ames,mixed paper,6,20,1000,10,40,3,,
    Birch,old corrugated,4,20,2000,10,75,2,,3
    Ames,old newsprint,2,20,1500,10,30,1,1,
    """)
  expect run_with("offers.csv --dry-tonnes 140 --max-seller-share 45 --min-strong-fiber 42") == 1
  expect Stdout.out == """
    No blend of whole loads from these offers meets the recipe.

    Old bill  9,500.00  for a blend that misses the recipe on seller share, minimum orders

    Without             Cheapest bill
    --min-strong-fiber       no blend
    --max-seller-share      11,500.00

    """
}

test "a repeated option has one row, and is left out altogether" {
  list_three_offers()
  expect run_with("offers.csv --dry-tonnes 100 --min-strong-fiber 50 --min-strong-fiber 70") == 1
  expect Stdout.out == """
    No blend of whole loads from these offers meets the recipe.

    Old bill  10,200.00  for a blend that misses the recipe on strong fiber

    Without             Cheapest bill
    --min-strong-fiber       6,800.00

    """
}

test "a report with a blend has no such table, and asks the old buyer just once" {
  list_three_offers()
  limits = "--min-strong-fiber 50 --max-contamination 2.5 --max-moisture 12"
  expect run_with("offers.csv --dry-tonnes 120 {limits}") == 0
  expect OldBuyer.buy.calls.size == 1
  expect Stdout.out == """
    This is the cheapest blend that meets the recipe.

    Seller  Grade           Loads  Offered  Dry tonnes       Cost
    Ames    mixed paper         2        5      34.400   2,000.00
    Birch   old corrugated      3        3      54.000   7,200.00
    County  old newsprint       2        4      36.800   3,600.00
    Total                       7              125.200  12,800.00

    New bill  12,800.00
    Old bill  11,200.00  for a blend that misses the recipe on contamination, moisture

    Tightest limits first      Recipe      Blend     Room
    strong fiber, at least   50.000 %   52.157 %  2.157 %
    dry weight, at least    120.000 t  125.200 t  5.200 t
    contamination, at most    2.500 %    2.256 %  0.244 %
    moisture, at most        12.000 %   10.571 %  1.429 %

    """
}

test "a failure in Python for a row changes neither the report nor the exit code" {
  list_three_offers()
  OldBuyer.buy.answer_next(:ok([5, 1, 0]))
  OldBuyer.buy.answer_next(each(:malformed, :ok([6, 0, 0])))
  expect run_with("offers.csv --dry-tonnes 100 --min-strong-fiber 70") == 1
  expect Stdout.out.ends_with("--min-strong-fiber       6,800.00\n")
  expect Log.lines is [line] and line.starts_with("wastepaper: without --min-strong-fiber, the old")
}

fn expect_refusal(arguments: Str, message: Str) {
  expect run_with("offers.csv {arguments}") == 2 and Stdout.out.is_empty()
  expect Log.lines is [line] and line.contains(message)
}

test "a term's heading that's spelled as in the report is refused, with the right one" {
  (headings, right) =
    each(("Contracted,min_order", "contracted"), ("contracted,Min order", "min_order"))

  Fs.files["offers.csv"] = terms_example.replace("contracted,min_order", headings)
  expect_refusal("--dry-tonnes 40", right)
}

test "a seller's lines count together, however its spaces and accents are typed" {
  list("""
    {heading}
    Ames Recycling,mixed,5,20,1000,10,40,3
    Ames\u{a0} Recycling\u{a0},news,5,20,1100,10,40,3
    Mu\u{308}ller,mixed,1,20,1200,10,40,3
    M\u{fc}ller,news,5,20,1300,10,40,3
    Birch,mixed,5,20,2000,10,40,3
    """)
  expect run_with("offers.csv --dry-tonnes 90 --max-seller-share 40") == 0
  expect Stdout.out == """
    This is the cheapest blend that meets the recipe.

    Seller          Grade  Loads  Offered  Dry tonnes      Cost
    Ames Recycling  mixed      2        5      36.000  2,000.00
    M\u{fc}ller          mixed      1        1      18.000  1,200.00
    M\u{fc}ller          news       1        5      18.000  1,300.00
    Birch           mixed      1        5      18.000  2,000.00
    Total                      5               90.000  6,500.00

    New bill  6,500.00
    Old bill  5,000.00  for a blend that misses the recipe on seller share

    Tightest limits first                 Recipe     Blend     Room
    dry weight, at least                90.000 t  90.000 t  0.000 t
    share from Ames Recycling, at most  40.000 %  40.000 %  0.000 %

    """
}

test "a seller that's left blank is refused, with its line" {
  list("""
    {heading}
    Ames,mixed,5,20,1000,10,40,3
    {each("", " ", "\u{a0}\u{3000}")},news,5,20,1100,10,40,3
    Birch,mixed,5,20,2000,10,40,3
    """)
  expect_refusal("--dry-tonnes 70 --max-seller-share 50", "line 3")
}

test "two ditto marks that would swallow a line are refused, with the first one's line" {
  list("""
    {heading},contracted,notes
    Ames,mixed,5,20,1000,10,40,3,,call first
    Birch,mixed,5,20,1100,10,40,3,,"
    County,news,5,20,1900,10,40,3,3,"
    """)
  expect_refusal("--dry-tonnes 50", "line 3")
}

test "a note may still have several lines, or many commas" {
  list("""
    {heading},contracted,contracted_2026,notes
    Ames,mixed,5,20,1000,10,40,3,,4,"call first,
    and ask about bales, wire, pallets, tarps, hours, gates"
    Birch,mixed,5,20,1100,10,40,3,,2,"1, 2, 3, 4, 5, 8, 9, 10 May"
    County,news,5,20,1900,10,40,3,2,5,
    """)
  expect run_with("offers.csv --dry-tonnes 50") == 0
  expect Stdout.out == """
    This is the cheapest blend that meets the recipe.

    Seller  Grade  Loads  Offered  Contracted  Min order  Dry tonnes      Cost
    Ames    mixed      1        5           0          0      18.000  1,000.00
    County  news       2        5           2          0      36.000  3,800.00
    Total              3                                      54.000  4,800.00

    New bill  4,800.00
    Old bill  4,800.00
    Saving        0.00

    Tightest limits first    Recipe     Blend     Room
    dry weight, at least   50.000 t  54.000 t  4.000 t

    """
}

test "free loads aren't bought beyond the need" {
  list("""
    {heading}
    Ames Recycling,mixed paper,12,21.5,1290,14,34,4.8
    Birch Street Depot,mixed paper,100,19.8,0,10.5,41,3.1
    County Transfer,old newsprint,8,22,1870,9,28,0.9
    Dunmore Fiber,old corrugated,10,20.4,2450,12,76,2.6
    Eastgate Markets,old corrugated,4,17.25,2190,8,79,1.4
    Foley Box Plant,box cuttings,100,18.6,0,7,88,0.3
    Granite Sack Works,kraft cuttings,3,16,3520,6.5,96,0.2
    """)
  expect run_with("offers.csv --dry-tonnes 400 --max-seller-share 50") == 0
  expect Stdout.out == """
    This is the cheapest blend that meets the recipe.

    Seller              Grade         Loads  Offered  Dry tonnes      Cost
    Ames Recycling      mixed paper       1       12      18.490  1,290.00
    Birch Street Depot  mixed paper      11      100     194.931      0.00
    Foley Box Plant     box cuttings     11      100     190.278      0.00
    Total                                23              403.699  1,290.00

    New bill  1,290.00
    Old bill      0.00  for a blend that misses the recipe on seller share

    Tightest limits first                      Recipe      Blend     Room
    dry weight, at least                    400.000 t  403.699 t  3.699 t
    share from Birch Street Depot, at most   50.000 %   48.286 %  1.714 %

    """
}
