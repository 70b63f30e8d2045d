// Runs the command on contracts, minimum orders and the cap.
import system { FakeEnv, FakeLog, FakeStdout }
import ../main { disk, heading, list, quality, run_with }

with Env = FakeEnv.new(), Fs, Disk = disk(), Log = FakeLog.new(), Stdout, Console = FakeStdout.new()

const terms_report: [u8] = embed "../../examples/terms_report.txt"

test "contracted loads count in every total, limit and bill" {
  list("""
    {heading},contracted
    Ames Recycling,mixed paper,6,21.5,1290,14,34,4.8,2
    Birch Street Depot,mixed paper,4,19.8,1310,10.5,41,3.1,
    County Transfer,old newsprint,4,22,1870,9,28,0.9,2
    Dunmore Fiber,old corrugated,6,20.4,2450,12,76,2.6,0
    Eastgate Markets,old corrugated,4,17.25,2190,8,79,1.4,
    Foley Box Plant,box cuttings,4,18.6,3160,7,88,0.3,
    """)
  expect run_with("offers.csv --dry-tonnes 200 {quality}") == 0
  expect Stdout.out == """
    This is the cheapest blend that meets the recipe.

    Seller            Grade           Loads  Offered  Contracted  Min order  Dry tonnes       Cost
    Ames Recycling    mixed paper         2        6           2          0      36.980   2,580.00
    County Transfer   old newsprint       2        4           2          0      40.040   3,740.00
    Dunmore Fiber     old corrugated      4        6           0          0      71.808   9,800.00
    Eastgate Markets  old corrugated      4        4           0          0      63.480   8,760.00
    Total                                12                                     212.308  24,880.00

    New bill  24,880.00
    Old bill  25,870.00
    Saving       990.00

    Tightest limits first      Recipe      Blend      Room
    strong fiber, at least   60.000 %   60.529 %   0.529 %
    moisture, at most        11.000 %   10.645 %   0.355 %
    dry weight, at least    200.000 t  212.308 t  12.308 t
    contamination, at most    2.500 %    2.304 %   0.196 %

    """
}

test "we buy nothing from a line, or at least its minimum order" {
  list("""
    {heading},min_order
    Ames Recycling,mixed paper,6,21.5,1290,14,34,4.8,3
    Birch Street Depot,mixed paper,4,19.8,1310,10.5,41,3.1,4
    County Transfer,old newsprint,4,22,1870,9,28,0.9,5
    Dunmore Fiber,old corrugated,6,20.4,2450,12,76,2.6,4
    Eastgate Markets,old corrugated,4,17.25,2190,8,79,1.4,
    Foley Box Plant,box cuttings,4,18.6,3160,7,88,0.3,2
    """)
  expect run_with("offers.csv --dry-tonnes 200 {quality}") == 0
  expect Stdout.out == """
    This is the cheapest blend that meets the recipe.

    Seller              Grade           Loads  Offered  Contracted  Min order  Dry tonnes       Cost
    Birch Street Depot  mixed paper         4        4           0          4      70.884   5,240.00
    Dunmore Fiber       old corrugated      4        6           0          4      71.808   9,800.00
    Eastgate Markets    old corrugated      4        4           0          0      63.480   8,760.00
    Total                                  12                                     206.172  23,800.00

    New bill  23,800.00
    Old bill  24,770.00  for a blend that misses the recipe on minimum orders

    Tightest limits first      Recipe      Blend     Room
    dry weight, at least    200.000 t  206.172 t  6.172 t
    contamination, at most    2.500 %    2.402 %  0.098 %
    moisture, at most        11.000 %   10.282 %  0.718 %
    strong fiber, at least   60.000 %   64.890 %  4.890 %

    """
}

test "a contracted load counts toward its line's minimum order" {
  list("""
    {heading},contracted,min_order
    Ames,mixed paper,5,20,1000,10,40,3,0,4
    Birch,mixed paper,5,20,1200,10,40,3,0,0
    County,mixed paper,5,20,1300,10,40,3,1,2
    """)
  expect run_with("offers.csv --dry-tonnes 72") == 0
  expect Stdout.out == """
    This is the cheapest blend that meets the recipe.

    Seller  Grade        Loads  Offered  Contracted  Min order  Dry tonnes      Cost
    Birch   mixed paper      2        5           0          0      36.000  2,400.00
    County  mixed paper      2        5           1          2      36.000  2,600.00
    Total                    4                                      72.000  5,000.00

    New bill  5,000.00
    Old bill  4,300.00  for a blend that misses the recipe on minimum orders

    Tightest limits first    Recipe     Blend     Room
    dry weight, at least   72.000 t  72.000 t  0.000 t

    """
}

test "contracts that are over the greatest weight leave no blend" {
  list("""
    {heading},contracted
    Ames,mixed paper,5,20,1000,10,40,3,3
    Birch,old corrugated,4,20,2000,10,75,2,
    """)
  expect run_with("offers.csv --dry-tonnes 30 --max-dry-tonnes 50") == 1
  expect Stdout.out == """
    No blend of whole loads from these offers meets the recipe.

    Old bill  3,000.00  for a blend that misses the recipe on dry weight

    Without           Cheapest bill
    --max-dry-tonnes       3,000.00

    """
}

test "terms that are all 0 or empty add no columns" {
  list("""
    {heading},contracted,min_order
    Ames,mixed paper,5,20,1000,10,40,3,,0
    Birch,old corrugated,4,20,2000,10,75,2,0,
    """)
  expect run_with("offers.csv --dry-tonnes 70 --min-strong-fiber 55") == 0
  expect Stdout.out == """
    This is the cheapest blend that meets the recipe.

    Seller  Grade           Loads  Offered  Dry tonnes      Cost
    Ames    mixed paper         2        5      36.000  2,000.00
    Birch   old corrugated      2        4      36.000  4,000.00
    Total                       4               72.000  6,000.00

    New bill  6,000.00
    Old bill  6,000.00
    Saving        0.00

    Tightest limits first     Recipe     Blend     Room
    dry weight, at least    70.000 t  72.000 t  2.000 t
    strong fiber, at least  55.000 %  57.500 %  2.500 %

    """
}

test "a contract for more loads than are on offer is refused" {
  list("""
    {heading},contracted
    Ames,mixed paper,5,20,1000,10,40,3,6
    Birch,old corrugated,4,20,2000,10,75,2,
    """)
  expect run_with("offers.csv --dry-tonnes 30") == 2
  expect Stdout.out.is_empty()
  expect Log.lines == ["wastepaper: offers.csv: contracted is above loads, on line 2"]
}

test "a seller's lines count together, and exactly on the cap meets it" {
  list("""
    {heading}
    Ames,mixed paper,4,20,1000,10,40,3
    Birch,old corrugated,4,20,2000,10,75,2
    Ames,old newsprint,4,20,1100,10,30,1
    """)
  expect run_with("offers.csv --dry-tonnes 108 --max-seller-share 50") == 0
  expect Stdout.out == """
    This is the cheapest blend that meets the recipe.

    Seller  Grade           Loads  Offered  Dry tonnes      Cost
    Ames    mixed paper         3        4      54.000  3,000.00
    Birch   old corrugated      3        4      54.000  6,000.00
    Total                       6              108.000  9,000.00

    New bill  9,000.00
    Old bill  6,200.00  for a blend that misses the recipe on seller share

    Tightest limits first        Recipe      Blend     Room
    dry weight, at least      108.000 t  108.000 t  0.000 t
    share from Ames, at most   50.000 %   50.000 %  0.000 %

    """
}

test "contracts, minimum orders and the cap are kept together" {
  expect run_with("terms.csv --dry-tonnes 200 {quality} --max-seller-share 34") == 0
  expect Stdout.out == terms_report
}

test "limits that tie are in the order of the options, and of sellers that tie the first is shown" {
  list("""
    {heading}
    Birch,kraft,3,20,3000,10,90,0
    Ames,mixed paper,4,20,1000,10,40,0
    Birch,old corrugated,4,20,2000,10,75,0
    County,mixed paper,4,20,500,10,40,1
    """)
  limits = "--min-strong-fiber 0 --max-contamination 0 --max-seller-share 50"
  expect run_with("offers.csv --dry-tonnes 72 {limits}") == 0
  expect Stdout.out == """
    This is the cheapest blend that meets the recipe.

    Seller  Grade           Loads  Offered  Dry tonnes      Cost
    Ames    mixed paper         2        4      36.000  2,000.00
    Birch   old corrugated      2        4      36.000  4,000.00
    Total                       4               72.000  6,000.00

    New bill  6,000.00
    Old bill  4,000.00  for a blend that misses the recipe on seller share

    Tightest limits first        Recipe     Blend      Room
    dry weight, at least       72.000 t  72.000 t   0.000 t
    contamination, at most      0.000 %   0.000 %   0.000 %
    share from Birch, at most  50.000 %  50.000 %   0.000 %
    strong fiber, at least      0.000 %  57.500 %  57.500 %

    """
}
