// Runs the command on files as people and spreadsheets type them.
import system { FakeEnv, FakeLog, FakeStdout }
import ../main { disk, heading, list, run_with, terms_example }

with Env = FakeEnv.new(), Fs, Disk = disk(), Log = FakeLog.new(), Stdout, Console = FakeStdout.new()

fn expect_refusal(arguments: Str, message: Str) {
  expect run_with("offers.csv {arguments}") == 2 and Stdout.out.is_empty()
  expect Log.lines is [line] and line.contains(message)
}

test "a term's heading that's spelled as in the report is refused, with the right one" {
  (headings, right) =
    each(("Contracted,min_order", "contracted"), ("contracted,Min order", "min_order"))

  Fs.files["offers.csv"] = terms_example.replace("contracted,min_order", headings)
  expect_refusal("--dry-tonnes 40", right)
}

test "a seller's lines count together, however its spaces and accents are typed" {
  list("""
    {heading}
    Ames Recycling,mixed,5,20,1000,10,40,3
    Ames\u{a0} Recycling\u{a0},news,5,20,1100,10,40,3
    Mu\u{308}ller,mixed,1,20,1200,10,40,3
    M\u{fc}ller,news,5,20,1300,10,40,3
    Birch,mixed,5,20,2000,10,40,3
    """)
  expect run_with("offers.csv --dry-tonnes 90 --max-seller-share 40") == 0
  expect Stdout.out == """
    This is the cheapest blend that meets the recipe.

    Seller          Grade  Loads  Offered  Dry tonnes      Cost
    Ames Recycling  mixed      2        5      36.000  2,000.00
    M\u{fc}ller          mixed      1        1      18.000  1,200.00
    M\u{fc}ller          news       1        5      18.000  1,300.00
    Birch           mixed      1        5      18.000  2,000.00
    Total                      5               90.000  6,500.00

    New bill  6,500.00
    Old bill  5,000.00  for a blend that misses the recipe on seller share

    Tightest limits first                 Recipe     Blend     Room
    dry weight, at least                90.000 t  90.000 t  0.000 t
    share from Ames Recycling, at most  40.000 %  40.000 %  0.000 %

    """
}

test "a seller that's left blank is refused, with its line" {
  list("""
    {heading}
    Ames,mixed,5,20,1000,10,40,3
    {each("", " ", "\u{a0}\u{3000}")},news,5,20,1100,10,40,3
    Birch,mixed,5,20,2000,10,40,3
    """)
  expect_refusal("--dry-tonnes 70 --max-seller-share 50", "line 3")
}

test "two ditto marks that would swallow a line are refused, with the first one's line" {
  list("""
    {heading},contracted,notes
    Ames,mixed,5,20,1000,10,40,3,,call first
    Birch,mixed,5,20,1100,10,40,3,,"
    County,news,5,20,1900,10,40,3,3,"
    """)
  expect_refusal("--dry-tonnes 50", "line 3")
}

test "a note may still have several lines, or many commas" {
  list("""
    {heading},contracted,contracted_2026,notes
    Ames,mixed,5,20,1000,10,40,3,,4,"call first,
    and ask about bales, wire, pallets, tarps, hours, gates"
    Birch,mixed,5,20,1100,10,40,3,,2,"1, 2, 3, 4, 5, 8, 9, 10 May"
    County,news,5,20,1900,10,40,3,2,5,
    """)
  expect run_with("offers.csv --dry-tonnes 50") == 0
  expect Stdout.out == """
    This is the cheapest blend that meets the recipe.

    Seller  Grade  Loads  Offered  Contracted  Min order  Dry tonnes      Cost
    Ames    mixed      1        5           0          0      18.000  1,000.00
    County  news       2        5           2          0      36.000  3,800.00
    Total              3                                      54.000  4,800.00

    New bill  4,800.00
    Old bill  4,800.00
    Saving        0.00

    Tightest limits first    Recipe     Blend     Room
    dry weight, at least   50.000 t  54.000 t  4.000 t

    """
}

test "extra zeros, CR LF and a last line with no end are accepted" {
  list(
    "{heading},min_order\r\n"
      + "Ames,mixed paper,3,20,900,10,40,3,4\r\n"
      + "Birch,mixed paper,5,20.50000,1290.500,10.000,40,3,"
  )
  expect run_with("offers.csv --dry-tonnes 50") == 0
  expect Stdout.out == """
    This is the cheapest blend that meets the recipe.

    Seller  Grade        Loads  Offered  Contracted  Min order  Dry tonnes      Cost
    Birch   mixed paper      3        5           0          0      55.350  3,871.50
    Total                    3                                      55.350  3,871.50

    New bill  3,871.50
    Old bill  2,700.00  for a blend that misses the recipe on minimum orders

    Tightest limits first    Recipe     Blend     Room
    dry weight, at least   50.000 t  55.350 t  5.350 t

    """
}

test "names that differ in case, or by a zero-width space, are different sellers" {
  list("""
    {heading}
    Ames,mixed paper,5,20,1000,10,40,3
    Ames\u{200b},old newsprint,5,20,1100,10,30,1
    ames,kraft,5,20,1200,10,90,1
    """)
  expect run_with("offers.csv --dry-tonnes 54 --max-seller-share 34") == 0
  expect Stdout.out == """
    This is the cheapest blend that meets the recipe.

    Seller  Grade          Loads  Offered  Dry tonnes      Cost
    Ames    mixed paper        1        5      18.000  1,000.00
    Ames\u{200b}    old newsprint      1        5      18.000  1,100.00
    ames    kraft              1        5      18.000  1,200.00
    Total                      3               54.000  3,300.00

    New bill  3,300.00
    Old bill  3,000.00  for a blend that misses the recipe on seller share

    Tightest limits first       Recipe     Blend     Room
    dry weight, at least      54.000 t  54.000 t  0.000 t
    share from Ames, at most  34.000 %  33.333 %  0.667 %

    """
}
