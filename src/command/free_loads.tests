// Runs the command on markets that have free loads.
import system { FakeEnv, FakeLog, FakeStdout }
import ../main { disk, heading, list, run_with }

with Env = FakeEnv.new(), Fs, Disk = disk(), Log = FakeLog.new(), Stdout, Console = FakeStdout.new()

test "free loads aren't bought beyond the need" {
  list("""
    {heading}
    Ames Recycling,mixed paper,12,21.5,1290,14,34,4.8
    Birch Street Depot,mixed paper,100,19.8,0,10.5,41,3.1
    County Transfer,old newsprint,8,22,1870,9,28,0.9
    Dunmore Fiber,old corrugated,10,20.4,2450,12,76,2.6
    Eastgate Markets,old corrugated,4,17.25,2190,8,79,1.4
    Foley Box Plant,box cuttings,100,18.6,0,7,88,0.3
    Granite Sack Works,kraft cuttings,3,16,3520,6.5,96,0.2
    """)
  expect run_with("offers.csv --dry-tonnes 400 --max-seller-share 50") == 0
  expect Stdout.out == """
    This is the cheapest blend that meets the recipe.

    Seller              Grade         Loads  Offered  Dry tonnes      Cost
    Ames Recycling      mixed paper       1       12      18.490  1,290.00
    Birch Street Depot  mixed paper      11      100     194.931      0.00
    Foley Box Plant     box cuttings     11      100     190.278      0.00
    Total                                23              403.699  1,290.00

    New bill  1,290.00
    Old bill      0.00  for a blend that misses the recipe on seller share

    Tightest limits first                      Recipe      Blend     Room
    dry weight, at least                    400.000 t  403.699 t  3.699 t
    share from Birch Street Depot, at most   50.000 %   48.286 %  1.714 %

    """
}

test "the old buyer's spare free loads are left out of a blend that's as cheap as any" {
  list("""
    {heading}
    Ames,mixed paper,3,5,0,10,40,3
    Birch,old corrugated,4,20,2000,10,75,2
    """)
  expect run_with("offers.csv --dry-tonnes 40") == 0
  expect Stdout.out == """
    This is the cheapest blend that meets the recipe.

    Seller  Grade           Loads  Offered  Dry tonnes      Cost
    Ames    mixed paper         1        3       4.500      0.00
    Birch   old corrugated      2        4      36.000  4,000.00
    Total                       3               40.500  4,000.00

    New bill  4,000.00
    Old bill  4,000.00
    Saving        0.00

    Tightest limits first    Recipe     Blend     Room
    dry weight, at least   40.000 t  40.500 t  0.500 t

    """
}
