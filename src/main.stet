// wastepaper OFFERS --dry-tonnes N [limits]
//
// Reads the offers, has the old Python buyer and the search each choose a blend, and prints a
// report.
import cli
import io
import system
import ./blend { Blend }
import ./market { PythonError }
import ./offer { Share }
import ./plan { Verdict }
import ./recipe { OrderWeight, Recipe }
import ./report
import ./rules
import ./trial { Trial }
import ./wording

// Chooses the cheapest whole truckloads of wastepaper that meet a fiber recipe.
data Options {
  offers: cli.File,                // a CSV file of the sellers' offers
  dry_tonnes: OrderWeight,         // buy at least this dry weight
  max_dry_tonnes: OrderWeight?,    // buy at most this dry weight
  min_strong_fiber: Share?,        // as a share of the dry weight
  max_contamination: Share?,       // as a share of the dry weight
  max_moisture: Share?,            // as a share of the delivered weight
  max_seller_share: Share?,        // as a share of the dry weight, from any one seller
  max_nodes: NodeCount = 100_000,  // cut each search short after this many branches
}
  where max_dry_tonnes is not some(most) or dry_tonnes <= most,
    "--dry-tonnes is above --max-dry-tonnes"

type NodeCount = Int where it >= 0, "can't be negative"

Options is cli.Cli {
  offers as "OFFERS",
  dry_tonnes as "--dry-tonnes TONNES",
  max_dry_tonnes as "--max-dry-tonnes TONNES",
  min_strong_fiber as "--min-strong-fiber PERCENT",
  max_contamination as "--max-contamination PERCENT",
  max_moisture as "--max-moisture PERCENT",
  max_seller_share as "--max-seller-share PERCENT"
}

fn Options.recipe(self) -> Recipe {
  Recipe {
    min_dry: @dry_tonnes,
    max_dry: @max_dry_tonnes,
    min_strong_fiber: @min_strong_fiber,
    max_contamination: @max_contamination,
    max_moisture: @max_moisture,
    max_seller_share: @max_seller_share,
  }
}

type Failure = bad_input(Text) | python(PythonError) | output_lost(Text)

table exit_code(verdict: Verdict) -> u8 {
  :cheapest(_) or :best_so_far(_, _) => 0
  :impossible                        => 1
  :undecided                         => 3
}

spec fn asks_for(options: Options, recipe: Recipe) -> Bool {
  recipe.min_dry == options.dry_tonnes
    and recipe.max_dry == options.max_dry_tonnes
    and recipe.min_strong_fiber == options.min_strong_fiber
    and recipe.max_contamination == options.max_contamination
    and recipe.max_moisture == options.max_moisture
    and recipe.max_seller_share == options.max_seller_share
}

// The first verdict is on the recipe that the options give. Only if there's no blend are there
// others, each on all of it but one limit.
spec fn is_due(options: Options, recipe: Recipe) -> Bool {
  (asks_for(options, recipe) and not plan.decide called)
    or any plan.decide(_, whole, _, _) returned :impossible {
      asks_for(options, whole)
        and any limit in rules.optional_limits(whole) { recipe == rules.all_but(limit, whole) }
    }
}

fn run(options: Options) -> Verdict {
  // Both buyers get all of the file's offers, and the recipe that the options give.
  claim before io.read_text(path) { path == options.offers.path() }
  claim before offer.read_all(text) { last io.read_text returned contents and contents == text }
  claim before market.old_purchase(offers, recipe) {
    is_due(options, recipe) and last offer.read_all returned listed and listed == offers
  }

  claim before plan.decide(lots, recipe, old_loads, max_nodes) {
    is_due(options, recipe)
      and max_nodes == options.max_nodes
      and (last offer.read_all returned listed and listed == lots.map(lot => lot.offer))
      and ((last market.old_purchase returned bought and bought == old_loads)
        or (plan.decide called and market.old_purchase failed _ and old_loads == []))
  }

  // What's printed is the report on the verdict that's returned, and nothing else.
  claim if succeeds {
    any plan.decide(lots, recipe, old_loads, _) returned verdict {
      verdict == result
        and asks_for(options, recipe)
        and io.printed() is some(text)
        and any trials: List<Trial> {
          wording.is_report(text, lots, recipe, old_loads, verdict, trials)
            and (verdict is not :impossible or trial.are_trials_of(trials, lots, recipe))
        }
    }
  }

  // It only fails for a cause, and then prints nothing unless it was the printing that failed.
  claim (fails :bad_input(_)) == (io.read_text failed _ or offer.read_all failed _)
  claim (fails :python(_))
    == (market.convert failed _ or (market.old_purchase failed _ and not plan.decide called))
  claim (fails :output_lost(_)) == (io.write_stdout failed _)
  claim if fails :bad_input(_) | :python(_) { io.printed() == [] }

  text = io.read_text(options.offers.path()) catch e { fail Failure.bad_input("{e}") }
  offers = offer.read_all(text) catch e { fail Failure.bad_input("{options.offers}: {e}") }
  recipe = options.recipe()
  lots = market.convert(offers) catch e { fail Failure.python(e) }
  old_loads = market.old_purchase(offers, recipe) catch e { fail Failure.python(e) }

  verdict = plan.decide(lots, recipe, old_loads, options.max_nodes)
  trials = if verdict is :impossible {
    trial.without_each_limit(lots, recipe, options.max_nodes)
  } else {
    List<Trial>()
  }

  io.write_stdout(report.render(lots, recipe, Blend.of(lots, old_loads), verdict, trials)) catch e {
    fail Failure.output_lost("{e}")
  }

  verdict
}

fn report_error(code: u8, message: Str) -> u8 {
  io.report(code, "wastepaper: {system.unquoted_line(message)}")
}

fn main() -> u8 {
  claim never uses Stdout except [run, cli.read, cli.report]
  claim before run(options) {
    not run called and last cli.read<Options> returned given and given == options
  }

  claim run called or cli.read<Options> failed _

  // The exit code is the one that the README gives.
  claim every run returned verdict {
    result == match verdict {
      :cheapest(_) | :best_so_far(_, _) => 0
      :impossible => 1
      :undecided => 3
    }
  }

  claim every run failed failure {
    result == if failure is :bad_input(_) { 2 } else { 4 }
  }

  options = cli.read<Options>("wastepaper") catch e { return cli.report(e) }
  verdict = run(options) catch failure {
    return match failure {
      :bad_input(message) => report_error(2, message)
      :python(error) => report_error(4, "the old Python module {market.explain(error)}")
      :output_lost(message) => report_error(4, "the output is incomplete: {message}")
    }
  }

  exit_code(verdict)
}
