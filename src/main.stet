// The command line, the files and the exit codes.
import cli
import io
import system
import ./appraisal { Survey }
import ./columns { Column }
import ./cutting { Conditions, Costs, KerfCm, StumpCm }
import ./doubts
import ./input { Mistake }
import ./left_whole
import ./listing { Listing }
import ./patterns
import ./plan { RuleLimit }
import ./prices { Price, PriceList, WrittenPrice }
import ./reading
import ./report
import ./road
import ./taper { Taper }

type BarkPercent = Decimal(1) where 0 <= it <= 50, "has to be from 0 to 50"

// Predicts the logs in a stand of trees, chooses a few cutting patterns by tree size, and totals
// each owner's proceeds.
data Options {
  trees: cli.File,  // CSV with the columns tree, owner, diameter_cm, height_m and bend_cm
  prices: cli.File,  // CSV with the columns length_cm, diameter_cm, and price or price_per_m3
  patterns: cli.File,  // a line of log lengths in cm for each pattern, such as "600 400 ..."
  taper: Text,  // a trunk's width from x = 0 at the tip to 1 at the ground, as "2x - 2x^2 + x^3"
  bark: BarkPercent = 0,  // the share of a diameter that's bark
  stump: StumpCm = 20,  // the height of a stump
  kerf: KerfCm = 1,  // the width of a saw cut
  felling: WrittenPrice?,  // the cost of felling a tree, if any
  hauling: WrittenPrice?,  // the cost of hauling a cubic meter, if any
  // the cost of the road, if any, which the owners share by their logs' volume
  road: WrittenPrice?,
  rules: RuleLimit = 3,  // the most instructions to give the crew
  list: Listing?,        // print these as CSV, in place of the report
}

Options is cli.Cli {
  trees as "TREES",
  prices as "PRICES",
  patterns as "PATTERNS",
  taper as "--taper FORMULA",
  bark as "--bark PERCENT",
  stump as "--stump CM",
  kerf as "--kerf CM",
  felling as "--felling AMOUNT",
  hauling as "--hauling AMOUNT",
  road as "--road AMOUNT",
  rules as "--rules N",
  list as "--list"
}

// What each tree is charged, or none if no cost is given at all. Appraising gets only this, and so
// is never told the road's amount.
fn Options.costs(self) -> Costs? {
  claim (result else Costs {})
    == Costs { felling: @felling?.amount else 0, hauling: @hauling?.amount else 0 }

  if @felling is none and @hauling is none and @road is none { return none }
  Costs { felling: @felling?.amount else 0, hauling: @hauling?.amount else 0 }
}

// A cost that's given brings its columns, even if it's 0.
fn Options.columns(self) -> List<Column> {
  if @road is not none { return [:volume, :sales, :costs, :road] }
  if @costs() is not none { return [:volume, :sales, :costs] }
  []
}

table Trouble | exit_code: u8 {
  bad_input   | 1
  bad_usage   | 2
  lost_output | 3
  no_reader   | 141
}

data Failure { trouble: Trouble, message: Text }

fn load<T: Owned>(file: cli.File, parse: fn(Str) -> T fails Mistake) -> T {
  text = io.read_text(file.path()) catch e {
    fail Failure { trouble: :bad_usage, message: "{e.unquoted()}" }
  }

  parse(text) catch mistake {
    place = if mistake.line is some(line) { "{file}:{line}" } else { "{file}" }
    fail Failure { trouble: :bad_input, message: "{place}: {mistake.message}" }
  }
}

fn read_survey(options: Options) -> Survey {
  shape = Taper.parse(options.taper, bark_permille: options.bark.units) catch mistake {
    fail Failure { trouble: :bad_usage, message: "--taper: {mistake.message}" }
  }

  price_list = load(options.prices, text => PriceList.parse(text))
  Survey {
    patterns: load(options.patterns, text => patterns.parse(text, price_list)),
    stand: reading.from_file(options.trees.path())
      else load(options.trees, text => reading.parse(text)),
    conditions: Conditions {
      taper: shape,
      price_list,
      stump_cm: options.stump,
      kerf_cm: options.kerf,
      costs: options.costs(),
    },
  }
}

fn run(options: Options) {
  // A run that's refused gives no warnings.
  claim before Log.line(_) { Survey.appraise returned _ }

  survey = read_survey(options)
  appraised = survey.appraise(options.rules) catch mistake {
    fail Failure { trouble: :bad_input, message: mistake.message }
  }

  road_cost: Price = options.road?.amount else 0
  if road.would_overflow(appraised.proceeds, road_cost) {
    fail Failure { trouble: :bad_input, message: "with the road, the costs are too much to add up" }
  }

  var warnings = doubts.find(survey.stand, appraised.estimates_cm).warnings()
  if left_whole.find(survey, appraised.plan, appraised.estimates_cm) is some(found) {
    warnings.push(found.warning())
  }

  // These come first, so that `| head` doesn't lose them.
  for warning in warnings { Log.line("cedars: {system.unquoted_line(warning)}") }

  {
    match options.list {
      some(wanted) => listing.print(wanted, survey, appraised, road_cost, options.columns())
      none => io.write_stdout(report.text(survey, appraised, road_cost, options.columns()))
    }
  } catch e {
    trouble: Trouble = if e.reason is :closed { :no_reader } else { :lost_output }
    fail Failure { trouble, message: "the output is incomplete: {e.text()}" }
  }
}

fn main() -> u8 {
  options = cli.read<Options>("cedars", reject_repeats: true) catch e { return cli.report(e) }
  run(options) catch failure {
    // Like any other tool, it ends quietly after `| head`.
    if failure.trouble is :no_reader { return failure.trouble.exit_code }
    return io.report(failure.trouble.exit_code, "cedars: {system.unquoted_line(failure.message)}")
  }

  0
}
