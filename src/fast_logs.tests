import sim
import ./cutting { Conditions }
import ./samples { any_costs, any_pattern, any_prices, price_list, tapers, tree_header }
import ./patterns
import ./prices

fn expect_plain_list(rows: Str, patterns: [patterns.Pattern], conditions: Conditions) {
  trees = stand.parse(tree_header + rows)
  survey = Survey { stand: trees, patterns, conditions }
  appraised = survey.appraise(2)
  cache = TailCache.new(trees, appraised.saw, appraised.estimates_cm, trees_per_cell: 1)
  var list = plain_logs.header(conditions)
  for stretch in trees.stretches(7) {
    list.add(text_in(stretch, survey, appraised, cache).utf8_lossy())
  }

  expect list == plain_logs.whole_list(survey, appraised)
}

const name_parts: List<Str> = [
  "a",
  "a",
  "P",
  "7",
  "0",
  "-",
  "-",
  " ",
  ".",
  "_",
  "+",
  "=",
  "@",
  ",",
  ";",
  "\t",
  "\"\"",
  "'",
  "森",
  "＝",
  "\u{feff}",
  "sep=",
  "a name that takes up much more room than most do",
]

fn any_name() -> Text {
  List.filled_by(Sim.below(4), _ => sim.one_of(name_parts)).join("")
}

test "the list of logs is the plain writer's, whatever the names" (
  stump_cm: cutting.StumpCm,
  kerf_cm: cutting.KerfCm,
) {
  var rows = ""
  for plot in 0..1 + Sim.below(3) {
    (prefix, owner) = (any_name(), any_name() + "n" + any_name())
    first = 200 * plot + sim.one_of([0, 8, 98, 998])
    for serial in first..first + 1 + Sim.below(4) {
      height = if rows == "" or Sim.below(2) == 0 { "{200 + Sim.below(2500)}e-2" } else { "" }
      rows.add("\"{prefix}{plot}x{serial}\",\"{owner}\",{50 + Sim.below(600)}e-1,{height},")
      rows.add("{Sim.below(60)}e-1\n")
    }
  }

  conditions = Conditions {
    taper: sim.one_of(tapers),
    price_list: sim.one_of([price_list, any_prices(300_000)]),
    stump_cm,
    kerf_cm,
    costs: any_costs(300_000),
  }

  expect_plain_list(rows, [any_pattern(), any_pattern()], conditions)
}

test "the longest cells fit, and so do tags with no digits or nothing else" {
  dearest =
    prices.PriceList.parse("length_cm,diameter_cm,price\n50,1,1\n50,1000,20000000\n10000,1,3")
  conditions = Conditions {
    taper: tapers[each(0, 2, 3)],
    price_list: dearest,
    stump_cm: 120,
    kerf_cm: 10,
    costs: each<cutting.Costs?>(none, cutting.Costs { hauling: 2000 }),
  }

  pattern = patterns.parse(each("50 ...", "10000 50 ..."), dearest)
  expect_plain_list("a,A,1000,120,0\n5,A,1000,,100\n6,A,999.9,3,0\n", pattern, conditions)
}

test "the writer leaves every harmless name alone" {
  parts: List<Str> = ["", "a", "1", "-", " ", "_", "."]
  for n in 0..parts.size.pow(4) {
    name = List.filled_by(4, i => parts[n / parts.size.pow(i) % parts.size]).join("").trim_end()
    if name == "" or not is_harmless(name) { continue }
    expect sheet.text_of([NameRow { tree: name, owner: name, log: 1 }]) == "{name},{name},1\n"
  }
}

test "estimated trees that are alike share their tails" (kerf_cm: cutting.KerfCm) {
  var rows = "a,Ann,30,19.3,0\n"
  for i in 0..70 {
    (owner, height) =
      (if i % 23 < 3 { "=Bo" } else { "Ann" }, if Sim.below(4) == 0 { "21.5" } else { "" })
    rows.add("{i},{owner},30.{Sim.below(4)},{height},0.{Sim.below(3)}\n")
  }

  conditions = Conditions {
    taper: sim.one_of(tapers),
    price_list,
    stump_cm: 20,
    kerf_cm,
    costs: any_costs(300_000),
  }

  expect_plain_list(
    rows,
    [patterns.Pattern { lengths_cm: [601, 400], repeats_last: true }],
    conditions,
  )
}
