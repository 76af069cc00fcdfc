// The report that people read: the crew's instructions, and each owner's proceeds.
import unicode
import ./appraisal { Appraisal, Survey }
import ./columns { Column }
import ./plan { Plan }
import ./prices { Money, Price }
import ./proceeds { Proceeds }
import ./road { Payout }

pub fn text(survey: Survey, appraised: Appraisal, road_cost: Price, shown: [Column]) -> Text {
  forgone = appraised.best_of_each - appraised.proceeds.stand.account.value()
  sections = [
    instructions(survey, appraised),
    when_to_stop(survey, appraised.plan),
    owners(appraised.proceeds, road_cost, shown),
    "Cutting each tree by its own best pattern would earn {amount(forgone)} more.\n",
  ]

  sections.join("\n")
}

fn amount(money: Money) -> Text { money.text().with_commas() }

fn instructions(survey: Survey, appraised: Appraisal) -> Text {
  rules = appraised.plan.rules
  var rows: List<List<Text>> = [["Tree diameter", "Logs from the stump up (cm)", "Trees", "Value"]]
  for i, rule in rules {
    pattern = survey.patterns[rule.pattern]
    (trees, value) = (appraised.bands[i].trees, appraised.bands[i].value)
    rows.push([band(appraised.plan, i), "{pattern}", trees.with_commas(), amount(value)])
  }

  unicode.format_table(rows, [:left, :left, :right, :right])
}

fn band(chosen: Plan, rule: Size) -> Text {
  from_cm = chosen.rules[rule].from_cm
  match chosen.rules.get(rule + 1) {
    none => if rule == 0 { "any" } else { "{from_cm} cm and up" }
    some(next) => if rule == 0 {
      "under {next.from_cm} cm"
    } else {
      "{from_cm} to {next.from_cm - 1}.9 cm"
    }
  }
}

fn when_to_stop(survey: Survey, chosen: Plan) -> Text {
  used = chosen.rules.map(rule => survey.patterns[rule.pattern])
  var lengths_cm = used.flat_map(pattern => pattern.lengths_cm).sorted()
  lengths_cm.dedup()

  var note = ""
  if used.any(pattern => pattern.repeats_last) {
    note.add("Dots mean to repeat the last length.\n")
  }

  note.add("Stop before a log whose thin end, without bark or bow, would be under:\n")
  for length_cm in lengths_cm {
    note.add(match survey.conditions.limit_cm(length_cm) {
      some(limit_cm) => "  {limit_cm} cm for a log of {length_cm} cm\n"
      none => "  (no log of {length_cm} cm pays, so stop before it)\n"
    })
  }

  note
}

fn owners(totals: Proceeds, road_cost: Price, shown: [Column]) -> Text {
  var headings: List<Text> = ["Owner", "Trees", "Estimated heights"]
  for column in shown { headings.push(column.report_heading) }
  headings.push("Proceeds")

  var rows: List<List<Text>> = [headings]
  for i, payout in road.payouts(totals, road_cost) {
    rows.push(payout_row(totals.by_owner.key_at(i), payout, shown))
  }

  rows.push([])
  rows.push(payout_row("Whole stand", Payout.of(totals.stand, road_cost), shown))
  unicode.format_table(rows, List.filled_by(headings.size, i => if i == 0 {
    :left
  } else {
    :right
  }))
}

fn payout_row(name: Str, payout: Payout, shown: [Column]) -> List<Text> {
  (share, account) = (payout.share, payout.share.account)
  var row: List<Text> = [name, share.trees.with_commas(), share.estimated_heights.with_commas()]
  for column in shown { row.push(column.cell(account, payout.road).with_commas()) }
  row.push(amount(account.value()))
  row
}
