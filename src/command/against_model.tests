// The command's figures, compared with the plain model's on drawn stands.
import server/scenarios { run_command }
import ../main { with_tool }
import ../prices { Price }
import ./model {
  ModelLog, ModelRun, ModelTerms, ModelTree, in_m3, in_money, model_account, model_best,
  model_cells, model_command, model_logs, model_parts, model_patterns, model_prices, model_value,
}

test "the command agrees with a plain model" (
  first: ModelTree,
  others: List<ModelTree>,
  settings: ModelRun,
) with scenarios {
  trees = [first] + others
  with_tool(() => {
    command = model_command(trees, settings) + " --list"
    listed = run_command("{command} trees").stdout
    var by_owner = Map<Text, Int>()
    expect listed.lines().size == 1 + trees.size
    for i, tree in trees {
      cells = listed.lines()[1 + i].split(',').list()
      pattern = model_patterns.find(cells[5]) else panic("the pattern is one of those listed")
      value = model_value(tree, pattern, settings, ModelTerms {}) / 100
      expect cells[11] == "{value}.00"
      expect cells[7..11].sum(cell => cell.to_int() else panic("a length")) == tree.height_cm()
      by_owner.get_or_insert(if tree.is_anns { "Ann" } else { "Bo" }, 0) += value
    }

    expect 100 * by_owner.values().sum() == model_best(trees, settings, ModelTerms {})
    owners = run_command("{command} owners").stdout
    expect owners.lines()[1..].map(line => "{line.cut(',').0} {line.cut_last(',').1 else ""}")
      == by_owner.map((owner, value) => "{owner} {value}.00")
  })
}

test "the command agrees with the model on rates and costs" (
  first: ModelTree,
  others: List<ModelTree>,
  settings: ModelRun,
  terms: ModelTerms,
  road_cost: Price,
) with scenarios {
  trees = [first] + others
  with_tool(() => {
    command = model_command(trees, settings, terms)
      + " --felling {in_money(37 * terms.felling)} --hauling {in_money(501 * terms.hauling)}"

    listed = run_command("{command} --list trees").stdout
    var by_owner = Map<Text, [Int; 3]>(), logs = List<ModelLog>()
    expect listed.lines().size == 1 + trees.size
    for i, tree in trees {
      cells = listed.lines()[1 + i].split(',').list()
      pattern = model_patterns.find(cells[5]) else panic("the pattern is one of those listed")
      cut = model_logs(tree, pattern, settings, terms)
      account = model_account(cut, terms)
      expect cells[11..].join(",") == model_cells(account)
      edit sum = by_owner.get_or_insert(cells[1], [0; 3])
      for j in 0..3 { sum[j] += account[j] }
      logs.extend(cut)
    }

    expect run_command("{command} --list owners").stdout
        .lines()[1..]
        .map(line => { line.split(',').list()[3..].join(",") })
      == by_owner.map((_, sum) => model_cells(sum))
    expect run_command("{command} --list logs").stdout
        .lines()[1..]
        .map(line => { line.split(',').list()[8..].join(",") })
      == logs.map(
        log => "{log.class},{in_money(log.price)},{in_m3(log.liters)},{in_money(log.hauling)}"
      )

    var lots = "length_cm,class_cm,logs,estimated_logs,volume_m3,sales\n"
    for (length, class, _) in model_prices {
      alike = logs.filter(log => log.length == length and log.class == class)
      if alike.is_empty() { continue }
      [liters, sales, _] = model_account(alike, terms)
      lots.add("{length},{class},{alike.size},0,{in_m3(liters)},{in_money(sales)}\n")
    }

    expect run_command("{command} --list mill").stdout == lots

    kept = by_owner.values().sum(sum => sum[1] - sum[2])
    expect kept == model_best(trees, settings, terms)
    best_of_each = trees.sum(tree => {
      List.filled_by(3, pattern => model_value(tree, pattern, settings, terms)).max() else 0
    })

    expect run_command(command).stdout
      .replace(",", "")
      .ends_with(" {in_money(best_of_each - kept)} more.\n")

    sums = by_owner.values()
    parts = model_parts(road_cost.units, sums.map(sum => sum[0]))
    expect run_command("{command} --road {road_cost} --list owners").stdout
        .lines()[1..]
        .map(line => { line.split(',').list()[3..].join(",") })
      == List.filled_by(sums.size, i => {
        [liters, sales, costs] = sums[i]
        "{model_cells([liters, sales, costs + parts[i]])},{in_money(parts[i])}"
      })
  })
}
