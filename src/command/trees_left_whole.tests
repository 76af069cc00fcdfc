// Trees that get no log by the plan, but would by another pattern.
import sim
import server/scenarios { CommandResult, run_command }
import ../main { left_whole_line, run_on, with_tool }
import ./model {
  ModelRun, ModelTerms, ModelTree, in_cm, in_money, model_command, model_logs, model_patterns,
}

const bent_trees = "B47,Mori,50,28,0\nB48,Mori,50,28,0\nB49,Ueda,50,28,13\n"

const beam_prices =
  "length_cm,diameter_cm,price\n600,16,2610\n600,30,16000\n400,14,860\n400,20,2240\n"

const beams_or_posts = "600 ...\n400 ...\n"

test "a large bent tree that gets no log by the plan is named, and no figure changes"
    with scenarios {
  stdout = """
    owner,trees,estimated_heights,proceeds,volume_m3,sales,costs
    Mori,2,0,41240.00,3.316,42440.00,1200.00
    Ueda,1,0,-600.00,0.000,0.00,600.00

    """
  with_tool(() => {
    expect run_on(bent_trees, beam_prices, beams_or_posts, "--felling 600 --list owners")
      == CommandResult { stdout, stderr: left_whole_line("1", "B49, 50.0") }
  })
}

test "the mill's list has no log from a tree that's left whole" with scenarios {
  trees = "B47,Mori,50,28,0\nB48,Mori,50,,0\nB49,Ueda,50,,13\nB50,Ueda,50,28,13\n"
  listed = beam_prices.replace("16000", "26000")
  stdout = """
    length_cm,class_cm,logs,estimated_logs,volume_m3,sales
    600,16,4,2,1.396,10440.00
    600,30,2,1,1.920,52000.00

    """
  with_tool(() => {
    expect run_on(trees, listed, beams_or_posts, "--list mill")
      == CommandResult { stdout, stderr: left_whole_line("2", "B49, 50.0") }
  })
}

test "trees that are left whole are counted after the doubtful ones, and the tag is escaped"
    with scenarios {
  rows = List.filled_by(1203, i => "{i},Ueda,49.9,28,13\n").join("")
  trees = "{rows}\"B\u{1b}[1m\",Ueda,50,9.99,9\n{bent_trees}"

  // At this price, the two straight trees decide the plan.
  listed = beam_prices.replace("16000", "20000000")
  with_tool(() => {
    for option in ["--rules 1", "--rules 1 --list mill"] {
      result = run_on(trees, listed, beams_or_posts, option)
      expect result.exit_code == 0
      expect result.stderr
        == "cedars: check tree B\\x1b[1m: 50.0 cm thick and 9.99 m tall\n"
          + left_whole_line("1,205", "B\\x1b[1m, 50.0")
    }
  })
}

test "the trees that get no log by the plan, but would by another pattern, are the model's" (
  first: ModelTree,
  others: List<ModelTree>,
  settings: ModelRun,
  terms: ModelTerms,
) with scenarios {
  // Good beams draw the plan toward a first log that many trees can't give.
  trees = [first] + others + List.filled_by(Sim.below(9), _ => ModelTree {
    is_anns: true,
    diameter: 12 + Sim.below(8),
    height: Sim.below(41),
    bend: sim.one_of([0, 0, 40]),
  })

  with_tool(() => {
    command = model_command(trees, settings, terms) + " --hauling {in_money(501 * terms.hauling)}"
    listed = run_command("{command} --list trees")

    var missed = List<Int>()
    for i, tree in trees {
      chosen = model_patterns.find(listed.stdout.lines()[1 + i].split(',').list()[5])
        else panic("the pattern is one of those listed")
      counts = List.filled_by(3, pattern => model_logs(tree, pattern, settings, terms).size)
      if counts[chosen] == 0 and counts.sum() > 0 { missed.push(i) }
    }

    last_line = match missed.sorted_by(i => -trees[i].diameter).first() {
      some(i) => left_whole_line("{missed.size}", "{i}, {in_cm(trees[i].diameter_mm())}")
      none => ""
    }

    doubts = listed.stderr.lines().filter(line => line.contains("check")).map(line => "{line}\n")
    expect listed.stderr == doubts.join("") + last_line
  })
}
