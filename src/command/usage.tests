// Mistakes on the command line, and output that nobody reads.
import server/scenarios { run_command, start_command }
import ../main { refused, usual, with_tool }

test "a wrong command line exits with 2" with scenarios {
  with_tool(() => {
    expect run_command("lost prices patterns --taper x")
      == refused(2, "lost: no such file or folder")
    expect run_command("{usual}+x") == refused(2, "--taper: there are two terms in x^1")
    expect run_command("trees prices patterns").exit_code == 2
    for option in ["--rules 0", "--stump 121", "--stump -1", "--kerf 11", "--bark 50.1"] {
      result = run_command("{usual} {option}")
      expect result.exit_code == 2 and result.stdout == "" and result.stderr.contains("has to be")
    }
  })
}

test "an option can't be given a value twice, even the same one" with scenarios {
  (name, first, second) = each<(Str, Str, Str)>(
    ("--road", "9000", "500"),
    ("--felling", "600", "0"),
    ("--hauling", "8000", "1"),
    ("--taper", "x", "x^2"),
    ("--bark", "0", "4"),
    ("--stump", "20", "30"),
    ("--kerf", "1", "2"),
    ("--rules", "3", "1"),
    ("--list", "owners", "logs"),
  )
  start = if name == "--taper" { "trees prices patterns" } else { usual }
  with_tool(() => {
    expect run_command("{start} {name} {first}").exit_code == 0
    for again in ["{name} {second}", "{name} {first}", "{name}={second}"] {
      expect run_command("{start} {name} {first} {again}")
        == refused(2, "{name} was given twice (see --help)")
    }
  })
}

test "a reader that goes away ends the tool with 141" with scenarios {
  with_tool(() => {
    process = start_command(usual)
    process.close_output()
    expect process.wait_for_exit(1m) == 141
  })
}
