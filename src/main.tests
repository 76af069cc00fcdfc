// These tests run the real main on a simulated machine.
import server/scenarios { CommandResult, run_command, start_command, write_file }

// With the taper "x", each of these loses a tenth of its diameter in every 180 cm.
const tree_file = """
  tree,owner,diameter_cm,height_m,bend_cm
  1,Ann,30.9,19.3,0
  2,Bo,20,19.3,0
  3,Bo,30,,0
  4,Ann,30.5,19.3,9
  5,Cy,8,19.3,0
  6,Cy,24.5,19.3,0.4
  """
const price_file = "length_cm,diameter_cm,price\n300,14,600\n400,19,1400\n600,20,2500.50\n"
const pattern_file = "300 ...\n400\n600\n"
const usual = "trees prices patterns --taper x"

fn with_tool(scene: fn()) {
  files = [("trees", tree_file), ("prices", price_file), ("patterns", pattern_file)]
  scenarios.run(main, autostart: false, files: files.map(x => (x.0, x.1.bytes)), scene)
}

fn refused(exit_code: u8, message: Str) -> CommandResult {
  CommandResult { exit_code, stderr: "cedars: {message}\n" }
}

test "the report on a stand that was worked out by hand" with scenarios {
  expected = """
    Tree diameter  Logs from the stump up (cm)  Trees     Value
    under 24 cm    300 ...                          2  1,200.00
    24 to 29.9 cm  400                              1  1,400.00
    30 cm and up   600                              3  5,001.00

    Dots mean to repeat the last length.
    Stop before a log whose thin end, without bark or bow, would be under:
      14 cm for a log of 300 cm
      19 cm for a log of 400 cm
      20 cm for a log of 600 cm

    Owner        Trees  Estimated heights  Proceeds
    Ann              2                  0  2,500.50
    Bo               2                  1  3,700.50
    Cy               2                  0  1,400.00

    Whole stand      6                  1  7,601.00

    Cutting each tree by its own best pattern would earn 1,200.00 more.

    """
  with_tool(() => {
    expect run_command(usual) == CommandResult { stdout: expected }
  })
}

test "one rule covers trees of any size" with scenarios {
  with_tool(() => {
    expect run_command("{usual} --rules 1").stdout.lines()[1].words().list()
      == ["any", "300", "...", "6", "7,200.00"]
  })
}

test "a mistake in a file exits with 1, and says where it is" with scenarios {
  with_tool(() => {
    write_file("trees", "{tree_file}\n2,Cy,20,,0")
    expect run_command(usual) == refused(1, "trees:8: tree 2 is already on line 3")
    write_file("patterns", "300\n500")
    expect run_command(usual) == refused(1, "patterns:2: the price list has no logs of 500 cm")
    write_file("prices", "")
    expect run_command(usual) == refused(1, "prices: there are no prices")
  })
}

test "a wrong command line exits with 2" with scenarios {
  with_tool(() => {
    expect run_command("lost prices patterns --taper x")
      == refused(2, "lost: no such file or folder")
    expect run_command("{usual}+x") == refused(2, "--taper: there are two terms in x^1")
    expect run_command("trees prices patterns").exit_code == 2
    for option in ["--rules 0", "--stump 121", "--stump -1", "--kerf 11", "--bark 50.1"] {
      result = run_command("{usual} {option}")
      expect result.exit_code == 2 and result.stdout == "" and result.stderr.contains("has to be")
    }
  })
}

table Input   | file: Str  | text: Str {
  of_trees    | "trees"    | tree_file
  of_prices   | "prices"   | price_file
  of_patterns | "patterns" | pattern_file
}

test "a damaged file is read or refused, without a panic" (
  damaged: Input,
  position: u16,
  new_byte: u8?,
) with scenarios {
  var bytes = copy damaged.text.bytes
  index = Int(position) % bytes.size
  if new_byte is some(byte) { bytes[index] = byte } else { bytes.truncate(index) }
  with_tool(() => {
    write_file(damaged.file, bytes)
    result = run_command(usual)
    if bytes.utf8() is none {
      expect result.exit_code == 2
    } else if result.stdout == "" {
      expect result.exit_code == 1 and result.stderr.starts_with("cedars: ")
    } else {
      expect result.exit_code == 0 and result.stderr == ""
    }
  })
}

test "a reader that goes away ends the tool with 141" with scenarios {
  with_tool(() => {
    process = start_command(usual)
    process.close_output()
    expect process.wait_for_exit(1m) == 141
  })
}
