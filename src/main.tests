// Runs the real main on a simulated machine, for the tests in command/, which has a file for each
// subject. This file has the helpers and the inputs that more than one of them needs.
import server/scenarios { CommandResult, run_command, write_file }
import ./samples { open_quote, tree_header }

// The machine starts with the usual three files.
pub fn with_tool(scene: fn()) {
  files = [("trees", tree_file), ("prices", price_file), ("patterns", pattern_file)]
  scenarios.run(main, autostart: false, files: files.map(x => (x.0, x.1.bytes)), scene)
}

// Replaces the three files, and runs the command on them.
pub fn run_on(
  tree_rows: Str,
  price_text: Str,
  pattern_text: Str,
  options: Str,
  header: Str = tree_header,
  taper: Str = "x",
) -> CommandResult {
  write_file("trees", header + tree_rows)
  write_file("prices", price_text)
  write_file("patterns", pattern_text)
  run_command("trees prices patterns --taper {taper} {options}".trim())
}

// ## What a run gives

pub fn refused(exit_code: u8, message: Str) -> CommandResult {
  CommandResult { exit_code, stderr: "cedars: {message}\n" }
}

pub fn spans_lines(place: Str) -> CommandResult { refused(1, "{place}: {open_quote}") }

pub fn owners_listed(rows: Str, warnings: [Text]) -> CommandResult {
  CommandResult {
    stdout: "owner,trees,estimated_heights,proceeds\n{rows}",
    stderr: warnings.map(warning => "cedars: {warning}\n").join(""),
  }
}

pub fn left_whole_line(count: Str, thickest: Str) -> Text {
  "cedars: trees with no log by the plan, but some by another pattern: {count} "
    + "(the thickest is tree {thickest} cm)\n"
}

// ## The usual files

// With the taper "x", each of these loses a tenth of its diameter in every 180 cm.
pub const tree_file = tree_header + """
  1,Ann,30.9,19.3,0
  2,Bo,20,19.3,0
  3,Bo,30,,0
  4,Ann,30.5,19.3,9
  5,Cy,8,19.3,0
  6,Cy,24.5,19.3,0.4
  """

pub const price_file = "length_cm,diameter_cm,price\n300,14,600\n400,19,1400\n600,20,2500.50\n"
pub const pattern_file = "300 ...\n400\n600\n"
pub const usual = "trees prices patterns --taper x"

pub const usual_warnings =
  "cedars: check tree 5: 8.0 cm thick and 19.30 m tall\n" + left_whole_line("1", "4, 30.5")

// ## Other inputs

pub const noted_header = tree_header.replace("\n", ",note\n")
pub const one_tree = "1,Aoki,30,22,0\n"

pub const five_trees =
  "1,Aoki,14,14,0\n2,Aoki,24,19,0\n3,Mori,30.5,22,1.5\n4,Mori,37,,0\n5,Ueda,42,26,0\n"

pub const one_rate = "length_cm,diameter_cm,price_per_m3\n400,14,12000\n"

pub const field_prices =
  "length_cm,diameter_cm,price\n400,10,360\n400,14,860\n400,18,1680\n400,24,3690\n"

pub const rates = """
  length_cm,diameter_cm,price_per_m3
  400,8,7000
  400,14,11000.50
  400,20,14000
  300,8,9000
  300,16,12000
  """

pub const three_lengths = """
  length_cm,diameter_cm,price
  300,8,210
  300,14,640
  300,20,1350.50
  400,14,860
  400,20,2240
  400,28,4700
  600,22,4100
  600,30,9800
  """

pub const three_patterns = "400 ...\n300 ...\n400 400 300 ...\n"
pub const curved_taper = "2.1x-2.2x^2+1.25x^3"
pub const curved_options = "--bark 4.5 --stump 30 --kerf 2 --rules 2"
