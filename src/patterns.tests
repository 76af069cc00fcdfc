import sim
import ./samples { summary_of }

fn read_all(text: Str) -> Text {
  price_list = PriceList.parse("length_cm,diameter_cm,price\n300,14,8\n400,14,12\n")
  patterns = parse(text, price_list) catch mistake { return summary_of(mistake) }

  patterns.map(pattern => "{pattern}").join("; ")
}

test "a pattern is read from each line" {
  expect read_all("\u{feff}# posts\r\n300...\r\n\r\n 400\t300 # two\n400 300 ... ")
    == "300 ...; 400 300; 400 300 ..."
}

test "lines that end in a lone CR are separate patterns" {
  expect read_all("300\r400\r") == "300; 400"
  expect read_all("400 # beams\r300 ...\r") == "400; 300 ..."
}

test "the patterns are those that a reader sees, however each line ends" (count: u8) {
  endings: List<Str> = ["\n", "\r\n", "\r", "\u{b}", "\u{c}", "\u{85}", "\u{2028}", "\u{2029}"]
  lines = List.filled_by(1 + Int(count) % 5, _ => sim.one_of(["300", "400 300", "400 ..."]))
  var text = ""
  for line in lines {
    text.add(line + sim.one_of(["", " ", " # 400"]) + sim.one_of(endings))
  }

  expect read_all(text) == lines.join("; ")
  expect read_all(text + "500") == "{lines.size + 1}: the price list has no logs of 500 cm"
}

test "only a pattern with dots goes on" {
  once = Pattern { lengths_cm: [400, 300] }
  expect once.length_cm(0) == 400 and once.length_cm(1) == 300 and once.length_cm(2) is none

  repeating = Pattern { ..once, repeats_last: true }
  expect repeating.length_cm(0) == 400 and repeating.length_cm(each(1, 2, 99)) == 300
}

test "a mistake in a pattern is refused, with its line" {
  expect read_all("300\n\n400 350") == "3: the price list has no logs of 350 cm"
  expect read_all("4m") == "1: \"4m\" isn't a length in whole cm"
  expect read_all("400 ... 300") == "1: \"...\" isn't a length in whole cm"
  expect read_all("...") == "1: \"...\" needs a length to repeat"
  expect read_all("# nothing\n") == "0: there are no patterns"
}
