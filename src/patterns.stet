// Cutting patterns, which list the lengths to cut from the stump upward.
import unicode
import ./input { Mistake }
import ./prices { LengthCm, PriceList }

pub data Pattern { lengths_cm: List<LengthCm>, repeats_last: Bool = false }

Pattern is Shown {
  fn text(self) -> Text {
    lengths = @lengths_cm.map(length => "{length}").join(" ")
    if @repeats_last { lengths + " ..." } else { lengths }
  }
}

// The length of the log that has `below` others below it, or none if the pattern ends sooner.
pub spec fn Pattern.length_at(self, below: Int) -> LengthCm? {
  if 0 <= below < @lengths_cm.size { return @lengths_cm[below] }
  if below < 0 or @lengths_cm.size == 0 or not @repeats_last { return none }
  @lengths_cm[@lengths_cm.size - 1]
}

pub fn Pattern.length_cm(self, below: Size) -> LengthCm? {
  claim result == @length_at(below)

  if below >= @lengths_cm.size and @repeats_last {
    @lengths_cm.last()
  } else {
    @lengths_cm.get(below)
  }
}

// Reads a pattern from each line, such as "600 400 ...". A # starts a comment.
pub fn parse(text: Str, price_list: PriceList) -> List<Pattern> {
  var patterns = List<Pattern>()
  plain = text.trim_prefix("\u{feff}").replace("\r\n", "\n")
  for index, line in unicode.split_where(plain, char => ends_line(char)) {
    content = line.cut('#').0.trim()
    if content == "" { continue }
    pattern = parse_line(content, price_list) catch mistake {
      fail Mistake { ..mistake, line: index + 1 }
    }

    patterns.push(pattern)
  }

  if patterns.is_empty() { fail Mistake { message: "there are no patterns" } }
  patterns
}

// Any other reading of these would join two patterns, or hide one in a comment.
fn ends_line(char: Char) -> Bool {
  char is '\n' | '\u{b}' | '\u{c}' | '\r' | '\u{85}' | '\u{2028}' | '\u{2029}'
}

fn parse_line(line: Str, price_list: PriceList) -> Pattern {
  var lengths_cm = List<LengthCm>()
  for word in line.trim_suffix("...").words() {
    length = word.to_int() else fail Mistake { message: "\"{word}\" isn't a length in whole cm" }
    if price_list.classes(length).is_empty() {
      fail Mistake { message: "the price list has no logs of {length} cm" }
    }

    lengths_cm.push(LengthCm.of(length) else panic("the price list's lengths are in range"))
  }

  if lengths_cm.is_empty() { fail Mistake { message: "\"...\" needs a length to repeat" } }
  Pattern { lengths_cm, repeats_last: line.ends_with("...") }
}
