// The sawmill's price list.
import csv
import ./input { Mistake }
import ./trees { max_diameter_cm, max_height_cm }

// Any sum of money, even a loss.
pub type Money = Decimal(2)

// Money that's within the limit on a price or a cost, so that in hundredths it fits a 32-bit lane.
pub type Price = Money where 0 <= it <= max_price

pub const max_price: Money = 20_000_000
pub const min_length_cm = 50

pub type LengthCm = Int where min_length_cm <= it <= max_height_cm, "has to be from 50 to 12000"
pub type ClassCm = Int where 1 <= it <= max_diameter_cm, "has to be from 1 to 1000"

// Money as the user writes it, in a file or an option, with at most two decimals. Read as plain
// Money, 12.000 would be 12, though its point may stand between thousands.
pub type WrittenMoney { pub readonly amount: Money }

// The same for a Price. Its range is tested apart from its decimals, so that each has its message.
pub type WrittenPrice = WrittenMoney
  where 0 <= it.amount <= max_price, "has to be from 0 to 20000000"

const two_decimals = "must be a number with at most 2 decimal places"
const digits = ascii_set("0123456789")

pub WrittenMoney is Shown {
  fn text(self) -> Text { @amount.text() }
}

pub WrittenMoney is FromText {
  is_number = true  // So a file can't have 1.2E+07, which a spreadsheet may have rounded.
  misfit = two_decimals

  fn read(text: Str) -> WrittenMoney? {
    if text.cut('.').1 is some(rest) and rest.skip(0, digits) > 2 { return none }
    WrittenMoney { amount: try Money.read(text) }
  }
}

// A class runs from its own diameter up to the next class of the same length.
pub data PriceClass { diameter_cm: ClassCm, price: Price, is_per_m3: Bool = false }

pub type PriceList { by_length: Map<Int, List<PriceClass>> }

// A row fills just one of its two prices, and a file may have a column for only one.
data Row {
  length_cm: LengthCm,
  diameter_cm: ClassCm,
  price: WrittenPrice?,
  price_per_m3: WrittenPrice?,
}

Row is csv.Csv

pub fn PriceList.parse(text: Str) -> PriceList {
  var list = PriceList { by_length: Map() }
  has_rates = input.has_column(text, "price_per_m3")
  input.each_row<Row>(
    text,
    (row, line) => list.add(row.length_cm, row.class(has_rates, line), line),
    optional: [if has_rates { "price" } else { "price_per_m3" }],
  )

  if list.by_length.is_empty() { fail Mistake { message: "there are no prices" } }
  list
}

// `has_rates` is whether the file has a column for them.
fn Row.class(self, has_rates: Bool, line: Int) -> PriceClass {
  match (@price?.amount, @price_per_m3?.amount) {
    (some(price), none) => PriceClass { diameter_cm: @diameter_cm, price }
    (none, some(price)) => PriceClass { diameter_cm: @diameter_cm, price, is_per_m3: true }
    (none, none) if not has_rates => fail Mistake {
      line,
      message: "price: is empty, but {two_decimals}",
    }
    else => fail Mistake { line, message: "a row needs a price or a price_per_m3, but not both" }
  }
}

fn PriceList.add(edit self, length_cm: LengthCm, class: PriceClass, line: Int) {
  edit classes = @by_length.get_or_insert(length_cm, [])
  if classes.any(listed => listed.diameter_cm == class.diameter_cm) {
    message = "{length_cm} cm logs of {class.diameter_cm} cm already have a price"
    fail Mistake { line, message }
  }

  classes.push(class)
}

// The classes that the mill buys in this length, in no particular order.
pub fn PriceList.classes(self, length_cm: Int) -> [PriceClass] {
  if @by_length.get(length_cm) is some(classes) { classes } else { [] }
}

// Of the prices for a cubic meter, or else of those for one log.
pub fn PriceList.highest_price(self, is_per_m3: Bool = false) -> Price {
  var highest: Price = 0
  for _, classes in @by_length {
    for class in classes {
      if class.is_per_m3 == is_per_m3 { highest = max(highest, class.price) }
    }
  }

  highest
}

// The highest class that a diameter in whole centimeters reaches.
pub spec fn class_for(classes: [PriceClass], diameter_cm: Int) -> PriceClass? {
  opaque

  claim (result is none) == every class in classes { diameter_cm < class.diameter_cm }
  claim if result is some(found) { classes.has(found) and found.diameter_cm <= diameter_cm }

  last = classes.last() else return none
  before = class_for(classes[..classes.size - 1], diameter_cm)
  if (before?.diameter_cm else 0) < last.diameter_cm <= diameter_cm { last } else { before }
}

// The highest class has no upper end.
pub proof fn same_above_the_highest(classes: [PriceClass], highest_cm: Int, diameter_cm: Int) {
  require highest_cm <= diameter_cm, every class in classes { class.diameter_cm <= highest_cm }
  claim class_for(classes, diameter_cm) == class_for(classes, highest_cm)

  if classes.size > 0 {
    same_above_the_highest(classes[..classes.size - 1], highest_cm, diameter_cm)
  }
}

// Rounds a diameter down into its class. Returns none if it's below them all.
pub fn class_of(classes: [PriceClass], diameter_mm: Int) -> PriceClass? {
  claim (result is none) == every class in classes { diameter_mm < 10 * class.diameter_cm }
  claim if result is some(found) {
    classes.has(found) and 10 * found.diameter_cm <= diameter_mm and every class in classes {
      class.diameter_cm <= found.diameter_cm or diameter_mm < 10 * class.diameter_cm
    }
  }

  claim result == class_for(classes, diameter_mm / 10)

  var highest: PriceClass? = none
  for i, class in classes {
    invariant highest == class_for(classes[..i], diameter_mm / 10)

    if 10 * class.diameter_cm <= diameter_mm and class.diameter_cm > (highest?.diameter_cm else 0) {
      highest = class
    }
  }

  highest
}
