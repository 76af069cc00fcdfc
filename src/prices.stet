// The sawmill's price list.
import csv
import ./input { Mistake }
import ./trees { max_diameter_cm, max_height_cm }

pub type Money = Decimal(2)

// The price of one log or one cubic meter. In hundredths, it fits a 32-bit lane.
pub type Price = Money where 0 <= it <= 20_000_000

pub const max_price: Price = 20_000_000
pub const min_length_cm = 50

pub type LengthCm = Int where min_length_cm <= it <= max_height_cm, "has to be from 50 to 12000"
pub type ClassCm = Int where 1 <= it <= max_diameter_cm, "has to be from 1 to 1000"

// Money that the user wrote, in a file or an option. Read as plain Money, 12.000 would be 12,
// though its point may stand between thousands.
pub type Written { pub readonly amount: Money }
pub type Amount = Written where 0 <= it.amount <= 20_000_000, "has to be from 0 to 20000000"

const two_decimals = "must be a number with at most 2 decimal places"
const digits = ascii_set("0123456789")

pub Written is Shown {
  fn text(self) -> Text { @amount.text() }
}

pub Written is FromText {
  is_number = true  // So a file can't have 1.2E+07, which a spreadsheet may have rounded.
  misfit = two_decimals

  fn read(text: Str) -> Written? {
    if text.cut('.').1 is some(rest) and rest.skip(0, digits) > 2 { return none }
    Written { amount: try Money.read(text) }
  }
}

// A class runs from its own diameter up to the next class of the same length.
pub data PriceClass { diameter_cm: ClassCm, price: Price, is_per_m3: Bool = false }

pub type PriceList { by_length: Map<Int, List<PriceClass>> }

data Row { length_cm: LengthCm, diameter_cm: ClassCm, price: Amount? }
data RatedRow { length_cm: LengthCm, diameter_cm: ClassCm, price: Amount?, price_per_m3: Amount? }

Row is csv.Csv
RatedRow is csv.Csv

pub fn PriceList.parse(text: Str) -> PriceList {
  var list = PriceList { by_length: Map() }
  if input.has_column(text, "price_per_m3") {
    input.each_row<RatedRow>(
      text,
      (row, line) => list.add(row.length_cm, row.class(line), line),
      optional: ["price"],
    )
  } else {
    input.each_row<Row>(text, (row, line) => list.add(row.length_cm, row.class(line), line))
  }

  if list.by_length.is_empty() { fail Mistake { message: "there are no prices" } }
  list
}

fn Row.class(self, line: Int) -> PriceClass {
  price = @price else fail Mistake { line, message: "price: is empty, but {two_decimals}" }
  PriceClass { diameter_cm: @diameter_cm, price: price.amount }
}

fn RatedRow.class(self, line: Int) -> PriceClass {
  match (@price?.amount, @price_per_m3?.amount) {
    (some(price), none) => PriceClass { diameter_cm: @diameter_cm, price }
    (none, some(price)) => PriceClass { diameter_cm: @diameter_cm, price, is_per_m3: true }
    else => fail Mistake { line, message: "a row needs a price or a price_per_m3, but not both" }
  }
}

fn PriceList.add(edit self, length_cm: LengthCm, class: PriceClass, line: Int) {
  edit classes = @by_length.get_or_insert(length_cm, [])
  if classes.any(listed => listed.diameter_cm == class.diameter_cm) {
    message = "{length_cm} cm logs of {class.diameter_cm} cm already have a price"
    fail Mistake { line, message }
  }

  classes.push(class)
}

// The classes that the mill buys in this length, in no particular order.
pub fn PriceList.classes(self, length_cm: Int) -> [PriceClass] {
  if @by_length.get(length_cm) is some(classes) { classes } else { [] }
}

// Of the prices for a cubic meter, or else of those for one log.
pub fn PriceList.highest_price(self, is_per_m3: Bool = false) -> Price {
  var highest: Price = 0
  for _, classes in @by_length {
    for class in classes {
      if class.is_per_m3 == is_per_m3 { highest = max(highest, class.price) }
    }
  }

  highest
}

// The highest class that a diameter in whole centimeters reaches.
pub spec fn class_for(classes: [PriceClass], diameter_cm: Int) -> PriceClass? {
  opaque

  claim (result is none) == every class in classes { diameter_cm < class.diameter_cm }
  claim if result is some(found) { classes.has(found) and found.diameter_cm <= diameter_cm }

  last = classes.last() else return none
  before = class_for(classes[..classes.size - 1], diameter_cm)
  if (before?.diameter_cm else 0) < last.diameter_cm <= diameter_cm { last } else { before }
}

// The highest class has no upper end.
pub proof fn same_above_the_highest(classes: [PriceClass], highest_cm: Int, diameter_cm: Int) {
  require highest_cm <= diameter_cm, every class in classes { class.diameter_cm <= highest_cm }
  claim class_for(classes, diameter_cm) == class_for(classes, highest_cm)

  if classes.size > 0 {
    same_above_the_highest(classes[..classes.size - 1], highest_cm, diameter_cm)
  }
}

// Rounds a diameter down into its class. Returns none if it's below them all.
pub fn class_of(classes: [PriceClass], diameter_mm: Int) -> PriceClass? {
  claim (result is none) == every class in classes { diameter_mm < 10 * class.diameter_cm }
  claim if result is some(found) {
    classes.has(found) and 10 * found.diameter_cm <= diameter_mm and every class in classes {
      class.diameter_cm <= found.diameter_cm or diameter_mm < 10 * class.diameter_cm
    }
  }

  claim result == class_for(classes, diameter_mm / 10)

  var highest: PriceClass? = none
  for i, class in classes {
    invariant highest == class_for(classes[..i], diameter_mm / 10)

    if 10 * class.diameter_cm <= diameter_mm and class.diameter_cm > (highest?.diameter_cm else 0) {
      highest = class
    }
  }

  highest
}
