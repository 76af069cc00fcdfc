import ./samples { summary_of }

const header = "length_cm,diameter_cm,price\n"

fn price_of(length_cm: Int, diameter_mm: Int) -> Text {
  prices = PriceList.parse(header + "400,18,21.50\n400,40,0\n300,14,8\n400,14,12\n")
  found = class_of(prices.classes(length_cm), diameter_mm) else return "unsold"
  "{found.diameter_cm} cm at {found.price}"
}

fn refusal(text: Str) -> Text {
  _ = PriceList.parse(text) catch mistake { return summary_of(mistake) }
  "accepted"
}

test "a diameter is rounded down into its class, whatever the order of the rows" {
  expect price_of(400, each(-5, 0, 139)) == "unsold"
  expect price_of(400, each(140, 179)) == "14 cm at 12.00"
  expect price_of(400, each(180, 399)) == "18 cm at 21.50"
  expect price_of(400, each(400, 99_999)) == "40 cm at 0.00"
}

test "each length has its own classes" {
  expect price_of(300, 200) == "14 cm at 8.00"
  expect price_of(350, 200) == "unsold"
}

test "a spreadsheet's file is read" {
  text = "\u{feff}Price, Note ,LENGTH_CM , diameter_cm\r\n 9.5 ,\"posts, mostly\",300,14\r\n,,,\r\n"
  expect PriceList.parse(text).classes(300) == [PriceClass { diameter_cm: 14, price: 9.5 }]
}

test "other columns are ignored, even if two have the same heading" {
  text = "length_cm,note,diameter_cm,note,price\n300,posts,14,under bark,9.5\n"
  expect PriceList.parse(text).classes(300) == [PriceClass { diameter_cm: 14, price: 9.5 }]
}

test "a mistake in the price list is refused, with its line" {
  expect refusal(header + "400,14,12\n400,14,13\n")
    == "3: 400 cm logs of 14 cm already have a price"
  expect refusal(header + "4,14,12\n") == "2: length_cm: has to be from 50 to 12000"
  expect refusal(header + "400,0,12\n") == "2: diameter_cm: has to be from 1 to 1000"
  expect refusal(header + "400,14,-1\n") == "2: price: has to be from 0 to 20000000"
  expect refusal(header + "400,14,1.005\n")
    == "2: price: must be a number with at most 2 decimal places"
  expect refusal(header + "400,14,\n")
    == "2: price: is empty, but must be a number with at most 2 decimal places"
  expect refusal(header + "400,14\n") == "2: a row has a different number of cells than the header"
  expect refusal("length_cm,diameter_cm\n400,14\n") == "2: price: there's no column with this name"
  expect refusal(each(header, "")) == "0: there are no prices"
}

test "a price that a spreadsheet may have rounded is refused" {
  expect refusal(header + "400,14,1.2E+07") == "2: price: must be a number with all of its digits"
}

const both = "length_cm,diameter_cm,price, Price_per_m3\n"

test "rates may stand beside prices, or in their place" {
  rated = PriceClass { diameter_cm: 14, price: 11_000.50, is_per_m3: true }
  expect PriceList.parse("length_cm,diameter_cm,price_per_m3\n400,14,11000.50").classes(400)
    == [rated]
  expect PriceList.parse(both + "400,8,0, \n,,,\n400,14,,11000.50").classes(400)
    == [PriceClass { diameter_cm: 8, price: 0 }, rated]
}

test "a row needs just one of a price and a rate, which have the same range" {
  needs_one = "2: a row needs a price or a price_per_m3, but not both"
  expect refusal(both + each("400,14,860,11000", "400,14,0,0", "400,14,,")) == needs_one
  expect refusal("length_cm,diameter_cm,price_per_m3\n400,14,") == needs_one
  expect refusal(both + "400,14,,20000000") == "accepted"
  expect refusal(both + "400,14,,{each("-1", "20000000.01")}")
    == "2: price_per_m3: has to be from 0 to 20000000"
  expect refusal(both + "400,14,,1.005")
    == "2: price_per_m3: must be a number with at most 2 decimal places"
  expect refusal(both + "400,14,5,\n400,14,,7") == "3: 400 cm logs of 14 cm already have a price"
}
