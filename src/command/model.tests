// A plain model of the whole command. It calls none of the program's code, and mustn't start to.
import server/scenarios { write_file }
import ../cutting { KerfCm }
import ../samples { tree_header }

pub type Small = Int where 0 <= it <= 40

pub data ModelTree { is_anns: Bool, diameter: Small, height: Small, bend: Small }
pub data ModelRun { stump_cm: Small, kerf_cm: KerfCm, bark_percent: Small }

pub fn ModelTree.diameter_mm(self) -> Int { 100 + 9 * @diameter }
pub fn ModelTree.height_cm(self) -> Int { 600 + 53 * @height }

// The costs are in steps of 0.37 a tree and 5.01 a cubic meter. `are_rates` is by row of prices.
pub data ModelTerms { felling: Small = 0, hauling: Small = 0, are_rates: [Bool; 6] = [false; 6] }

pub data ModelLog { length: Int, class: Int, liters: Int, price: Int, hauling: Int }

// Each is a length, a class and a price. A rate is 7.03 times the price.
pub const model_prices = [
  (300, 8, 3),
  (300, 16, 11),
  (300, 24, 14),
  (400, 12, 7),
  (400, 22, 26),
  (600, 18, 30),
]

pub const model_patterns = ["300 ...", "400 400 300", "600 400 ..."]

const model_lengths: List<List<Int>> = [
  List.filled(9, 300),
  [400, 400, 300],
  [600] + List.filled(9, 400),
]

// This is 2x - 2x^2 + x^3, times the cube of the height.
fn model_width(at_cm: Int, height: Int) -> Int {
  rest = height - at_cm
  2 * rest * height.pow(2) - 2 * rest.pow(2) * height + rest.pow(3)
}

// In hundredths, for a log of this diameter in the class on this row.
fn model_log(row: Int, diameter_cm: Int, terms: ModelTerms) -> ModelLog {
  (length, class, listed) = model_prices[row]
  liters = diameter_cm * diameter_cm * length / 1000
  price = if terms.are_rates[row] { 703 * listed * liters / 1000 } else { 100 * listed }
  ModelLog { length, class, liters, price, hauling: 501 * terms.hauling * liters / 1000 }
}

fn model_limit(length: Int, terms: ModelTerms) -> Int? {
  for row, (listed_length, class, listed) in model_prices {
    cubic_cm = class * class * length
    fetched = if terms.are_rates[row] { 703 * listed * cubic_cm } else { 100 * listed * 1_000_000 }
    if listed_length == length and fetched >= 501 * terms.hauling * cubic_cm { return class }
  }

  none
}

pub fn model_logs(
  tree: ModelTree,
  pattern: Int,
  settings: ModelRun,
  terms: ModelTerms,
) -> List<ModelLog> {
  height = tree.height_cm()
  var at_cm: Int = settings.stump_cm, logs = List<ModelLog>()
  for length in model_lengths[pattern] {
    at_cm += settings.kerf_cm + length
    if at_cm + settings.kerf_cm > height { break }
    thin_end = tree.diameter_mm() * (100 - settings.bark_percent) * model_width(at_cm, height)
      / (100 * model_width(130, height))
    bow = (tree.bend * length * length + 159_999) / 160_000
    limit = model_limit(length, terms) else break
    if thin_end - bow < 10 * limit { break }
    row = model_prices.find_last_where(row => row.0 == length and row.1 * 10 <= thin_end - bow)
      else panic("the limit is a class")
    logs.push(model_log(row, (thin_end - bow) / 10, terms))
  }

  logs
}

// The liters, sales and costs.
pub fn model_account(logs: [ModelLog], terms: ModelTerms) -> [Int; 3] {
  costs = 37 * terms.felling + logs.sum(log => log.hauling)
  [logs.sum(log => log.liters), logs.sum(log => log.price), costs]
}

pub fn model_value(tree: ModelTree, pattern: Int, settings: ModelRun, terms: ModelTerms) -> Int {
  account = model_account(model_logs(tree, pattern, settings, terms), terms)
  account[1] - account[2]
}

// Tries each boundary between two rules, with each pair of patterns.
pub fn model_best(trees: [ModelTree], settings: ModelRun, terms: ModelTerms) -> Int {
  values =
    trees.map(tree => List.filled_by(3, pattern => model_value(tree, pattern, settings, terms)))
  var best = Int.min_value()
  for boundary_cm in 10..=47 {
    for pair in 0..9 {
      var total = 0
      for i, tree in trees {
        total += values[i][if tree.diameter_mm() < 10 * boundary_cm { pair / 3 } else { pair % 3 }]
      }

      best = max(best, total)
    }
  }

  best
}

// With one or two owners, the first one's part is rounded to the nearest, and the other pays the
// rest.
pub fn model_parts(road_units: Int, liters: [Int]) -> List<Int> {
  [first, second] = liters else return [road_units]
  if first + second == 0 { return model_parts(road_units, [1, 1]) }
  part = (2 * road_units * first + first + second) / (2 * (first + second))
  [part, road_units - part]
}

pub fn in_money(units: Int) -> Text {
  "{if units < 0 { "-" } else { "" }}{units.abs() / 100}.{(units.abs() % 100).zero_pad(2)}"
}

pub fn in_cm(mm: Int) -> Text { "{mm / 10}.{mm % 10}" }
pub fn in_m3(liters: Int) -> Text { "{liters / 1000}.{(liters % 1000).zero_pad(3)}" }

// What's kept, and then the columns that costs add.
pub fn model_cells(account: [Int; 3]) -> Text {
  [liters, sales, costs] = account
  "{in_money(sales - costs)},{in_m3(liters)},{in_money(sales)},{in_money(costs)}"
}

// With no terms, it has no column for rates.
fn model_price_text(terms: ModelTerms?) -> Text {
  var text = "length_cm,diameter_cm,price{if terms is none { "" } else { ",price_per_m3" }}\n"
  for i, (length, class, listed) in model_prices {
    cells = match terms {
      none => "{listed}"
      some(given) => if given.are_rates[i] { ",{in_money(703 * listed)}" } else { "{listed}," }
    }

    text.add("{length},{class},{cells}\n")
  }

  text
}

// Writes the three files, and returns the command for them. It has no costs.
pub fn model_command(trees: [ModelTree], settings: ModelRun, terms: ModelTerms? = none) -> Text {
  var rows: Text = tree_header
  for i, tree in trees {
    owner = if tree.is_anns { "Ann" } else { "Bo" }
    (mm, cm) = (tree.diameter_mm(), tree.height_cm())
    rows.add("{i},{owner},{mm / 10}.{mm % 10},{cm / 100}.{(cm % 100).zero_pad(2)},")
    rows.add("{tree.bend / 10}.{tree.bend % 10}\n")
  }

  write_file("trees", rows)
  write_file("prices", model_price_text(terms))
  write_file("patterns", model_patterns.join("\n"))
  "trees prices patterns --taper 2x-2x^2+x^3 --rules 2 --stump {settings.stump_cm} "
    + "--kerf {settings.kerf_cm} --bark {settings.bark_percent}"
}
