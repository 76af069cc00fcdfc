// Cuts one tree by one pattern, a log at a time.
import ./accounts { Account, Quantity }
import ./patterns { Pattern }
import ./prices { ClassCm, LengthCm, Money, Price, PriceClass, PriceList }
import ./sales { Sale, ScaledCm }
import ./taper { Taper }
import ./trees { BendMm, Trunk }

// The stump and the felling cut stay below breast height, so every tree has room for them.
pub type StumpCm = Int where 0 <= it <= 120, "has to be from 0 to 120"
pub type KerfCm = Int where 0 <= it <= 10, "has to be from 0 to 10"

// Felling is charged for each tree, and hauling for each cubic meter.
pub data Costs { felling: Price = 0, hauling: Price = 0 }

// All that's the same for every tree in the stand. The kerf is the width of one saw cut.
pub data Conditions {
  taper: Taper,
  price_list: PriceList,
  stump_cm: StumpCm,
  kerf_cm: KerfCm,
  costs: Costs? = none,
}

pub inline fn Conditions.has_costs(self) -> Bool { @costs is not none }
pub inline fn Conditions.felling(self) -> Price { @costs?.felling else 0 }
pub inline fn Conditions.hauling(self) -> Price { @costs?.hauling else 0 }

pub spec fn Conditions.sale_for(self, length_cm: LengthCm, diameter_cm: ScaledCm) -> Sale? {
  opaque
  sales.sale_for(@price_list.classes(length_cm), length_cm, diameter_cm, @hauling())
}

// The thinnest scaled diameter at which a log of this length is cut, if any is.
pub fn Conditions.limit_cm(self, length_cm: LengthCm) -> ClassCm? {
  claim every cm: ScaledCm {
    (@sale_for(length_cm, cm) is not none) == (result is some(limit_cm) and limit_cm <= cm)
  }

  sales.limit_cm(@price_list.classes(length_cm), length_cm, @hauling())
}

// The sale of a log of this length, for each scaled diameter.
pub fn Conditions.sales_by_diameter(self, length_cm: LengthCm) -> List<Sale?> {
  claim result.size == 1001, every cm, sale in result { sale == @sale_for(length_cm, cm) }

  sales.by_diameter(@price_list.classes(length_cm), length_cm, @hauling())
}

pub data Piece {
  start_cm: Int,  // above the ground
  length_cm: LengthCm,
  thin_end_mm: Int,
  bow_mm: Int,
  class: PriceClass,
  sale: Sale,
}

// What becomes of a tree.
pub type Cutting {
  pub readonly height_cm: Int,
  pub readonly stump_cm: Int,
  pub readonly logs: List<Piece>,
  pub readonly saw_cuts_cm: Int,
  pub readonly top_cm: Int,
  pub readonly felling: Price,
}
  claim @stump_cm + @logs.sum(log => log.length_cm) + @saw_cuts_cm + @top_cm == @height_cm
  claim @stump_cm >= 0 and @saw_cuts_cm >= 0 and @top_cm >= 0

pub fn Cutting.account(self) -> Account {
  claim every quantity: Quantity {
    result.amount(quantity) == booked(@logs.map(log => log.sale), @felling, quantity)
  }

  var account = Account { costs: @felling }
  for log in @logs { account.add_log(log.sale) }
  account
}

pub fn Cutting.value(self) -> Money { @account().value() }

// The length of the straight edge that a bend is measured against.
pub const straight_edge_cm = 400

// How far a log curves from straight, rounded up. On an evenly bent trunk, that grows with the
// square of the log's length.
pub fn bow_mm(bend_mm: BendMm, length_cm: LengthCm) -> Int {
  claim result >= 0
  claim (result - 1) * 400 * 400 < bend_mm * length_cm * length_cm <= result * 400 * 400

  (bend_mm * length_cm * length_cm).ceil_div(straight_edge_cm * straight_edge_cm)
}

// Whether the log's class is one that the mill lists for its length, and the highest that its thin
// end reaches once the bow is taken off, and it's sold in that class.
spec fn is_rounded_down(log: Piece, trunk: Trunk, conditions: Conditions) -> Bool {
  classes = conditions.price_list.classes(log.length_cm)
  end_cm = log.start_cm + log.length_cm
  usable_mm = log.thin_end_mm - log.bow_mm
  conditions.taper.reaches(trunk, end_cm, log.thin_end_mm)
    and not conditions.taper.reaches(trunk, end_cm, log.thin_end_mm + 1)
    and log.bow_mm == bow_mm(trunk.bend_mm, log.length_cm)
    and log.sale
      == Sale.of(log.class, log.length_cm, sales.scaled_for(usable_mm), conditions.hauling())
    and classes.has(log.class)
    and 10 * log.class.diameter_cm <= usable_mm
    and every class in classes {
      class.diameter_cm <= log.class.diameter_cm or usable_mm < 10 * class.diameter_cm
    }
}

// Whether the trunk has room for this log and the saw cut above it, and it reaches a class that
// pays.
spec fn would_sell(
  trunk: Trunk,
  start_cm: Int,
  length_cm: LengthCm,
  conditions: Conditions,
) -> Bool {
  end_cm = start_cm + length_cm
  bow = bow_mm(trunk.bend_mm, length_cm)
  end_cm + conditions.kerf_cm <= trunk.height_cm
    and any class in conditions.price_list.classes(length_cm) {
      conditions.taper.reaches(trunk, end_cm, 10 * class.diameter_cm + bow)
        and sales.pays(class, length_cm, conditions.hauling())
    }
}

// The rest of the program is proved against this model of `cut`, which is in exact arithmetic.

// The sale of a log, or none if it doesn't fit or is under its length's limit.
pub spec fn sale_at(
  trunk: Trunk,
  start_cm: Int,
  length_cm: LengthCm,
  conditions: Conditions,
) -> Sale? {
  end_cm = start_cm + length_cm
  if end_cm + conditions.kerf_cm > trunk.height_cm { return none }
  usable_mm = conditions.taper.exact_mm(trunk, end_cm) - bow_mm(trunk.bend_mm, length_cm)
  conditions.sale_for(length_cm, sales.scaled_for(usable_mm))
}

// Where the pattern's log that has `below` others below it would start.
pub spec fn start_of(pattern: Pattern, below: Int, conditions: Conditions) -> Int {
  claim result >= 0

  if below <= 0 { return conditions.stump_cm + conditions.kerf_cm }
  start_of(pattern, below - 1, conditions)
    + (pattern.length_at(below - 1) else 0)
    + conditions.kerf_cm
}

// The sale of that log, if cutting gets that far.
pub spec fn sale(trunk: Trunk, pattern: Pattern, below: Int, conditions: Conditions) -> Sale? {
  length_cm = pattern.length_at(below) else return none
  sale_at(trunk, start_of(pattern, below, conditions), length_cm, conditions)
}

// The sales of that log and those above it.
spec fn sales_from(trunk: Trunk, pattern: Pattern, below: Int, conditions: Conditions) -> [Sale] {
  opaque

  decreases trunk.height_cm - start_of(pattern, below, conditions)
  claim every i, each in result { each == sale(trunk, pattern, below + i, conditions) }
  claim sale(trunk, pattern, below + result.size, conditions) is none

  first = sale(trunk, pattern, below, conditions) else return []
  [first] + sales_from(trunk, pattern, below + 1, conditions)
}

// The sales of all the logs, from the stump up.
pub spec fn sales_of(trunk: Trunk, pattern: Pattern, conditions: Conditions) -> [Sale] {
  sales_from(trunk, pattern, 0, conditions)
}

// A tree's account has each of its logs once, and its felling once.
pub spec fn booked(logs: [Sale], felling: Price, quantity: Quantity) -> Int {
  logs.sum(sold => accounts.of_log(sold, quantity))
    + if quantity is :costs { felling.units } else { 0 }
}

pub spec fn amount(
  trunk: Trunk,
  pattern: Pattern,
  conditions: Conditions,
  quantity: Quantity,
) -> Int {
  booked(sales_of(trunk, pattern, conditions), conditions.felling(), quantity)
}

// In hundredths, what's kept.
pub spec fn worth(trunk: Trunk, pattern: Pattern, conditions: Conditions) -> Int {
  amount(trunk, pattern, conditions, :sales) - amount(trunk, pattern, conditions, :costs)
}

// Costs of 0, which is all that a road alone brings, change neither a tree's logs nor its worth.
pub proof fn zero_costs_change_nothing(trunk: Trunk, pattern: Pattern, plain: Conditions) {
  spec zero = Conditions { ..plain, costs: Costs {} }

  require plain.costs is none

  claim sales_of(trunk, pattern, zero) == sales_of(trunk, pattern, plain)
  claim worth(trunk, pattern, zero) == worth(trunk, pattern, plain)

  same_sales(trunk, pattern, 0, plain)
}

proof fn same_sales(trunk: Trunk, pattern: Pattern, below: Int, plain: Conditions) {
  spec zero = Conditions { ..plain, costs: Costs {} }

  decreases trunk.height_cm - start_of(pattern, below, plain)
  require plain.costs is none, below >= 0

  claim sales_from(trunk, pattern, below, zero) == sales_from(trunk, pattern, below, plain)

  prove sale(trunk, pattern, below, zero) == sale(trunk, pattern, below, plain)
  if sale(trunk, pattern, below, plain) is not none { same_sales(trunk, pattern, below + 1, plain) }
}

fn log_at(trunk: Trunk, start_cm: Size, length_cm: LengthCm, conditions: Conditions) -> Piece? {
  claim result?.sale == sale_at(trunk, start_cm, length_cm, conditions)
  claim if result is some(log) {
    log.thin_end_mm == conditions.taper.exact_mm(trunk, start_cm + length_cm)
  }

  claim if result is none { not would_sell(trunk, start_cm, length_cm, conditions) }
  claim if result is some(log) {
    log.start_cm == start_cm
      and log.length_cm == length_cm
      and start_cm + length_cm + conditions.kerf_cm <= trunk.height_cm
      and is_rounded_down(log, trunk, conditions)
      and would_sell(trunk, start_cm, length_cm, conditions)
  }

  end_cm = start_cm + length_cm
  if end_cm + conditions.kerf_cm > trunk.height_cm { return none }
  thin_end_mm = conditions.taper.diameter_mm(trunk, end_cm)
  bow = bow_mm(trunk.bend_mm, length_cm)
  (classes, hauling) = (conditions.price_list.classes(length_cm), conditions.hauling())
  class = try prices.class_of(classes, thin_end_mm - bow)
  diameter_cm = sales.scaled_cm(thin_end_mm - bow)
  sold = Sale.of(class, length_cm, diameter_cm, hauling)

  proof {
    prove would_sell(trunk, start_cm, length_cm, conditions)
      == sales.is_cut(classes, length_cm, diameter_cm, hauling)
    prove if hauling == 0 { sales.is_cut(classes, length_cm, diameter_cm, hauling) }
    if (thin_end_mm - bow) / 10 > 1000 {
      prices.same_above_the_highest(classes, 1000, (thin_end_mm - bow) / 10)
    }

    prove prices.class_for(classes, diameter_cm) == class
  }

  // Without hauling every class pays.
  if hauling > 0 and diameter_cm < try sales.limit_cm(classes, length_cm, hauling) { return none }
  Piece { start_cm, length_cm, thin_end_mm, bow_mm: bow, class, sale: sold }
}

// Follows the pattern up from the stump, and stops at the first log that can't be cut and sold.
pub fn cut(trunk: Trunk, pattern: Pattern, conditions: Conditions) -> Cutting {
  claim result.height_cm == trunk.height_cm and result.stump_cm == conditions.stump_cm

  // One cut fells the tree, and one more frees each log.
  claim result.saw_cuts_cm == conditions.kerf_cm * (1 + result.logs.size)
  claim every log in result.logs { is_rounded_down(log, trunk, conditions) }
  claim every log in result.logs { would_sell(trunk, log.start_cm, log.length_cm, conditions) }

  claim every i, log in result.logs { pattern.length_cm(i) == log.length_cm }
  claim if pattern.length_cm(result.logs.size) is some(next_cm) {
    not would_sell(trunk, result.height_cm - result.top_cm, next_cm, conditions)
  }

  // No wood is sold twice: each log starts one saw cut above the stump or the log below it.
  claim every i, log in result.logs {
    log.start_cm
      == conditions.kerf_cm
        + if i == 0 {
          conditions.stump_cm
        } else {
          result.logs[i - 1].start_cm + result.logs[i - 1].length_cm
        }
  }

  // It follows the model.
  claim result.logs.map(log => log.sale) == sales_of(trunk, pattern, conditions)
  claim result.felling == conditions.felling()
  claim result.value().units == worth(trunk, pattern, conditions)
  claim sale(trunk, pattern, result.logs.size, conditions) is none
  claim every i, log in result.logs {
    log.sale == sale(trunk, pattern, i, conditions)
      and log.start_cm == start_of(pattern, i, conditions)
      and log.thin_end_mm == conditions.taper.exact_mm(trunk, log.start_cm + log.length_cm)
  }

  kerf_cm = conditions.kerf_cm
  var logs = List<Piece>(), used_cm = conditions.stump_cm + kerf_cm
  loop {
    // Every centimeter below the next log is stump, log or saw cut.
    invariant used_cm
      == conditions.stump_cm + logs.sum(log => log.length_cm) + kerf_cm * (1 + logs.size)
    invariant used_cm
      == kerf_cm
        + if logs.last() is some(log) { log.start_cm + log.length_cm } else { conditions.stump_cm }
    invariant used_cm == start_of(pattern, logs.size, conditions)
    invariant sales_of(trunk, pattern, conditions)
      == logs.map(log => log.sale) + sales_from(trunk, pattern, logs.size, conditions)

    length_cm = pattern.length_cm(logs.size) else break
    logs.push(log_at(trunk, used_cm, length_cm, conditions) else break)
    used_cm += length_cm + kerf_cm
  }

  saw_cuts_cm = kerf_cm * (1 + logs.size)
  Cutting {
    height_cm: trunk.height_cm,
    stump_cm: conditions.stump_cm,
    logs,
    saw_cuts_cm,
    top_cm: trunk.height_cm - used_cm,
    felling: conditions.felling(),
  }
}
