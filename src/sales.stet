// A log's volume, what it fetches, what it costs to haul, and whether it's worth cutting.
import ./prices { ClassCm, LengthCm, Money, Price, PriceClass, class_for, max_price }
import ./trees { max_diameter_cm, max_height_cm }

// In cubic meters, so its units are liters.
pub type Volume = Decimal(3)

// These ranges hold the largest log at the highest rate.
type LogVolume = Volume where 0 <= it <= 12_000
type LogMoney = Money where 0 <= it <= 240_000_000_000
type AnyCm = Int where 0 <= it <= max_height_cm

pub type ScaledCm = Int where 0 <= it <= max_diameter_cm

// The scaled diameter of a log whose thin end is this thick once its bow is taken off.
pub spec fn scaled_for(usable_mm: Int) -> ScaledCm { max(0, min(usable_mm / 10, 1000)) }

pub fn scaled_cm(usable_mm: Int) -> ScaledCm {
  claim result == scaled_for(usable_mm)

  (usable_mm / 10).clamp(0, max_diameter_cm)
}

// One log, as the mill takes it. With nothing set, it stands for no log.
pub data Sale {
  length_cm: AnyCm = 0,
  class_cm: AnyCm = 0,
  volume: LogVolume = 0,
  price: LogMoney = 0,
  hauling: LogMoney = 0,
}

// `hauling` is the charge for a cubic meter, here and below.
pub fn Sale.of(
  class: PriceClass,
  length_cm: LengthCm,
  diameter_cm: ScaledCm,
  hauling: Price,
) -> Sale {
  claim result.length_cm == length_cm and result.class_cm == class.diameter_cm
  claim is_thousandth(result.volume.units, diameter_cm * diameter_cm * length_cm)
  claim is_thousandth(result.hauling.units, hauling.units * result.volume.units)
  claim if class.is_per_m3 {
    is_thousandth(result.price.units, class.price.units * result.volume.units)
  } else {
    result.price == class.price
  }

  volume = Volume.units(diameter_cm * diameter_cm * length_cm / 1000)
  price: LogMoney = if class.is_per_m3 { at_rate(class.price, volume) } else { class.price }
  Sale { length_cm, class_cm: class.diameter_cm, volume, price, hauling: at_rate(hauling, volume) }
}

fn at_rate(rate: Price, volume: LogVolume) -> LogMoney {
  Money.units(rate.units * volume.units / 1000)
}

// A run is refused if it would cut such a log.
pub fn Sale.is_too_dear(self) -> Bool {
  claim result == (@price > 20_000_000 or @hauling > 20_000_000)

  max(@price, @hauling) > max_price
}

// Whether it's a thousandth of the whole, rounded down.
spec fn is_thousandth(part: Int, whole: Int) -> Bool { 1000 * part <= whole < 1000 * (part + 1) }

// What a log of just the class's diameter leaves after hauling. It's in millionths of a hundredth,
// so nothing is rounded.
spec fn margin(class: PriceClass, length_cm: LengthCm, hauling: Price) -> Int {
  cubic_cm = class.diameter_cm * class.diameter_cm * length_cm
  fetched = class.price.units * if class.is_per_m3 { cubic_cm } else { 1_000_000 }
  fetched - hauling.units * cubic_cm
}

// Whether a log of just the class's diameter fetches at least its hauling, before any rounding.
pub fn pays(class: PriceClass, length_cm: LengthCm, hauling: Price) -> Bool {
  claim result == (margin(class, length_cm, hauling) >= 0)
  claim if hauling == 0 { result }

  if class.is_per_m3 { return class.price >= hauling }
  cubic_cm = class.diameter_cm * class.diameter_cm * length_cm
  i128(class.price.units) * 1_000_000 >= i128(hauling.units) * cubic_cm
}

// The sale of a log, or none if it isn't to be cut. Its own class needn't pay, if a thinner one
// does.
pub spec fn sale_for(
  classes: [PriceClass],
  length_cm: LengthCm,
  diameter_cm: ScaledCm,
  hauling: Price,
) -> Sale? {
  if not is_cut(classes, length_cm, diameter_cm, hauling) { return none }
  class = class_for(classes, diameter_cm) else return none
  Sale.of(class, length_cm, diameter_cm, hauling)
}

pub spec fn is_cut(
  classes: [PriceClass],
  length_cm: LengthCm,
  diameter_cm: Int,
  hauling: Price,
) -> Bool {
  any class in classes {
    class.diameter_cm <= diameter_cm and pays(class, length_cm, hauling)
  }
}

// The thinnest class that pays, if any does.
pub fn limit_cm(classes: [PriceClass], length_cm: LengthCm, hauling: Price) -> ClassCm? {
  claim every cm: Int {
    is_cut(classes, length_cm, cm, hauling) == (result is some(limit) and limit <= cm)
  }

  // The crew is never told to cut down to a class that loses money, or to stop above one that
  // doesn't.
  claim if result is some(limit) {
    any class in classes {
      class.diameter_cm == limit and margin(class, length_cm, hauling) >= 0
    }
  }

  claim every class in classes {
    margin(class, length_cm, hauling) < 0 or result is some(limit) and limit <= class.diameter_cm
  }

  var thinnest: ClassCm? = none
  for class in classes {
    if thinnest is some(cm) and cm <= class.diameter_cm { continue }
    if pays(class, length_cm, hauling) { thinnest = class.diameter_cm }
  }

  thinnest
}

// The sale of a log of each scaled diameter.
pub fn by_diameter(classes: [PriceClass], length_cm: LengthCm, hauling: Price) -> List<Sale?> {
  claim result.size == max_diameter_cm + 1
  claim every cm, sale in result { sale == sale_for(classes, length_cm, cm, hauling) }

  limit = limit_cm(classes, length_cm, hauling)
  thickest_cm = classes.max_by(class => class.diameter_cm)?.diameter_cm else 0
  highest = prices.class_of(classes, 10 * thickest_cm)
  List.filled_by(max_diameter_cm + 1, cm => {
    if cm < try limit { return none }
    proof if cm >= thickest_cm { prices.same_above_the_highest(classes, thickest_cm, cm) }
    class = try if cm < thickest_cm { prices.class_of(classes, 10 * cm) } else { highest }
    some(Sale.of(class, length_cm, cm, hauling))
  })
}
