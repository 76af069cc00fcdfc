// A standing tree. Its measurements are whole numbers, in ranges that hold any real cedar and keep
// the taper's exact arithmetic within 128 bits.

pub const breast_height_cm = 130
pub const max_height_cm = 12_000
pub const max_diameter_cm = 1_000

pub type HeightCm = Int where breast_height_cm < it <= max_height_cm

// Measured over the bark, at breast height.
pub type DiameterMm = Int where 1 <= it <= 10 * max_diameter_cm

// The widest gap between the trunk and a straight edge 4 m long.
pub type BendMm = Int where 0 <= it <= 1_000

pub data Trunk { diameter_mm: DiameterMm, height_cm: HeightCm, bend_mm: BendMm }

// A measurement as people write it: millimeters as centimeters, and centimeters as meters.
pub type Tenths = Decimal(1)
pub type Hundredths = Decimal(2)
