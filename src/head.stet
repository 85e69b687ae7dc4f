// The dividing head, as the machinist describes it.

// These are far beyond any real head. With `job.max_cuts`, they keep every position within an Int.
pub const max_ratio = 10_000
pub const max_holes = 10_000
pub const max_teeth = 1000

// The turns of the crank that turn the work once.
pub type Ratio = Int where 1 <= it <= max_ratio

// A ring is known by its number of holes.
pub type Ring = Int where 1 <= it <= max_holes

// A change gear is known by its number of teeth.
pub type Gear = Int where 1 <= it <= max_teeth

// How far the crank has to turn forward to take up the worm's slack, in degrees of the crank.
pub type Slack = Int where 1 <= it <= 360 * max_ratio

pub data Plate { rings: List<Ring> } where rings.size > 0

pub data Head {
  ratio: Ratio,
  slack: Slack,
  plates: List<Plate>,
  has_back_pin: Bool,      // Without one, two rings can't be combined.
  gears: List<Gear> = [],  // A size that's here twice is two gears.
} where plates.size > 0

pub fn Head.with_gear(self, gear: Gear) -> Head { Head { ..self, gears: @gears + [gear] } }

pub spec fn Head.has_ring(self, ring: Ring) -> Bool {
  any plate in @plates { plate.rings.has(ring) }
}
