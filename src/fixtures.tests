// Heads and gears that several tests use.
import ./head { Gear, Head, Plate, Ratio, Ring }

pub fn head_with(plates: List<List<Ring>>, ratio: Ratio = 40) -> Head {
  Head { ratio, slack: 90, plates: plates.map(rings => Plate { rings }), has_back_pin: true }
}

pub fn without_back_pin(head: Head) -> Head { Head { ..head, has_back_pin: false } }

// The three plates that come with a Brown & Sharpe head.
pub fn brown_and_sharpe() -> Head {
  head_with([[15, 16, 17, 18, 19, 20], [21, 23, 27, 29, 31, 33], [37, 39, 41, 43, 47, 49]])
}

// The change gears that come with a universal head.
pub const standard_gears: List<Gear> = [24, 24, 28, 32, 40, 44, 48, 56, 64, 72, 86, 100]
