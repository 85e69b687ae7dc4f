// Angles of the work. They're exact, and are only rounded as they're printed.

// `part / whole` of a turn.
pub data Angle { part: i128, whole: i128 } where whole > 0

const tenths_per_turn = 360 * 3600 * 10

pub spec fn Angle.is_at_most(self, other: Angle) -> Bool {
  @part * other.whole <= other.part * @whole
}

pub fn Angle.is_less_than(self, other: Angle) -> Bool {
  claim result == not other.is_at_most(self)

  // Dividing first keeps the product within an i128, and rounding down can't change the answer.
  (@part.mul_div(other.whole, @whole, :floor) else panic("errors are under a turn")) < other.part
}

// Rounds to tenths of a second.
fn Angle.tenths(self) -> i128 {
  claim -@whole <= 2 * (result * @whole - @part * tenths_per_turn) <= @whole

  @part.mul_div(tenths_per_turn, @whole, :half_up) else panic("no job has that many turns")
}

// Writes a place on the circle, leaving out any whole turns.
pub fn Angle.position_text(self) -> Text {
  format_tenths(Int(@tenths().floor_mod(tenths_per_turn)))
}

// Writes the angle between two cuts, which is never rounded to nothing or to a whole turn.
pub fn Angle.spacing_text(self) -> Text {
  tenths = Int(@tenths())
  if tenths == 0 { return `under 0.1"` }
  if tenths == tenths_per_turn { return "over {format_tenths(tenths - 1)}" }
  format_tenths(tenths)
}

// Writes the size of an error, which is never rounded to nothing.
pub fn Angle.size_text(self) -> Text {
  tenths = Int(@tenths().abs())
  if tenths == 0 { return `under 0.1"` }
  format_tenths(tenths).trim_prefix("0°").trim_prefix("00'").trim_prefix("0")
}

// Whether `size_text` writes this error as the smaller. Under 0.1" is smaller than 0.1".
pub fn Angle.prints_smaller_than(self, other: Angle) -> Bool {
  require @part >= 0 and other.part >= 0
  claim result == (@nearest_tenth() < other.nearest_tenth())

  @tenths() < other.tenths()
}

// The tenths of a second that an error is printed as. Halves round up.
pub spec fn Angle.nearest_tenth(self) -> Int {
  (2 * @part * tenths_per_turn + @whole) / (2 * @whole)
}

pub proof fn rounding_keeps_order(smaller: Angle, larger: Angle) {
  require smaller.part >= 0 and smaller.is_at_most(larger)
  claim smaller.nearest_tenth() <= larger.nearest_tenth()

  // The smaller one has reached this many twentieths of a second, so the larger one has too.
  halfway = 2 * smaller.nearest_tenth() - 1
  prove halfway * smaller.whole * larger.whole <= 2 * larger.part * tenths_per_turn * smaller.whole
}

fn format_tenths(tenths: Int) -> Text {
  degrees = tenths / 36_000
  minutes = tenths / 600 % 60
  seconds = tenths / 10 % 60
  "{degrees}°{minutes.zero_pad(2)}'{seconds.zero_pad(2)}.{tenths % 10}\""
}

expect Angle { part: 1, whole: 7 }.position_text() == `51°25'42.9"`
expect Angle { part: 5, whole: 4 }.position_text() == `90°00'00.0"`
expect Angle { part: 999_999, whole: 360_000_000 }.position_text() == `1°00'00.0"`
expect Angle { part: 1, whole: 360 }.size_text() == `1°00'00.0"`
expect Angle { part: -65, whole: 360 * 3600 }.size_text() == `1'05.0"`
expect Angle { part: 3, whole: tenths_per_turn }.size_text() == `0.3"`
expect Angle { part: 1, whole: 1_000_000_000 }.size_text() == `under 0.1"`
