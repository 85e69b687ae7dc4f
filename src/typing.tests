// Command lines for tests. Each is made from plain numbers, which also say what it should mean, so
// that nothing here depends on how the program reads it.
import ./head { Gear, Head, Plate, Ring }
import ./job { Job }

type Small = Int where 1 <= it <= 30
type SmallPlate = List<Small> where 1 <= it.size <= 4
type SmallPlates = List<SmallPlate> where 1 <= it.size <= 3
type SlackDegrees = Int where 1 <= it <= 400

pub data Shop {
  plates: SmallPlates,
  ratio: Small,
  slack: SlackDegrees,
  largest_ring: Small,
  has_back_pin: Bool,
}

pub fn Shop.head(self) -> Head {
  plates = @plates.map(rings => Plate { rings: rings.map(ring => Ring(ring)) })
  Head { ratio: @ratio, slack: @slack, plates, has_back_pin: @has_back_pin }
}

pub fn Shop.words(self) -> Text {
  plates = @plates.map(rings => "-r " + rings.map(ring => "{ring}").join(","))
  pin = if @has_back_pin { "" } else { " --no-back-pin" }
  "{plates.join(" ")} --ratio {@ratio} --slack {@slack} --largest-ring {@largest_ring}{pin}"
}

type SmallGears = List<Small> where 1 <= it.size <= 6

pub data GearedShop { shop: Shop, gears: SmallGears }

pub fn GearedShop.head(self) -> Head {
  Head { ..@shop.head(), gears: @gears.map(gear => Gear(gear)) }
}

pub fn GearedShop.words(self) -> Text {
  lists = @gears.chunks(4).map(gears => "--gears " + gears.map(gear => "{gear}").join(","))
  "{@shop.words()} {lists.join(" ")}"
}

type Count = Int where 2 <= it <= 60
type Degrees = Int where 0 <= it < 360
type Sixtieths = Int where 0 <= it < 60
type Digit = Int where 0 <= it <= 9
type Decimals = List<Digit> where it.size <= 12

pub table Spelling | degree: Str | minute: Str | second: Str {
  letters          | "d"         | "m"         | "s"
  capitals         | "DEG"       | "M"         | "S"
  signs            | "°"         | "'"         | "\""
}

// The decimals go on the last part that's written.
pub data TypedAngle {
  degrees: Degrees,
  minutes: Sixtieths?,
  seconds: Sixtieths?,
  decimals: Decimals,
  spelling: Spelling,
}

pub type Spacing = divisions(Count) | angle(TypedAngle)
pub data TypedJob { cuts: Count?, spacing: Spacing }

pub fn TypedJob.word(self) -> Text {
  spacing = match @spacing {
    :divisions(count) => "{count}"
    :angle(angle) => angle.word()
  }

  if @cuts is some(cuts) { "{cuts}x{spacing}" } else { spacing }
}

// This is none for an angle of zero, which has to be refused.
pub fn TypedJob.meaning(self) -> Job? {
  match @spacing {
    :divisions(count) => Job { cuts: @cuts else count, part: 1, whole: count }
    :angle(angle) => {
      (part, whole) = angle.fraction_of_turn()
      if part == 0 { none } else { Job { cuts: @cuts else 2, part, whole } }
    }
  }
}

fn TypedAngle.word(self) -> Text {
  var word = "{@degrees}", unit = @spelling.degree
  if @minutes is some(minutes) {
    word += "{unit}{minutes}"
    unit = @spelling.minute
  }

  if @seconds is some(seconds) {
    word += "{unit}{seconds}"
    unit = @spelling.second
  }

  if not @decimals.is_empty() { word += "." + @decimals.map(digit => "{digit}").join("") }
  word + unit
}

fn TypedAngle.fraction_of_turn(self) -> (Int, Int) {
  var part: Int = @degrees, whole = 360
  if @minutes is not none or @seconds is not none {
    part = part * 60 + (@minutes else 0)
    whole *= 60
  }

  if @seconds is some(seconds) {
    part = part * 60 + seconds
    whole *= 60
  }

  for digit in @decimals {
    part = part * 10 + digit
    whole *= 10
  }

  (part, whole)
}

// A job that's written with any of the three units. With none, it's a number of divisions.
pub data JobShape { has_count: Bool, has_unit: [Bool; 3], spelling: Spelling }

pub fn job_shapes(spelling: Spelling) -> List<JobShape> {
  List.filled_by(16, bits => {
    has_unit = [(bits & 1) != 0, (bits & 2) != 0, (bits & 4) != 0]
    JobShape { has_count: (bits & 8) != 0, has_unit, spelling }
  })
}

pub fn JobShape.word(self) -> Text {
  var spacing = ""
  for at, unit in [@spelling.degree, @spelling.minute, @spelling.second] {
    if @has_unit[at] { spacing += "12{unit}" }
  }

  if spacing.is_empty() { spacing = "12" }
  if @has_count { "3x{spacing}" } else { spacing }
}

// Whether the two would be one angle, if there were no space between them.
pub fn JobShape.joins(self, next: JobShape) -> Bool {
  last = @has_unit.find_last_where(is_there => is_there) else return false
  first = next.has_unit.find(true) else return false
  last < first and not next.has_count
}
