// Reads jobs, plates and gears as they're written on the command line.
import ./head { Gear, Plate, Ring, max_holes, max_teeth }
import ./job { CutCount, Job, finest_division, max_cuts }

const max_gears = 30

pub type Problem =
  | bad_ring
  | bad_gear
  | too_many_gears
  | bad_count
  | bad_job
  | over_sixty
  | too_precise
  | angle_out_of_range
  | split_angle(start: Text, rest: Text)

pub fn Problem.message(self) -> Text {
  match self {
    :bad_ring => "expected hole counts from 1 to {max_holes}, such as 15,16,17"
    :bad_gear => "expected tooth counts from 1 to {max_teeth}, such as 24,24,28"
    :too_many_gears => "at most {max_gears} gears can be listed in all"
    :bad_count => "the number of divisions or cuts has to be from 2 to {max_cuts}"
    :bad_job => "expected divisions such as 57, or an angle such as 12.5deg, 12d30m or 5x12d30m"
    :over_sixty => "minutes and seconds have to be less than 60"
    :too_precise => "an angle can have at most {Amount.places} decimal places"
    :angle_out_of_range => "an angle has to be more than 0 and less than 360 degrees"
    :split_angle(start, rest) =>
      "this looks like the rest of \"{start}\". Join the two, or write 2x{rest} for a separate job"
  }
}

// Reads a list of rings, such as "15,16,17".
pub fn parse_plate(text: Str) -> Plate {
  var rings = List<Ring>()
  for word in text.split(',') {
    holes = word.trim().parse_digits(10) else fail Problem.bad_ring
    rings.push(Ring.of(holes) else fail Problem.bad_ring)
  }

  Plate { rings }
}

// Reads a list of gears, such as "24,24,28", and adds them to those that were listed before.
pub fn add_gears(edit gears: List<Gear>, text: Str) {
  for word in text.split(',') {
    teeth = word.trim().parse_digits(10) else fail Problem.bad_gear
    gears.push(Gear.of(teeth) else fail Problem.bad_gear)
  }

  if gears.size > max_gears { fail Problem.too_many_gears }
}

// Reads divisions ("57") or an angle ("12d30m"), with an optional number of cuts first ("5x57").
pub fn parse_job(text: Str) -> Job {
  lowered = text.lower_ascii()
  (count, some(spacing)) = lowered.cut('x') else return parse_spacing(lowered)
  Job { ..parse_spacing(spacing), cuts: parse_count(count) }
}

// Refuses two jobs in a row that may be one angle with a space in it, such as "5x12d" and "30m".
pub fn check_separate(before: Str, text: Str) {
  ends_in = units_in(before).last() else return
  begins_with = units_in(text).first() else return
  has_count = text.lower_ascii().has('x')
  if ends_in.seconds > begins_with.seconds and not has_count {
    fail Problem.split_angle(before, text)
  }
}

fn parse_spacing(text: Str) -> Job {
  if is_digits(text) { return Job.divisions(parse_count(text)) }

  angle = parse_angle(text)
  if not (0 < angle < finest_division) { fail Problem.angle_out_of_range }
  Job { cuts: 2, part: Int(angle), whole: finest_division }
}

fn parse_count(text: Str) -> CutCount {
  if not is_digits(text) { fail Problem.bad_job }
  count = text.to_int() else fail Problem.bad_count
  CutCount.of(count) else fail Problem.bad_count
}

table Unit | letter: Str | sign: Str | seconds: Int {
  degree   | "d"         | "°"       | 3600
  minute   | "m"         | "'"       | 60
  second   | "s"         | "\""      | 1
}

// The units that a job is written with, largest first. Divisions have none.
fn units_in(job: Str) -> List<Unit> {
  lowered = job.lower_ascii()
  Unit.all.filter(unit => lowered.contains(unit.letter) or lowered.contains(unit.sign))
}

// A number of degrees, minutes or seconds.
type Amount = Decimal(12)

// Returns the angle in trillionths of a second.
fn parse_angle(text: Str) -> i128 {
  var lettered = text.replace("deg", "d")
  for unit in Unit.all { lettered = lettered.replace(unit.sign, unit.letter) }

  var rest = lettered[..], total: i128 = 0, is_first = true
  for unit in Unit.all {
    (number, some(after)) = rest.cut_text(unit.letter) else continue
    if number.contains(".") and not after.is_empty() { fail Problem.bad_job }
    amount = parse_amount(number)
    if not is_first and amount >= 60 { fail Problem.over_sixty }

    total += i128(amount.units) * unit.seconds
    rest = after
    is_first = false
  }

  if is_first or not rest.is_empty() { fail Problem.bad_job }
  total
}

fn parse_amount(text: Str) -> Amount {
  (before_point, after_point) = text.cut('.')
  places = after_point else "0"
  if not is_digits(before_point) or not is_digits(places) { fail Problem.bad_job }
  if places.size > Amount.places { fail Problem.too_precise }
  Amount.read(text) else fail Problem.angle_out_of_range
}

fn is_digits(text: Str) -> Bool {
  not text.is_empty() and text.bytes.all(byte => byte.is_digit())
}
