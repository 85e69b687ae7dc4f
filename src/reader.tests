// Reads a printed page back into its parts and its numbers. None of this uses the program's code.

// The summary's lines are in the order of these fields.
pub data Page {
  heading: Text,
  method: Text,
  gears: Text?,
  worst_cut: Text?,
  moves_differ: Text?,
  warning: Text?,
  ring_advice: Text?,
  more_advice: Text?,  // This follows unless the ring worth making is exact.
  gear_advice: Text?,
  moving_the_plate: Text?,
  numbering: Text?,
  preparation: List<Text>,
  checklist: List<Text>,  // From the first cut.
  lines: List<Text>,      // The whole page.
}

// The test fails if the summary has a line that's unknown, or out of its place.
pub fn read_page(lines: [Text]) -> Page {
  blank = lines.find("") else panic("a blank line ends the summary")
  first_cut = lines.find_where(line => read_cut(line) is not none) else panic("there are cuts")
  var unread = copy lines[..blank]
  page = Page {
    heading: unread.remove(0),
    method: unread.remove(0),
    gears: next_line(edit unread, ["Gears: "]),
    worst_cut: next_line(edit unread, ["The worst cut"]),
    moves_differ: next_line(edit unread, ["The moves differ"]),
    warning: next_line(edit unread, ["Warning"]),
    ring_advice: next_line(edit unread, ["Ring worth making", "No new ring"]),
    more_advice: next_line(edit unread, ["It would bring", "An exact ring"]),
    gear_advice: next_line(edit unread, ["Gear worth getting", "No new gear"]),
    moving_the_plate: next_line(edit unread, ["To move the plate"]),
    numbering: next_line(edit unread, ["Number "]),
    preparation: lines[blank + 1..first_cut],
    checklist: lines[first_cut..],
    lines,
  }

  expect unread == []
  page
}

// Takes the first line off, if it begins in one of these ways.
fn next_line(edit unread: List<Text>, beginnings: [Str]) -> Text? {
  line = try unread.first()
  if beginnings.any(words => line.starts_with(words)) { unread.remove(0) } else { none }
}

// The crank's ring, and the back pin's if there is one.
pub fn Page.rings(self) -> List<Int> { integers_in(@method) }

pub fn Page.mentions(self, words: Str) -> Bool { @lines.any(line => line.contains(words)) }

// Which way the numbers go round a ring. It's the way that the crank goes forward, unless the page
// says otherwise.
pub fn Page.way_round(self, ring: Int) -> Int {
  if (@numbering else "").contains("the {ring}-hole ring the opposite way") { -1 } else { 1 }
}

pub data Count { is_crank: Bool, is_back: Bool, turns: Int, holes: Int, to_hole: Int }

// Reads a line such as "Plate back 1 turn + 5 holes, to hole 18".
pub fn read_count(line: Str) -> Count? {
  (motion, some(landing)) = line.cut_text(", to hole") else return none
  [to_hole] = integers_in(landing) else panic("a motion ends in one hole")
  var turns = 0, holes = 0
  for term in motion.split('+') {
    expect term.contains("turn") != term.contains("hole")
    if term.contains("turn") {
      turns += integers_in(term)[0]
    } else {
      holes += integers_in(term)[0]
    }
  }

  is_back = motion.contains("back")
  expect is_back == motion.contains("Plate back")
  Count { is_crank: motion.contains("Crank"), is_back, turns, holes, to_hole }
}

// What the hands do for a line such as "Plate forward 6 holes, to hole 21, to take up the slack".
pub fn without_landing(line: Str) -> Text {
  (motion, some(landing)) = line.cut_text(", to hole ") else return line
  motion + (landing.cut(',').1 else "")
}

pub data Cut { number: Text, place: Text, error: Text? }

// Reads a line such as `[ ] Cut 2 at 51°25'42.9" (7'42.9" short)`.
pub fn read_cut(line: Str) -> Cut? {
  if not line.starts_with("[ ] Cut") { return none }
  (number, some(rest)) =
    line.trim_prefix("[ ] Cut ").cut_text(" at ") else panic("a cut has a place")
  (place, error) = rest.cut('(')
  Cut { number, place, error }
}

pub fn integers_in(line: Str) -> List<Int> {
  var spaced = ""
  for char in line.replace(",", "").chars {
    spaced.push_char(if char.is_digit() { char } else { ' ' })
  }

  spaced.words().map(word => word.to_int() else panic("a printed number fits an Int"))
}

// Reads an angle such as 1°02'03.4" or 3.4", in tenths of a second.
fn tenths_in(text: Str) -> Int {
  numbers = integers_in(text)
  var seconds = 0
  for number in numbers[..numbers.size - 1] { seconds = seconds * 60 + number }
  seconds * 10 + numbers[numbers.size - 1]
}

const tenths_per_turn = 12_960_000

pub fn nearest_tenth(part: i128, whole: i128) -> i128 {
  (2 * part * tenths_per_turn + whole) / (2 * whole)
}

pub fn is_place(part: i128, whole: i128, text: Str) -> Bool {
  tenths_in(text) == nearest_tenth(part, whole) % tenths_per_turn
}

// An error never prints as zero.
pub fn is_error(part: i128, whole: i128, text: Str) -> Bool {
  tenths = nearest_tenth(part, whole)
  if text.contains(`under 0.1"`) { tenths == 0 } else { tenths > 0 and tenths_in(text) == tenths }
}

// Nor does a spacing, and it keeps its size when it's nearly a whole turn.
pub fn is_spacing(part: i128, whole: i128, text: Str) -> Bool {
  tenths = nearest_tenth(part, whole)
  text.starts_with("under") == (tenths == 0)
    and text.starts_with("over") == (tenths == tenths_per_turn)
    and tenths_in(text) == Int(tenths).clamp(1, tenths_per_turn - 1)
}
