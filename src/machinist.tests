// A model machinist reads the printed page and follows it on a head whose worm has slack. What
// happens is compared with a search of every hole. None of this uses the program's arithmetic.
import ./fitter { Fitting, best_fitting, smallest_gear_that_helps, smallest_ring_to_gear }
import ./head { Head, Ring }
import ./job { Job }
import ./searcher {
  Effort, Worst, best_new_rings, best_owned_rings, effort, has_exact_ring, holes_needed,
  least_error,
}

fn integers_in(line: Str) -> List<Int> {
  var spaced = ""
  for char in line.replace(",", "").chars {
    spaced.push_char(if char.is_digit() { char } else { ' ' })
  }

  spaced.words().map(word => word.to_int() else panic("a printed number fits an Int"))
}

// Reads an angle such as 1°02'03.4" or 3.4", in tenths of a second.
fn tenths_in(text: Str) -> Int {
  numbers = integers_in(text)
  var seconds = 0
  for number in numbers[..numbers.size - 1] { seconds = seconds * 60 + number }
  seconds * 10 + numbers[numbers.size - 1]
}

const tenths_per_turn = 12_960_000

fn nearest_tenth(part: i128, whole: i128) -> i128 {
  (2 * part * tenths_per_turn + whole) / (2 * whole)
}

fn is_place(part: i128, whole: i128, text: Str) -> Bool {
  tenths_in(text) == nearest_tenth(part, whole) % tenths_per_turn
}

// An error never prints as zero.
fn is_error(part: i128, whole: i128, text: Str) -> Bool {
  tenths = nearest_tenth(part, whole)
  if text.contains(`under 0.1"`) { tenths == 0 } else { tenths > 0 and tenths_in(text) == tenths }
}

// Nor does a spacing, and it keeps its size when it's nearly a whole turn.
fn is_spacing(part: i128, whole: i128, text: Str) -> Bool {
  tenths = nearest_tenth(part, whole)
  text.starts_with("under") == (tenths == 0)
    and text.starts_with("over") == (tenths == tenths_per_turn)
    and tenths_in(text) == Int(tenths).clamp(1, tenths_per_turn - 1)
}

// Which way the numbers go round a ring. It's the way that the crank goes forward, unless the page
// says otherwise.
fn numbering(page: [Text], ring: Int) -> Int {
  is_opposite = page.any(line => {
    line.starts_with("Number ") and line.contains("the {ring}-hole ring the opposite way")
  })

  if is_opposite { -1 } else { 1 }
}

// Distances are in 1 / (crank_ring * plate_ring * driven) of a turn of the crank. They're what the
// hands move, and any gears turn the plate a further `drivers / driven` for each turn of the work.
type Machine {
  crank_ring: Int,
  plate_ring: Int,
  slack_degrees: Int,
  crank_numbering: Int = 1,
  plate_numbering: Int = 1,
  drivers: Int = 0,
  driven: Int = 1,
  crank_holes: Int = 0,
  plate_holes: Int = 0,
  work: Int = 0,
}

fn Machine.worm(self) -> Int {
  (@crank_holes * @plate_ring + @plate_holes * @crank_ring) * @driven
}

// The hands make those of the worm's turns that the gears don't.
fn Machine.one_turn(self, ratio: Int) -> Int {
  (ratio * @driven - @drivers) * @crank_ring * @plate_ring
}

// Follows a line such as "Plate back 1 turn + 5 holes, to hole 18".
fn Machine.obey(edit self, line: Str) {
  (motion, some(landing)) = line.cut(',') else panic("a motion says where it ends")
  is_crank = motion.contains("Crank")
  ring = if is_crank { @crank_ring } else { @plate_ring }
  edit total = if is_crank { @crank_holes } else { @plate_holes }
  for term in motion.split('+') {
    holes = integers_in(term)[0] * if term.contains("turn") { ring } else { 1 }
    total += if motion.contains("back") { -holes } else { holes }
  }

  // The back pin stands still, so it goes backward round its ring as the plate goes forward.
  hole = if is_crank { total * @crank_numbering } else { -total * @plate_numbering }
  expect integers_in(landing) == [hole.floor_mod(ring)]

  // The worm pushes the work forward at once, but crosses the slack before it pulls it back.
  slack = (@slack_degrees * @crank_ring * @plate_ring * @driven).ceil_div(360)
  @work = @work.clamp(@worm(), @worm() + slack)
}

// Returns where the work was at each cut, and at the check if there is one.
fn follow_checklist(page: [Text], head: Head, job: Job, take machine: Machine) -> List<Int> {
  turn = machine.one_turn(head.ratio)
  var places = List<Int>()
  for line in page {
    if line.contains(", to hole") { machine.obey(line) }
    if not line.starts_with("[ ] Cut") { continue }

    cuts = places.size
    place = line.strip_prefix("[ ] Cut {cuts + 1} at ") else panic("the cuts are in order")
    (wanted, error) = place.cut('(')
    expect is_place(i128(cuts) * job.part, job.whole, wanted)
    expect machine.work == machine.worm()

    miss = i128(machine.work) * job.whole - i128(cuts) * job.part * turn
    expect 2 * miss.abs() <= i128(job.whole) * machine.crank_ring.gcd(machine.plate_ring)
    expect (error is none) == (miss == 0)
    if error is some(text) {
      expect is_error(miss.abs(), i128(job.whole) * turn, text)
      expect text.contains("past") == (miss > 0)
    }

    places.push(machine.work)
  }

  expect places.size == job.cuts
  check_slots(page, job, places, turn)

  closes = i128(job.cuts) * job.part == job.whole
  expect page[page.size - 1].starts_with("[ ] Check") == closes
  if closes {
    expect machine.work == turn and machine.worm() == turn
    places.push(machine.work)
  }

  places
}

fn check_cautions(page: [Text], places: [Int]) {
  var moves = List<Int>()
  for at in 1..places.size { moves.push(places[at] - places[at - 1]) }
  expect page.count(line => line.contains("Don't move")) == moves.count(move => move == 0)
  expect page.any(line => line.starts_with("The moves differ")) == (moves.min() != moves.max())

  // After the last cut, only the check speaks of one.
  last_cut = page.find_last_where(line => line.starts_with("[ ] Cut")) else panic("there are cuts")
  for line in page[last_cut + 1..] { expect line.contains("cut") == line.starts_with("[ ] Check") }
}

// The page warns just when the work ends up with fewer slots than were asked for.
fn check_slots(page: [Text], job: Job, places: [Int], turn: Int) {
  wanted = Set.of(List.filled_by(job.cuts, cut => i128(cut) * job.part % job.whole))
  made = Set.of(places.map(place => place % turn))
  expect page.any(line => line.starts_with("Warning")) == (made.size < wanted.size)
}

// The effort, as it's counted off the page.
fn printed_effort(page: [Text], crank_ring: Int, plate_ring: Int) -> Effort {
  var holes = 0
  for line in page {
    (motion, some(_)) = line.cut_text(", to hole") else continue
    for term in motion.split('+') {
      if term.contains("hole") { holes += integers_in(term)[0] }
    }
  }

  (page.count(line => line.contains("Plate back")), holes, plate_ring, crank_ring)
}

fn is_printed_as(error: Worst, head: Head, job: Job, text: Str) -> Bool {
  is_error(error.size, error.one_turn(head, job), text)
}

fn rounded(error: Worst, head: Head, job: Job) -> i128 {
  nearest_tenth(error.size, error.one_turn(head, job))
}

fn check_advice(page: [Text], head: Head, job: Job, current: Worst, largest_ring: Ring) {
  if smallest_ring_to_gear(head, job, largest_ring) is some(ring)
      and ring < holes_needed(head, job) {
    holes = if ring == 1 { "1 hole" } else { "{ring} holes" }
    expect page.has("Ring worth making: {holes}, with your gears. It would be exact.")
    expect not page.any(line => line.contains("new ring") or line.contains("An exact ring"))
    return
  }

  rings = best_new_rings(head, job, largest_ring)
  best = least_error(head, job, rings)
  suggestion = page.find_where(line => line.starts_with("Ring worth making"))
  is_worth_making = best.size == 0 or rounded(best, head, job) < rounded(current, head, job)
  expect (suggestion is not none) == is_worth_making
  if suggestion is some(at) {
    expect integers_in(page[at]) == rings and not page[at].contains("gears")

    // Unless the page asks for a back pin, the new ring keeps the promise by itself.
    expect page[at].contains("back pin") == best.is_less(least_error(head, job, rings[..1]))
    expect page[at].ends_with("It would be exact.") == (best.size == 0)
    if best.size == 0 { return }
    expect is_printed_as(best, head, job, page[at + 1].cut_text(". An exact").0)
  } else {
    reason = text_after("No new ring", page)
    expect integers_in(reason) == [largest_ring]
    expect reason.ends_with(
      if best.is_less(current) { "gets noticeably closer." } else { "gets closer." }
    )
  }

  caveat = if head.gears.is_empty() { "" } else { " without gears" }
  expect text_after("An exact ring would need ", page) == "{holes_needed(head, job)} holes{caveat}."
}

// It comes straight after the ring advice.
fn check_gear_advice(page: [Text], at: Int, head: Head, job: Job) {
  expect page[at - 1].contains("An exact ring would need") or page[at - 1].ends_with("be exact.")
  expect page[at] == match smallest_gear_that_helps(head, job) {
    some(gear) => "Gear worth getting: {gear} teeth. It would be exact."
    none => "No new gear of 20 to 127 teeth would be exact."
  }
}

fn text_after(words: Str, page: [Text]) -> Text {
  line = page.first_where(line => line.contains(words)) else panic("the page says \"{words}\"")
  line.cut_text(words).1 else ""
}

fn check_heading(heading: Str, head: Head, job: Job) {
  (cuts, some(ratio)) = heading.cut_text(" on a ") else panic("the heading gives the ratio")
  expect ratio == "{head.ratio}:1 head"
  if i128(job.cuts) * job.part == job.whole {
    expect cuts == "{job.cuts} divisions"
  } else {
    spacing = cuts.strip_prefix("{job.cuts} cuts ") else panic("the heading counts the cuts")
    expect is_spacing(job.part, job.whole, spacing)
  }
}

// The pins are seated in the rings that were named, and the slack is taken up before the first cut.
fn check_preparation(page: [Text], rings: [Int]) {
  first_cut = page.find_where(line => line.starts_with("[ ] Cut")) else panic("there are cuts")
  [plate, slack, crank] = page[first_cut - 3..first_cut] else panic("three lines are three")
  if rings.get(1) is some(ring) {
    expect plate.contains("Unlock the plate, and seat the back pin in the {ring}-hole ring")
  } else {
    expect plate.contains("Lock the plate") and not page.any(line => line.contains("] Plate"))
  }

  expect slack.contains("Crank forward until the work turns")
  expect crank.contains("the {rings[0]}-hole ring, and seat the crank pin")
}

// Whoever has gears may have left some on after another job. By the first turn of the crank, they
// have to be on just if the page needs them, or else the head jams or the cuts are wrong.
fn check_gears_at_first_crank(page: [Text], head: Head, are_needed: Bool) {
  var are_on = not head.gears.is_empty()
  for line in page {
    if line.contains("[ ] Crank") { break }
    if line.contains("Fit the gears") { are_on = true }
    if line == "    [ ] Take off any change gears." { are_on = false }
    if line.contains("Lock the plate") or line.contains("seat the back pin") { expect not are_on }
  }

  expect are_on == are_needed
}

fn check_geared_page(page: [Text], head: Head, job: Job, best: Fitting) {
  expect page[1] == "Exact, with the crank pin in the {best.ring}-hole ring and change gears."
  expect page[2].starts_with("Gears: ") and integers_in(page[2]) == best.teeth
  expect page[3] == ""
  check_gears_at_first_crank(page, head, are_needed: true)
  way = if best.is_against { "against" } else { "with" }
  expect page[4].contains("Unlock the plate") and page[4].ends_with("turns {way} the crank.")
  expect page[5].contains("Crank forward until the work and the plate both turn")
  expect page[6].contains("the {best.ring}-hole ring, and seat the crank pin")

  // Only the crank moves, and no cut has an error, so the machinist has to find each in its place.
  for line in page[7..] {
    expect line.starts_with("[ ] C") or line.starts_with("    [ ] Crank forward")
    expect not line.contains("(")
  }

  (drivers, driven) = best.plate_turns()
  machine = Machine {
    crank_ring: best.ring,
    plate_ring: 1,
    slack_degrees: head.slack,
    drivers,
    driven,
  }

  check_cautions(page, follow_checklist(page, head, job, machine))
}

pub fn check_page(page: [Text], head: Head, job: Job, largest_ring: Ring) {
  rings = integers_in(page[1])
  expect head.plates.any(plate => rings.all(ring => plate.rings.has(ring)))
  if not head.has_back_pin {
    expect rings.size == 1 and not page.any(line => line.contains("back pin"))
  }

  check_heading(page[0], head, job)
  if not has_exact_ring(head, job) and best_fitting(head, job) is some(best) {
    check_geared_page(page, head, job, best)
    return
  }

  for line in page.filter(line => line.lower_ascii().contains("gears")) {
    is_ring_advice = line.starts_with("Ring worth making") or line.contains("An exact ring")
    expect not head.gears.is_empty()
    expect is_ring_advice or line == "    [ ] Take off any change gears."
  }

  check_gears_at_first_crank(page, head, are_needed: false)
  check_preparation(page, rings)

  crank_ring = rings[0]
  plate_ring = rings.get(1) else 1
  machine = Machine {
    crank_ring,
    plate_ring,
    slack_degrees: head.slack,
    crank_numbering: numbering(page, crank_ring),
    plate_numbering: numbering(page, plate_ring),
  }

  check_cautions(page, follow_checklist(page, head, job, machine))

  expect rings == best_owned_rings(head, job)
  expect printed_effort(page, crank_ring, plate_ring) == effort(head, job, rings)

  error = least_error(head, job, rings)
  expect page[1].starts_with("Exact") == (error.size == 0)
  if error.size > 0 {
    expect is_printed_as(error, head, job, page[2])
    check_advice(page, head, job, error, largest_ring)
  }

  gear_advice = page.find_where(line => line.contains("teeth"))
  expect (gear_advice is not none) == (error.size > 0 and not head.gears.is_empty())
  if gear_advice is some(at) { check_gear_advice(page, at, head, job) }
}

// What the hands do for a line such as "Plate forward 6 holes, to hole 21, to take up the slack".
fn without_landing(line: Str) -> Text {
  (motion, some(landing)) = line.cut_text(", to hole ") else return line
  motion + (landing.cut(',').1 else "")
}

// Whoever repeats the counts has to do just what the full page says. If that works, and there are
// more than four cuts, the page has to be short.
pub fn check_short_page(short: [Text], full: [Text]) {
  var cuts = List<Int>()
  for at, line in full {
    if line.starts_with("[ ] Cut ") { cuts.push(at) }
  }

  counts = List.filled_by(cuts.size - 1, at => {
    full[cuts[at] + 1..cuts[at + 1]].map(line => without_landing(line))
  })

  if cuts.size <= 4 or counts[..counts.size - 1].any(each => each != counts[0]) {
    expect short == full
    return
  }

  at = cuts[1] + 1
  expect short[..at] == full[..at]
  expect short[at]
    == "[ ] Cuts 3 to {cuts.size - 1}: before each one, repeat the counts that led to cut 2"
  expect short[at + 1..] == full[cuts[cuts.size - 2] + 1..]
}
