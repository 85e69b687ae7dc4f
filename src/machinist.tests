// A model machinist reads the printed page and follows it on a head whose worm has slack. What
// happens is compared with a search of every hole. None of this uses the program's arithmetic.
import ./fitter { Fitting, best_fitting, smallest_gear_that_helps, smallest_ring_to_gear }
import ./head { Head, Ring }
import ./job { Job }
import ./reader {
  Count, Page, integers_in, is_error, is_place, is_spacing, nearest_tenth, read_count, read_cut,
  read_page, without_landing,
}
import ./searcher {
  Worst, best_new_rings, best_owned_rings, effort, has_exact_ring, holes_needed, least_error,
}

pub const take_off_gears = "    [ ] Take off any change gears."

// Distances are in 1 / (crank_ring * plate_ring * driven) of a turn of the crank. They're what the
// hands move, and any gears turn the plate a further `drivers / driven` for each turn of the work.
type Machine {
  crank_ring: Int,
  plate_ring: Int,
  slack_degrees: Int,
  crank_numbering: Int,
  plate_numbering: Int,
  drivers: Int,
  driven: Int,
  crank_holes: Int = 0,
  plate_holes: Int = 0,
  work: Int = 0,
}

fn Machine.worm(self) -> Int {
  (@crank_holes * @plate_ring + @plate_holes * @crank_ring) * @driven
}

// The hands make those of the worm's turns that the gears don't.
fn Machine.one_turn(self, ratio: Int) -> Int {
  (ratio * @driven - @drivers) * @crank_ring * @plate_ring
}

fn Machine.obey(edit self, count: Count) {
  ring = if count.is_crank { @crank_ring } else { @plate_ring }
  edit total = if count.is_crank { @crank_holes } else { @plate_holes }
  holes = count.turns * ring + count.holes
  total += if count.is_back { -holes } else { holes }

  // The back pin stands still, so it goes backward round its ring as the plate goes forward.
  hole = if count.is_crank { total * @crank_numbering } else { -total * @plate_numbering }
  expect count.to_hole == hole.floor_mod(ring)

  // The worm pushes the work forward at once, but crosses the slack before it pulls it back.
  slack = (@slack_degrees * @crank_ring * @plate_ring * @driven).ceil_div(360)
  @work = @work.clamp(@worm(), @worm() + slack)
}

// Does all that the page says, on a head that's fitted with these gears if there are any.
pub fn follow(page: Page, head: Head, job: Job, fitting: Fitting?) {
  check_gears_at_first_crank(page, head, are_needed: fitting is not none)

  (crank_ring, plate_ring) = (page.rings()[0], page.rings().get(1) else 1)
  (drivers, driven) = fitting?.plate_turns() else (0, 1)
  machine = Machine {
    crank_ring,
    plate_ring,
    slack_degrees: head.slack,
    crank_numbering: page.way_round(crank_ring),
    plate_numbering: page.way_round(plate_ring),
    drivers,
    driven,
  }

  check_cautions(page, follow_checklist(page, head, job, machine))
}

// Whoever has gears may have left some on after another job. By the first turn of the crank, they
// have to be on just if the page needs them, or else the head jams or the cuts are wrong.
fn check_gears_at_first_crank(page: Page, head: Head, are_needed: Bool) {
  var are_on = not head.gears.is_empty()
  for line in page.preparation {
    if line.contains("[ ] Crank") { break }
    if line.contains("Fit the gears") { are_on = true }
    if line == take_off_gears { are_on = false }
    if line.contains("Lock the plate") or line.contains("seat the back pin") { expect not are_on }
  }

  expect are_on == are_needed
}

// Returns where the work was at each cut, and at the check if there is one.
fn follow_checklist(page: Page, head: Head, job: Job, take machine: Machine) -> List<Int> {
  turn = machine.one_turn(head.ratio)
  var places = List<Int>()
  for line in page.checklist {
    if read_count(line) is some(count) { machine.obey(count) }
    cut = read_cut(line) else continue

    cuts = places.size
    expect cut.number == "{cuts + 1}"
    expect is_place(i128(cuts) * job.part, job.whole, cut.place)
    expect machine.work == machine.worm()

    miss = i128(machine.work) * job.whole - i128(cuts) * job.part * turn
    expect 2 * miss.abs() <= i128(job.whole) * machine.crank_ring.gcd(machine.plate_ring)
    expect (cut.error is none) == (miss == 0)
    if cut.error is some(text) {
      expect is_error(miss.abs(), i128(job.whole) * turn, text)
      expect text.contains("past") == (miss > 0)
    }

    places.push(machine.work)
  }

  expect places.size == job.cuts
  check_slots(page, job, places, turn)

  closes = i128(job.cuts) * job.part == job.whole
  expect (page.checklist.last() else "").starts_with("[ ] Check") == closes
  if closes {
    expect machine.work == turn and machine.worm() == turn
    places.push(machine.work)
  }

  places
}

fn check_cautions(page: Page, places: [Int]) {
  var moves = List<Int>()
  for at in 1..places.size { moves.push(places[at] - places[at - 1]) }
  expect page.lines.count(line => line.contains("Don't move")) == moves.count(move => move == 0)
  expect (page.moves_differ is not none) == (moves.min() != moves.max())

  // After the last cut, only the check speaks of one.
  last_cut =
    page.checklist.find_last_where(line => read_cut(line) is not none) else panic("there are cuts")
  for line in page.checklist[last_cut + 1..] {
    expect line.contains("cut") == line.starts_with("[ ] Check")
  }
}

// The page warns just when the work ends up with fewer slots than were asked for.
fn check_slots(page: Page, job: Job, places: [Int], turn: Int) {
  wanted = Set.of(List.filled_by(job.cuts, cut => i128(cut) * job.part % job.whole))
  made = Set.of(places.map(place => place % turn))
  expect (page.warning is not none) == (made.size < wanted.size)
}

pub fn check_page(lines: [Text], head: Head, job: Job, largest_ring: Ring) {
  page = read_page(lines)
  check_heading(page.heading, head, job)
  check_rings_are_usable(page, head)

  fitting = if has_exact_ring(head, job) { none } else { best_fitting(head, job) }
  if fitting is some(best) { check_gears(page, best) } else { check_rings(page, head, job) }
  check_preparation(page, head, fitting)
  follow(page, head, job, fitting)

  error = least_error(head, job, page.rings())
  if fitting is not none or error.size == 0 {
    check_exact(page)
  } else {
    check_approximation(page, head, job, error)
    check_ring_advice(page, head, job, error, largest_ring)
    check_gear_advice(page, head, job)
  }
}

fn check_heading(heading: Str, head: Head, job: Job) {
  (cuts, some(ratio)) = heading.cut_text(" on a ") else panic("the heading gives the ratio")
  expect ratio == "{head.ratio}:1 head"
  if i128(job.cuts) * job.part == job.whole {
    expect cuts == "{job.cuts} divisions"
  } else {
    spacing = cuts.strip_prefix("{job.cuts} cuts ") else panic("the heading counts the cuts")
    expect is_spacing(job.part, job.whole, spacing)
  }
}

fn check_rings_are_usable(page: Page, head: Head) {
  rings = page.rings()
  expect head.plates.any(plate => rings.all(ring => plate.rings.has(ring)))
  if not head.has_back_pin { expect rings.size == 1 and not page.mentions("back pin") }
  if rings.size == 1 {
    expect page.moving_the_plate is none and page.numbering is none and not page.mentions("] Plate")
  }
}

// A geared page uses the best train.
fn check_gears(page: Page, best: Fitting) {
  expect page.method == "Exact, with the crank pin in the {best.ring}-hole ring and change gears."
  expect integers_in(page.gears else "") == best.teeth

  // Only the crank moves, and no cut has an error, so the machinist has to find each in its place.
  for line in page.checklist {
    expect line.starts_with("[ ] C") or line.starts_with("    [ ] Crank forward")
    expect not line.contains("(")
  }
}

// Any other page uses the best rings, and only speaks of gears in its advice or to take them off.
fn check_rings(page: Page, head: Head, job: Job) {
  rings = page.rings()
  expect rings == best_owned_rings(head, job)

  counts = page.checklist.filter_map(line => read_count(line))
  (backward, holes) = (counts.count(count => count.is_back), counts.sum(count => count.holes))
  expect (backward, holes, rings.get(1) else 1, rings[0]) == effort(head, job, rings)

  for line in page.lines.filter(line => line.lower_ascii().contains("gears")) {
    is_ring_advice = line.starts_with("Ring worth making") or line.contains("An exact ring")
    expect not head.gears.is_empty()
    expect is_ring_advice or line == take_off_gears
  }
}

// The plate and the pins are set as the summary says, and the slack is taken up before the first
// cut.
fn check_preparation(page: Page, head: Head, fitting: Fitting?) {
  rings = page.rings()
  [.., plate, slack, crank] = page.preparation else panic("the preparation has three steps or more")
  takes_off_gears = fitting is none and not head.gears.is_empty()
  expect page.preparation.size == if takes_off_gears { 4 } else { 3 }

  if fitting is some(gears) {
    way = if gears.is_against { "against" } else { "with" }
    expect plate.contains("Unlock the plate") and plate.ends_with("turns {way} the crank.")
  } else if rings.get(1) is some(ring) {
    expect plate.contains("Unlock the plate, and seat the back pin in the {ring}-hole ring")
  } else {
    expect plate.contains("Lock the plate")
  }

  moving = if fitting is none { "the work turns" } else { "the work and the plate both turn" }
  expect slack.contains("Crank forward until {moving}")
  expect crank.contains("the {rings[0]}-hole ring, and seat the crank pin")
}

fn check_exact(page: Page) {
  expect page.method.starts_with("Exact") and page.worst_cut is none
  expect page.ring_advice is none and page.more_advice is none
  expect page.gear_advice is none and not page.mentions("teeth")
}

fn check_approximation(page: Page, head: Head, job: Job, error: Worst) {
  expect page.method.starts_with("Approximate")
  worst_cut = page.worst_cut else panic("the page gives the worst error")
  expect is_error(error.size, error.one_turn(head, job), worst_cut)
}

fn check_ring_advice(page: Page, head: Head, job: Job, current: Worst, largest_ring: Ring) {
  advice = page.ring_advice else panic("the page says whether a ring is worth making")
  if smallest_ring_to_gear(head, job, largest_ring) is some(ring)
      and ring < holes_needed(head, job) {
    holes = if ring == 1 { "1 hole" } else { "{ring} holes" }
    expect advice == "Ring worth making: {holes}, with your gears. It would be exact."
    expect page.more_advice is none
    expect not page.mentions("new ring") and not page.mentions("An exact ring")
    return
  }

  rings = best_new_rings(head, job, largest_ring)
  best = least_error(head, job, rings)
  is_worth_making = best.size == 0 or tenths(best, head, job) < tenths(current, head, job)
  expect advice.starts_with("Ring worth making") == is_worth_making
  if is_worth_making {
    expect integers_in(advice) == rings and not advice.contains("gears")

    // Unless the page asks for a back pin, the new ring keeps the promise by itself.
    expect advice.contains("back pin") == best.is_less(least_error(head, job, rings[..1]))
    expect advice.ends_with("It would be exact.") == (best.size == 0)
  } else {
    expect integers_in(advice) == [largest_ring]
    expect advice.ends_with(
      if best.is_less(current) { "gets noticeably closer." } else { "gets closer." }
    )
  }

  expect (page.more_advice is none) == (best.size == 0)
  more_advice = page.more_advice else return
  (promise, exact_ring) = more_advice.cut_text("An exact ring would need ")
  caveat = if head.gears.is_empty() { "" } else { " without gears" }
  expect exact_ring == "{holes_needed(head, job)} holes{caveat}."
  if is_worth_making {
    expect is_error(best.size, best.one_turn(head, job), promise)
  }
}

fn tenths(error: Worst, head: Head, job: Job) -> i128 {
  nearest_tenth(error.size, error.one_turn(head, job))
}

fn check_gear_advice(page: Page, head: Head, job: Job) {
  if head.gears.is_empty() {
    expect page.gear_advice is none and not page.mentions("teeth")
    return
  }

  expect page.gear_advice == match smallest_gear_that_helps(head, job) {
    some(gear) => "Gear worth getting: {gear} teeth. It would be exact."
    none => "No new gear of 20 to 127 teeth would be exact."
  }
}

// Whoever repeats the counts has to do just what the full page says. If that works, and there are
// more than four cuts, the page has to be short.
pub fn check_short_page(short: [Text], full: [Text]) {
  var cuts = List<Int>()
  for at, line in full {
    if line.starts_with("[ ] Cut ") { cuts.push(at) }
  }

  counts = List.filled_by(cuts.size - 1, at => {
    full[cuts[at] + 1..cuts[at + 1]].map(line => without_landing(line))
  })

  if cuts.size <= 4 or counts[..counts.size - 1].any(each => each != counts[0]) {
    expect short == full
    return
  }

  at = cuts[1] + 1
  expect short[..at] == full[..at]
  expect short[at]
    == "[ ] Cuts 3 to {cuts.size - 1}: before each one, repeat the counts that led to cut 2"
  expect short[at + 1..] == full[cuts[cuts.size - 2] + 1..]
}
