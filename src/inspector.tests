// Checks a whole page. The reader takes it apart, the machinist follows it, and what it chooses and
// advises is compared with what the searcher and the fitter find.
import ./fitter { Fitting, best_fitting, smallest_gear_that_helps, smallest_ring_to_gear }
import ./head { Head, Ring }
import ./job { Job }
import ./machinist { follow, take_off_gears }
import ./reader {
  Page, integers_in, is_error, is_spacing, nearest_tenth, read_count, read_page, without_landing,
}
import ./searcher {
  Worst, best_new_rings, best_owned_rings, effort, has_exact_ring, holes_needed, least_error,
}

pub fn check_page(lines: [Text], head: Head, job: Job, largest_ring: Ring) {
  page = read_page(lines)
  check_heading(page.heading, head, job)
  check_rings_are_usable(page, head)

  fitting = if has_exact_ring(head, job) { none } else { best_fitting(head, job) }
  if fitting is some(best) { check_gears(page, best) } else { check_rings(page, head, job) }
  check_preparation(page, head, fitting)
  follow(page, head, job, fitting)

  error = least_error(head, job, page.rings())
  if fitting is not none or error.size == 0 {
    check_exact(page)
  } else {
    check_approximation(page, head, job, error)
    check_ring_advice(page, head, job, error, largest_ring)
    check_gear_advice(page, head, job)
  }
}

fn check_heading(heading: Str, head: Head, job: Job) {
  (cuts, some(ratio)) = heading.cut_text(" on a ") else panic("the heading gives the ratio")
  expect ratio == "{head.ratio}:1 head"
  if i128(job.cuts) * job.part == job.whole {
    expect cuts == "{job.cuts} divisions"
  } else {
    spacing = cuts.strip_prefix("{job.cuts} cuts ") else panic("the heading counts the cuts")
    expect is_spacing(job.part, job.whole, spacing)
  }
}

fn check_rings_are_usable(page: Page, head: Head) {
  rings = page.rings()
  expect head.plates.any(plate => rings.all(ring => plate.rings.has(ring)))
  if not head.has_back_pin { expect rings.size == 1 and not page.mentions("back pin") }
  if rings.size == 1 {
    expect page.moving_the_plate is none and page.numbering is none and not page.mentions("] Plate")
  }
}

// A geared page uses the best train.
fn check_gears(page: Page, best: Fitting) {
  expect page.method == "Exact, with the crank pin in the {best.ring}-hole ring and change gears."
  expect integers_in(page.gears else "") == best.teeth

  // Only the crank moves, and no cut has an error, so the machinist has to find each in its place.
  for line in page.checklist {
    expect line.starts_with("[ ] C") or line.starts_with("    [ ] Crank forward")
    expect not line.contains("(")
  }
}

// Any other page uses the best rings, and only speaks of gears in its advice or to take them off.
fn check_rings(page: Page, head: Head, job: Job) {
  rings = page.rings()
  expect rings == best_owned_rings(head, job)

  counts = page.checklist.filter_map(line => read_count(line))
  (backward, holes) = (counts.count(count => count.is_back), counts.sum(count => count.holes))
  expect (backward, holes, rings.get(1) else 1, rings[0]) == effort(head, job, rings)

  for line in page.lines.filter(line => line.lower_ascii().contains("gears")) {
    is_ring_advice = line.starts_with("Ring worth making") or line.contains("An exact ring")
    expect not head.gears.is_empty()
    expect is_ring_advice or line == take_off_gears
  }
}

// The plate and the pins are set as the summary says, and the slack is taken up before the first
// cut.
fn check_preparation(page: Page, head: Head, fitting: Fitting?) {
  rings = page.rings()
  [.., plate, slack, crank] = page.preparation else panic("the preparation has three steps or more")
  takes_off_gears = fitting is none and not head.gears.is_empty()
  expect page.preparation.size == if takes_off_gears { 4 } else { 3 }

  if fitting is some(fitted) {
    way = if fitted.is_against { "against" } else { "with" }
    expect plate.contains("Unlock the plate") and plate.ends_with("turns {way} the crank.")
  } else if rings.get(1) is some(ring) {
    expect plate.contains("Unlock the plate, and seat the back pin in the {ring}-hole ring")
  } else {
    expect plate.contains("Lock the plate")
  }

  moving = if fitting is none { "the work turns" } else { "the work and the plate both turn" }
  expect slack.contains("Crank forward until {moving}")
  expect crank.contains("the {rings[0]}-hole ring, and seat the crank pin")
}

fn check_exact(page: Page) {
  expect page.method.starts_with("Exact") and page.worst_cut is none
  expect page.ring_advice is none and page.more_advice is none
  expect page.gear_advice is none and not page.mentions("teeth")
}

fn check_approximation(page: Page, head: Head, job: Job, error: Worst) {
  expect page.method.starts_with("Approximate")
  worst_cut = page.worst_cut else panic("the page gives the worst error")
  expect is_error(error.size, error.one_turn(head, job), worst_cut)
}

fn check_ring_advice(page: Page, head: Head, job: Job, current: Worst, largest_ring: Ring) {
  advice = page.ring_advice else panic("the page says whether a ring is worth making")
  if smallest_ring_to_gear(head, job, largest_ring) is some(ring)
      and ring < holes_needed(head, job) {
    holes = if ring == 1 { "1 hole" } else { "{ring} holes" }
    expect advice == "Ring worth making: {holes}, with your gears. It would be exact."
    expect page.more_advice is none
    expect not page.mentions("new ring") and not page.mentions("An exact ring")
    return
  }

  rings = best_new_rings(head, job, largest_ring)
  best = least_error(head, job, rings)
  is_worth_making = best.size == 0 or tenths(best, head, job) < tenths(current, head, job)
  expect advice.starts_with("Ring worth making") == is_worth_making
  if is_worth_making {
    expect integers_in(advice) == rings and not advice.contains("gears")

    // Unless the page asks for a back pin, the new ring keeps the promise by itself.
    expect advice.contains("back pin") == best.is_less(least_error(head, job, rings[..1]))
    expect advice.ends_with("It would be exact.") == (best.size == 0)
  } else {
    expect integers_in(advice) == [largest_ring]
    expect advice.ends_with(
      if best.is_less(current) { "gets noticeably closer." } else { "gets closer." }
    )
  }

  expect (page.more_advice is none) == (best.size == 0)
  more_advice = page.more_advice else return
  (promise, exact_ring) = more_advice.cut_text("An exact ring would need ")
  caveat = if head.gears.is_empty() { "" } else { " without gears" }
  expect exact_ring == "{holes_needed(head, job)} holes{caveat}."
  if is_worth_making {
    expect is_error(best.size, best.one_turn(head, job), promise)
  }
}

fn tenths(error: Worst, head: Head, job: Job) -> i128 {
  nearest_tenth(error.size, error.one_turn(head, job))
}

fn check_gear_advice(page: Page, head: Head, job: Job) {
  if head.gears.is_empty() {
    expect page.gear_advice is none and not page.mentions("teeth")
    return
  }

  expect page.gear_advice == match smallest_gear_that_helps(head, job) {
    some(gear) => "Gear worth getting: {gear} teeth. It would be exact."
    none => "No new gear of 20 to 127 teeth would be exact."
  }
}

// Whoever repeats the counts has to do just what the full page says. If that works, and there are
// more than four cuts, the page has to be short.
pub fn check_short_page(short: [Text], full: [Text]) {
  var cuts = List<Int>()
  for at, line in full {
    if line.starts_with("[ ] Cut ") { cuts.push(at) }
  }

  counts = List.filled_by(cuts.size - 1, at => {
    full[cuts[at] + 1..cuts[at + 1]].map(line => without_landing(line))
  })

  if cuts.size <= 4 or counts[..counts.size - 1].any(each => each != counts[0]) {
    expect short == full
    return
  }

  at = cuts[1] + 1
  expect short[..at] == full[..at]
  expect short[at]
    == "[ ] Cuts 3 to {cuts.size - 1}: before each one, repeat the counts that led to cut 2"
  expect short[at + 1..] == full[cuts[cuts.size - 2] + 1..]
}
