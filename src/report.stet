// All that's printed for one job: a summary, a blank line and the checklist.
import ./advice
import ./angle { Angle }
import ./checklist
import ./gearing { gear_worth_getting, largest_new_gear, smallest_new_gear }
import ./head { Head, Ring }
import ./job { Job }
import ./plan { Plan }
import ./setup { Setup }
import ./solver
import ./train { Train }

pub fn lines(head: Head, job: Job, largest_ring: Ring) -> List<Text> {
  // The page ends with the whole checklist, for the rings that were chosen and this head.
  claim result
    == summary(head, solver.solve(head, job), largest_ring)
      + [""]
      + checklist.lines(solver.solve(head, job), head)

  plan = solver.solve(head, job)
  summary(head, plan, largest_ring) + [""] + checklist.lines(plan, head)
}

pub fn short_lines(head: Head, job: Job, largest_ring: Ring) -> List<Text> {
  // Only the checklist is shortened. All that's above it is as on the full page.
  claim result
    == summary(head, solver.solve(head, job), largest_ring)
      + [""]
      + checklist.short_lines(solver.solve(head, job), head)

  plan = solver.solve(head, job)
  summary(head, plan, largest_ring) + [""] + checklist.short_lines(plan, head)
}

fn summary(head: Head, plan: Plan, largest_ring: Ring) -> List<Text> {
  ["{describe_job(plan.job)} on a {head.ratio}:1 head"]
    + describe_method(plan)
    + describe_advice(head, plan, largest_ring)
    + two_ring_instructions(plan.setup)
}

fn describe_method(plan: Plan) -> List<Text> {
  if not plan.is_exact() { return describe_approximation(plan) }

  exact = "Exact, with {describe_setup(plan.setup)}"
  train = plan.train else return ["{exact}."]
  ["{exact} and change gears.", "Gears: {describe_train(train)}."]
}

fn describe_approximation(plan: Plan) -> List<Text> {
  var description: List<Text> = [
    "Approximate, with {describe_setup(plan.setup)}.",
    "The worst cut is {plan.worst_error().size_text()} from its true place.",
  ]

  moves = plan.moves()
  if moves.any(move => move != moves[0]) {
    description.push("The moves differ, so that errors don't build up. Read each one.")
  }

  if plan.merges_cuts() {
    description.push("Warning: these rings are so coarse that some cuts fall in the same place.")
  }

  description
}

fn describe_advice(head: Head, plan: Plan, largest_ring: Ring) -> List<Text> {
  if plan.is_exact() { return [] }

  ring_advice = describe_ring_advice(head, plan, largest_ring)
  if head.gears.is_empty() { return ring_advice }
  ring_advice + [describe_new_gear(head, plan.job)]
}

fn describe_ring_advice(head: Head, plan: Plan, largest_ring: Ring) -> List<Text> {
  caveat = if head.gears.is_empty() { "" } else { " without gears" }
  exact_ring = "An exact ring would need {ring_size(advice.holes_for_exact(plan))}{caveat}."
  no_ring = "No new ring of up to {ring_size(largest_ring)}"
  better = match advice.advise(head, plan, largest_ring) {
    :make(best) => best
    :barely_closer => return ["{no_ring} gets noticeably closer.", exact_ring]
    :no_closer => return ["{no_ring} gets closer.", exact_ring]
  }

  ring = "Ring worth making: {describe_new_ring(better)}."
  if better.is_exact() { return ["{ring} It would be exact."] }
  [ring, "It would bring the worst error down to {better.worst_error().size_text()}. {exact_ring}"]
}

fn describe_new_ring(better: Plan) -> Text {
  holes = ring_size(better.setup.crank_ring)
  if better.train is not none { return "{holes}, with your gears" }
  partner = better.setup.plate_ring else return holes
  "{holes}, on the same plate as your {partner}-hole ring, if you have a back pin"
}

fn describe_new_gear(head: Head, job: Job) -> Text {
  match gear_worth_getting(head, job) {
    some(gear) => "Gear worth getting: {gear} teeth. It would be exact."
    none => "No new gear of {smallest_new_gear} to {largest_new_gear} teeth would be exact."
  }
}

fn two_ring_instructions(setup: Setup) -> List<Text> {
  plate_ring = setup.plate_ring else return []
  [
    "To move the plate, pull the back pin and leave the crank pin seated.",
    "Number the {setup.crank_ring}-hole ring the way that the crank goes forward, "
      + "and the {plate_ring}-hole ring the opposite way.",
  ]
}

// This has no commas, since `-r` would read 1,009 as two rings.
fn ring_size(holes: Int) -> Text { holes.with_noun("hole").replace(",", "") }

fn describe_job(job: Job) -> Text {
  if job.is_full_circle() { return "{job.cuts} divisions" }

  spacing = Angle { part: job.part, whole: job.whole }
  "{job.cuts} cuts {spacing.spacing_text()} apart"
}

fn describe_setup(setup: Setup) -> Text {
  crank = "the crank pin in the {setup.crank_ring}-hole ring"
  ring = setup.plate_ring else return crank
  "{crank} and the back pin in the {ring}-hole ring"
}

fn describe_train(train: Train) -> Text {
  spindle = "{train.spindle} on the spindle"
  shaft = "{train.shaft} on the plate's shaft"
  stud = train.stud else return "{spindle} drives {shaft}"
  "{spindle} drives {stud.driven} on the stud, and {stud.driver} on the stud drives {shaft}"
}
