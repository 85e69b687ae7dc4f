// All that's printed for one job: the method, and then the checklist.
import ./angle { Angle }
import ./checklist
import ./head { Head }
import ./job { Job }
import ./plan { Plan }
import ./setup { Move, Setup }
import ./solver

pub fn lines(head: Head, job: Job) -> List<Text> {
  plan = solver.solve(head, job)
  var summary: List<Text> = ["{describe_job(job)} on a {head.ratio}:1 head"]
  if plan.is_exact() {
    summary.push("Exact, with {describe_setup(plan.setup)}.")
  } else {
    summary += describe_approximation(plan)
  }

  summary.push("")
  summary + checklist.lines(plan, head.slack)
}

fn describe_approximation(plan: Plan) -> List<Text> {
  var summary: List<Text> = [
    "Approximate, with {describe_setup(plan.setup)}.",
    "The worst cut is {plan.worst_error().size_text()} from its true place.",
  ]

  moves = plan.moves()
  if moves.any(move => move != moves[0]) {
    summary.push("The moves differ, so that errors don't build up. Read each one.")
  }

  if moves.has(Move { crank: 0, plate: 0 }) {
    summary.push("Warning: these rings are so coarse that some cuts fall in the same place.")
  }

  summary
}

fn describe_job(job: Job) -> Text {
  if job.is_full_circle() { return "{job.cuts} divisions" }

  spacing = Angle { part: job.part, whole: job.whole }
  "{job.cuts} cuts {spacing.position_text()} apart"
}

fn describe_setup(setup: Setup) -> Text {
  crank = "the crank pin in the {setup.crank_ring}-hole ring"
  ring = setup.plate_ring else return crank
  "{crank} and the back pin in the {ring}-hole ring"
}
