// All that's printed for one job: the method, and then the checklist.
import ./angle { Angle }
import ./checklist
import ./head { Head }
import ./job { Job }
import ./setup { Setup }
import ./solver

pub fn lines(head: Head, job: Job) -> List<Text> {
  title = "{describe_job(job)} on a {head.ratio}:1 head"
  plan = solver.solve(head, job) else return [title, "No rings are exact."]
  summary: List<Text> = [title, "Exact, with {describe_setup(plan.setup)}.", ""]
  summary + checklist.lines(plan, head.slack)
}

fn describe_job(job: Job) -> Text {
  if job.is_full_circle() { return "{job.cuts} divisions" }

  spacing = Angle { part: job.part, whole: job.whole }
  "{job.cuts} cuts {spacing.position_text()} apart"
}

fn describe_setup(setup: Setup) -> Text {
  crank = "the crank pin in the {setup.crank_ring}-hole ring"
  ring = setup.plate_ring else return crank
  "{crank} and the back pin in the {ring}-hole ring"
}
