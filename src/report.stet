// All that's printed for one job: the method, and then the checklist.
import ./angle { Angle }
import ./checklist
import ./head { Head }
import ./job { Job }
import ./solver

pub fn lines(head: Head, job: Job) -> List<Text> {
  title = "{describe_job(job)} on a {head.ratio}:1 head"
  plan = solver.solve(head, job) else return [title, "No single ring is exact."]
  summary: List<Text> = [title, "Exact, with the crank pin in the {plan.ring}-hole ring.", ""]
  summary + checklist.lines(plan)
}

fn describe_job(job: Job) -> Text {
  if job.is_full_circle() { return "{job.cuts} divisions" }

  spacing = Angle { part: job.part, whole: job.whole }
  "{job.cuts} cuts {spacing.position_text()} apart"
}
