// The steps of a short page, where one line stands for the cuts in the middle.
part of steps

// A job with fewer cuts prints in full.
const fewest_cuts_to_shorten = 5

pub data ShortSteps {
  start: List<Step>,  // As far as the second cut. These are the counts to repeat.
  end: List<Step>,    // From the move to the last cut.
}

// Returns none if the job has to be printed in full.
pub fn short_steps(plan: Plan, slack: Slack) -> ShortSteps? {
  if plan.job.cuts < fewest_cuts_to_shorten { return none }

  // Repeating the first move in place of a different one would let the errors build up.
  last_but_one = plan.job.cuts - 2
  moves = plan.moves()
  if moves[..last_but_one].any(move => move != moves[0]) { return none }

  full = steps(plan, slack)
  ShortSteps { start: full[..after_cut(full, 1)], end: full[after_cut(full, last_but_one)..] }
}

// Returns the position just after a cut.
fn after_cut(steps: [Step], index: Int) -> Int {
  at = steps.find(:cut(index)) else panic("every cut has a step")
  at + 1
}
