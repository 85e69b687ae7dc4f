// The steps of a short page, where one line stands for the cuts in the middle.
part of steps

// A job with fewer cuts prints in full.
const fewest_cuts_to_shorten = 5

pub data ShortSteps {
  start: List<Step>,  // As far as the second cut. These are the counts to repeat.
  end: List<Step>,    // From the move to the last cut.
}

// Returns none if the job has to be printed in full.
pub fn short_steps(plan: Plan, slack: Slack) -> ShortSteps? {
  spec job = plan.job
  spec setup = plan.setup

  // A job is only printed in full if it has few cuts, or a move that would be left out differs.
  claim (result is none)
    == (job.cuts <= 4 or any at in 0..job.cuts - 2 { plan.moves()[at] != plan.moves()[0] })
  claim if plan.is_exact() and job.cuts > 4 { result is not none }

  claim if result is some(short) { short.are_ends_of(steps(plan, slack), job.cuts) }

  // Repeating the counts leads to the nearest holes for each cut that's left out.
  claim if result is some(short) {
    every cut in 1..job.cuts - 1 {
      are_holes_in_place(
        plan,
        cut,
        plan.error(cut),
        cut * crank_counted(short.start, setup),
        cut * plate_counted(short.start, setup),
      )
    }
  }

  // The counts that are repeated take up their own slack.
  claim if result is some(short) { takes_up_slack(short.start, setup, slack) }

  // The repeats go just as far as the steps that they stand for, so the rest of the page is true.
  claim if result is some(short) { short.catch_up_with(steps(plan, slack), job.cuts - 2, setup) }

  if plan.job.cuts < fewest_cuts_to_shorten { return none }

  // Repeating the first move in place of a different one would let the errors build up.
  last_but_one = plan.job.cuts - 2
  moves = plan.moves()
  if moves[..last_but_one].any(move => move != moves[0]) { return none }

  full = steps(plan, slack)
  from = after_cut(full, 1)
  to = after_cut(full, last_but_one)

  // The counts to repeat make the first move, and each cut that's left out is so many of those.
  prove have_made(full[..from], moves[..1], setup)
  prove have_made(full[..to], moves[..last_but_one], setup)
  prove crank_counted(full[..from], setup) == moves[0].crank
  prove plate_counted(full[..from], setup) == moves[0].plate
  prove every cut in 1..job.cuts - 1 {
    are_holes_in_place(plan, cut, plan.error(cut), cut * moves[0].crank, cut * moves[0].plate)
  } by {
    same_moves_multiply(moves[..cut], moves[0])
  }

  proof same_moves_multiply(moves[..last_but_one], moves[0])
  ShortSteps { start: full[..from], end: full[to..] }
}

// Returns the position just after a cut.
fn after_cut(steps: [Step], index: Int) -> Int {
  claim 0 < result <= steps.size and steps[result - 1] == :cut(index)

  at = steps.find(:cut(index)) else panic("every cut has a step")
  at + 1
}

// Whether these are the full steps as far as the second cut, and all after the last cut but one.
spec fn ShortSteps.are_ends_of(self, full: [Step], cuts: Int) -> Bool {
  @start.is_prefix_of(full)
    and @start.last() is some(:cut(1))
    and full.ends_with(@end)
    and full.get(full.size - @end.size - 1) is some(:cut(index))
    and index == cuts - 2
}

// Whether counting off the start so many times comes to all the full steps before the end.
spec fn ShortSteps.catch_up_with(self, full: [Step], times: Int, setup: Setup) -> Bool {
  @end.size <= full.size
    and times * crank_counted(@start, setup) == crank_counted(full[..full.size - @end.size], setup)
    and times * plate_counted(@start, setup) == plate_counted(full[..full.size - @end.size], setup)
}
