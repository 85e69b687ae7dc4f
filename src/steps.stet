// The checklist as numbers. checklist.stet puts each step into words.
import ./angle { Angle }
import ./head { Ring, Slack }
import ./motion { Motion, motions }
import ./plan { Plan, crank_total, plate_total }
import ./setup { Move, Setup }
import ./train { Train }

part short_steps, steps_lemmas

pub type Step =
  | count(Count)
  | stay             // The pins are already in the nearest holes.
  | cut(index: Int)  // Cuts are counted from 0.
  | check            // The work is back at the first cut.

// A motion as it's counted off on its ring, and the hole that the pin ends in.
pub data Count { motion: Motion, turns: Int, holes: Int, to_hole: Int }

pub fn steps(plan: Plan, slack: Slack) -> List<Step> {
  spec setup = plan.setup

  // Every motion of every move is counted, in order, and nothing else is.
  claim motions_in(result) == plan.moves().flat_map(move => motions(move, setup, slack))

  // Each count's turns and holes come to its motion, and end in the hole that it names.
  claim counts_are_right(result, setup)

  // Whatever goes backward, the very next step goes forward by at least the slack.
  claim takes_up_slack(result, setup, slack)

  // On one ring, the hands only move the crank.
  claim if setup.plate_ring is none { only_cranks(result) }

  // Every cut is made once, in order.
  claim cuts_in(result) == range_list(0, plan.job.cuts)

  // At each cut, the counts have led to the nearest holes, and the cut's error is the real one.
  claim every at, step in result {
    if step is :cut(index) {
      0 <= index < plan.job.cuts and is_in_place(plan, index, plan.error(index), result[..at])
    }
  }

  // The counts before each cut come to the moves before it.
  claim every at, step in result {
    if step is :cut(index) {
      0 <= index < plan.job.cuts and have_made(result[..at], plan.moves()[..index], setup)
    }
  }

  // Cuts that come to one turn end with the check, after exactly one turn. No others have one.
  claim every at, step in result {
    (step is :check) == (at == result.size - 1 and plan.job.cuts * plan.job.part == plan.job.whole)
  }

  claim if plan.job.cuts * plan.job.part == plan.job.whole {
    setup.adds_up(
      crank_counted(result, setup),
      plate_counted(result, setup),
      plan.turns().part,
      plan.turns().whole,
    )
  }

  moves = plan.moves()
  var steps: List<Step> = [:cut(0)], pins = Pins {}
  for at, move in moves {
    invariant motions_in(steps) == moves[..at].flat_map(each => motions(each, setup, slack))
    invariant pins.are_after(steps, setup) and counts_are_right(steps, setup)
    invariant takes_up_slack(steps, setup, slack)
    invariant if setup.plate_ring is none { only_cranks(steps) }
    invariant cuts_in(steps) == range_list(0, min(at + 1, plan.job.cuts))
    invariant have_made(steps, moves[..at], setup)
    invariant every i, step in steps {
      if step is :cut(index) {
        0 <= index <= at and index < plan.job.cuts and have_made(steps[..i], moves[..index], setup)
      }
    }

    invariant every i, step in steps {
      (step is :check) == (i == steps.size - 1 and at == plan.job.cuts)
    }

    pins.add_counts(edit steps, move, plan.setup, slack)
    steps.push(if at + 1 == plan.job.cuts { :check } else { :cut(at + 1) })
  }

  steps
}

// With gears, only the crank moves, and only forward. By the gears' teeth and the way that they
// turn the plate, every cut is then in its true place, and a full set turns the work exactly once.
pub proof fn geared_cuts_are_true(plan: Plan, train: Train, slack: Slack) {
  require plan.train == train

  spec job = plan.job
  spec setup = plan.setup
  claim if steps(plan, slack) returns page {
    only_cranks(page)
      and (every step in page {
        if step is :count(count) { count.crank_holes(setup) > 0 }
      })
      and (every at, step in page {
        if step is :cut(index) {
          has_turned(plan, train, page[..at], index * job.part, job.whole)
        }
      })
      and if job.cuts * job.part == job.whole { has_turned(plan, train, page, 1, 1) }
  }

  prove plan.has_whole_ticks()
  if steps(plan, slack) returns page {
    prove plate_counted(page, setup) == 0
    prove every at, step in page {
      if step is :cut(index) {
        has_turned(plan, train, page[..at], index * job.part, job.whole)
      }
    } by {
      prove plate_counted(page[..at], setup) == 0
      if step is :cut(index) {
        counted_turns_agree(plan, train, index, crank_counted(page[..at], setup))
      }
    }
  }
}

// The hole that each pin is in. Holes are numbered as the pin meets them on a forward motion.
type Pins { crank_hole: Int = 0, plate_hole: Int = 0 }

// Adds the steps that make one move.
fn Pins.add_counts(edit self, edit steps: List<Step>, move: Move, setup: Setup, slack: Slack) {
  proved require @are_after(steps, setup) and counts_are_right(steps, setup)
  proved require takes_up_slack(steps, setup, slack)
  claim @are_after(steps, setup) and counts_are_right(steps, setup)
  claim takes_up_slack(steps, setup, slack)
  claim only_adds_counts(old steps, steps, motions(move, setup, slack), setup)
  claim if move.plate == 0 and only_cranks(old steps) { only_cranks(steps) }

  // It says to stay just when there's nothing to count, and then it says nothing else.
  claim if move.crank == 0 and move.plate == 0 {
    steps == old steps + [:stay]
  } else {
    every at in (old steps).size..steps.size { steps[at] is :count(_) }
  }

  needed = motions(move, setup, slack)
  if needed.is_empty() {
    steps.push(:stay)
    return
  }

  for at, motion in needed {
    invariant @are_after(steps, setup) and counts_are_right(steps, setup)
    invariant only_adds_counts(old steps, steps, needed[..at], setup)
    invariant steps.size == (old steps).size + at
    invariant every i in 0..at {
      steps[(old steps).size + i] is :count(count) and count.motion == needed[i]
    }

    steps.push(:count(@follow(motion, setup)))
  }
}

// Makes the motion, and returns how to count it.
fn Pins.follow(edit self, motion: Motion, setup: Setup) -> Count {
  proved require motion.holes() > 0
  claim result.motion == motion and result.comes_to_its_motion(setup)
  claim result.crank_holes(setup) == motion.crank_holes()
  claim result.plate_holes(setup) == motion.plate_holes()
  claim result.to_hole == if motion is :crank_forward(_) { @crank_hole } else { @plate_hole }
  claim every crank: Total, plate: Total {
    if (old self).are_at(crank.holes, plate.holes, setup) {
      @are_at(crank.holes + motion.crank_holes(), plate.holes + motion.plate_holes(), setup)
    }
  }

  match motion {
    :crank_forward(holes) => advance(edit @crank_hole, motion, holes, setup.crank_ring)
    :plate_forward(holes) | :plate_take_up(holes) =>
      advance(edit @plate_hole, motion, holes, setup.plate_stops())
    :plate_back(holes) => advance(edit @plate_hole, motion, -holes, setup.plate_stops())
  }
}

fn advance(edit hole: Int, motion: Motion, forward: Int, ring: Ring) -> Count {
  claim every total: Total {
    if old hole == total.holes.floor_mod(ring) { hole == (total.holes + forward).floor_mod(ring) }
  }

  hole = (hole + forward).floor_mod(ring)
  Count { motion, turns: forward.abs() / ring, holes: forward.abs() % ring, to_hole: hole }
}

// The rest is how a machinist reads the steps: by their turns and holes, from the first step on.

spec fn Count.crank_holes(self, setup: Setup) -> Int {
  if @motion is :crank_forward(_) { @turns * setup.crank_ring + @holes } else { 0 }
}

spec fn Count.plate_holes(self, setup: Setup) -> Int {
  match @motion {
    :crank_forward(_) => 0
    :plate_forward(_) | :plate_take_up(_) => @turns * setup.plate_stops() + @holes
    :plate_back(_) => -(@turns * setup.plate_stops() + @holes)
  }
}

spec fn crank_counted(steps: [Step], setup: Setup) -> Int {
  steps.sum(step => if step is :count(count) { count.crank_holes(setup) } else { 0 })
}

spec fn plate_counted(steps: [Step], setup: Setup) -> Int {
  steps.sum(step => if step is :count(count) { count.plate_holes(setup) } else { 0 })
}

// Whether these steps turn the work `part / whole` of a turn, with the gears fitted.
spec fn has_turned(plan: Plan, train: Train, steps: [Step], part: Int, whole: Int) -> Bool {
  train.turns_work(plan.ratio, crank_counted(steps, plan.setup), plan.setup.crank_ring, part, whole)
}

spec fn motions_in(steps: [Step]) -> [Motion] {
  steps.flat_map(step => if step is :count(count) { [count.motion] } else { [] })
}

pub spec fn only_cranks(steps: [Step]) -> Bool {
  every step in steps {
    if step is :count(count) { count.motion is :crank_forward(_) }
  }
}

spec fn cuts_in(steps: [Step]) -> [Int] {
  steps.flat_map(step => if step is :cut(index) { [index] } else { [] })
}

spec fn Count.comes_to_its_motion(self, setup: Setup) -> Bool {
  ring = if @motion is :crank_forward(_) { setup.crank_ring } else { setup.plate_stops() }
  @turns >= 0 and 0 <= @holes < ring and @turns * ring + @holes == @motion.holes() > 0
}

spec fn Count.ends_where_it_says(self, before: [Step], setup: Setup) -> Bool {
  @to_hole
    == if @motion is :crank_forward(_) {
      (crank_counted(before, setup) + @crank_holes(setup)).floor_mod(setup.crank_ring)
    } else {
      (plate_counted(before, setup) + @plate_holes(setup)).floor_mod(setup.plate_stops())
    }
}

spec fn counts_are_right(steps: [Step], setup: Setup) -> Bool {
  every at, step in steps {
    if step is :count(count) {
      count.comes_to_its_motion(setup) and count.ends_where_it_says(steps[..at], setup)
    }
  }
}

spec fn takes_up_slack(steps: [Step], setup: Setup, slack: Slack) -> Bool {
  every at, step in steps {
    if step is :count(count) and (count.crank_holes(setup) < 0 or count.plate_holes(setup) < 0) {
      at + 1 < steps.size
        and steps[at + 1] is :count(next)
        and next.plate_holes(setup) * 360 >= slack * setup.plate_stops()
    }
  }
}

// Whether the steps lead to the holes nearest a cut, and miss it by `error`, or not at all if the
// plan is called exact.
spec fn is_in_place(plan: Plan, cut: Int, error: Angle, steps: [Step]) -> Bool {
  crank = crank_counted(steps, plan.setup)
  plate = plate_counted(steps, plan.setup)
  are_holes_in_place(plan, cut, error, crank, plate)
}

spec fn are_holes_in_place(plan: Plan, cut: Int, error: Angle, crank: Int, plate: Int) -> Bool {
  plan.is_nearest(cut, crank, plate)
    and plan.is_off_by(error, cut, crank, plate)
    and if plan.has_whole_ticks() { plan.gap(cut, crank, plate) == 0 }
}
