// The checklist as numbers. checklist.stet puts each step into words.
import ./head { Ring, Slack }
import ./motion { Motion, motions }
import ./plan { Plan }
import ./setup { Setup }

pub type Step =
  | count(Count)
  | stay             // The next cut falls on the one before.
  | cut(index: Int)  // Cuts are counted from 0.
  | check            // The work is back at the first cut.

// A motion as it's counted off on its ring, and the hole that the pin ends in.
pub data Count { motion: Motion, turns: Int, holes: Int, to_hole: Int }

pub fn steps(plan: Plan, slack: Slack) -> List<Step> {
  var steps: List<Step> = [:cut(0)], pins = Pins {}
  for at, move in plan.moves() {
    needed = motions(move, plan.setup, slack)
    if needed.is_empty() { steps.push(:stay) }
    for motion in needed { steps.push(:count(pins.follow(motion, plan.setup))) }
    steps.push(if at + 1 == plan.job.cuts { :check } else { :cut(at + 1) })
  }

  steps
}

// The hole that each pin is in. Holes are numbered as the pin meets them on a forward motion.
type Pins { crank_hole: Int = 0, plate_hole: Int = 0 }

// Makes the motion, and returns how to count it.
fn Pins.follow(edit self, motion: Motion, setup: Setup) -> Count {
  match motion {
    :crank_forward(holes) => advance(edit @crank_hole, motion, holes, setup.crank_ring)
    :plate_forward(holes) | :plate_take_up(holes) =>
      advance(edit @plate_hole, motion, holes, setup.plate_stops())
    :plate_back(holes) => advance(edit @plate_hole, motion, -holes, setup.plate_stops())
  }
}

fn advance(edit hole: Int, motion: Motion, forward: Int, ring: Ring) -> Count {
  hole = (hole + forward).floor_mod(ring)
  Count { motion, turns: forward.abs() / ring, holes: forward.abs() % ring, to_hole: hole }
}
