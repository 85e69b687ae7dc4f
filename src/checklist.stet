// The steps that the machinist ticks off, in order.
import ./angle { Angle }
import ./head { Ring, Slack }
import ./motion { Motion, motions }
import ./plan { Plan }
import ./setup { Setup }

pub fn lines(plan: Plan, slack: Slack) -> List<Text> {
  var steps = preparation(plan.setup).map(action => step(action)), pins = Pins { setup: plan.setup }
  steps.push(arrival(plan, 0))
  for at, move in plan.moves() {
    needed = motions(move, plan.setup, slack)
    if needed.is_empty() {
      steps.push(step("Don't move. The next cut falls on the one before."))
    }

    for motion in needed { steps.push(step(pins.follow(motion))) }
    steps.push(arrival(plan, at + 1))
  }

  steps
}

fn preparation(setup: Setup) -> List<Text> {
  [
    match setup.plate_ring {
      none => "Lock the plate."
      some(ring) =>
        "Unlock the plate, and seat the back pin in the {ring}-hole ring. Mark that hole 0."
    },
    "Crank forward until the work turns, to take up the slack.",
    "Go on to a hole of the {setup.crank_ring}-hole ring, and seat the crank pin. Mark that hole 0.",
  ]
}

// The hole that each pin is in. Holes are numbered as the pin meets them on a forward motion.
type Pins { setup: Setup, crank_hole: Int = 0, plate_hole: Int = 0 }

// Makes the motion, and returns the instruction for it.
fn Pins.follow(edit self, motion: Motion) -> Text {
  match motion {
    :crank_forward(holes) => "Crank {advance(edit @crank_hole, holes, @setup.crank_ring)}"
    :plate_forward(holes) => @move_plate(holes)
    :plate_back(holes) => @move_plate(-holes)
    :plate_take_up(holes) => "{@move_plate(holes)}, to take up the slack"
  }
}

fn Pins.move_plate(edit self, holes: Int) -> Text {
  "Plate {advance(edit @plate_hole, holes, @setup.plate_stops())}"
}

fn advance(edit hole: Int, holes: Int, ring: Ring) -> Text {
  hole = (hole + holes).floor_mod(ring)
  direction = if holes < 0 { "back" } else { "forward" }
  "{direction} {distance(holes.abs(), ring)}, to hole {hole}"
}

fn step(action: Str) -> Text { "    [ ] {action}" }

// What to do after that many moves.
fn arrival(plan: Plan, moves: Int) -> Text {
  if moves == plan.job.cuts {
    return "[ ] Check: the work has made exactly one turn, so cut 1 should line up again"
  }

  wanted = Angle { part: i128(moves) * plan.job.part, whole: plan.job.whole }
  "[ ] Cut {moves + 1} at {wanted.position_text()}{describe_error(plan.error(moves))}"
}

fn describe_error(error: Angle) -> Text {
  if error.part == 0 { return "" }
  side = if error.part > 0 { "past" } else { "short" }
  " ({error.size_text()} {side})"
}

fn distance(holes: Int, ring: Ring) -> Text {
  turns = (holes / ring).with_noun("turn")
  rest = (holes % ring).with_noun("hole")
  if holes < ring { rest } else if holes % ring == 0 { turns } else { "{turns} + {rest}" }
}

expect distance(1, 15) == "1 hole"
expect distance(15, 15) == "1 turn"
expect distance(100, 15) == "6 turns + 10 holes"
