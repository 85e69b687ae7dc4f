// The steps that the machinist ticks off, in order.
import ./angle { Angle }
import ./head { Ring }
import ./plan { Plan }

pub fn lines(plan: Plan) -> List<Text> {
  var steps: List<Text> = [
    step("Crank forward until the work turns, and seat the pin. Mark that hole 0."),
    arrival(plan, 0),
  ]

  var hole = 0
  for at, holes in plan.moves() {
    hole = (hole + holes) % plan.ring
    steps.push(step("Crank forward {distance(holes, plan.ring)}, to hole {hole}"))
    steps.push(arrival(plan, at + 1))
  }

  steps
}

fn step(action: Str) -> Text { "    [ ] {action}" }

// What to do after that many moves.
fn arrival(plan: Plan, moves: Int) -> Text {
  if moves == plan.job.cuts {
    return "[ ] Check: the work has made exactly one turn, so cut 1 should line up again"
  }

  wanted = Angle { part: i128(moves) * plan.job.part, whole: plan.job.whole }
  "[ ] Cut {moves + 1} at {wanted.position_text()}"
}

fn distance(holes: Int, ring: Ring) -> Text {
  turns = (holes / ring).with_noun("turn")
  rest = (holes % ring).with_noun("hole")
  if holes < ring { rest } else if holes % ring == 0 { turns } else { "{turns} + {rest}" }
}

expect distance(1, 15) == "1 hole"
expect distance(15, 15) == "1 turn"
expect distance(100, 15) == "6 turns + 10 holes"
