// The words for the steps that the machinist ticks off.
import ./angle { Angle }
import ./head { Head }
import ./plan { Plan }
import ./steps { Count, Step, short_steps, steps }

pub fn lines(plan: Plan, head: Head) -> List<Text> {
  // After the preparation, there's a line for each step, in order.
  claim result.starts_with(preparation(plan, head).map(action => indented(action)))
  claim result.ends_with(steps(plan, head.slack).map(step => describe_step(step, plan)))
  claim result.size == preparation(plan, head).size + steps(plan, head.slack).size

  preparation_lines(plan, head) + step_lines(steps(plan, head.slack), plan)
}

// The same, with one line in place of the cuts in the middle, if they can be left out.
pub fn short_lines(plan: Plan, head: Head) -> List<Text> {
  // After the preparation, there's a line for each step that's kept, and one between the two ends.
  claim if short_steps(plan, head.slack) is some(kept) {
    result.starts_with(
      preparation(plan, head).map(action => indented(action))
        + kept.start.map(step => describe_step(step, plan))
    )
      and result.ends_with(kept.end.map(step => describe_step(step, plan)))
      and result.size == preparation(plan, head).size + kept.start.size + 1 + kept.end.size
  } else {
    result == lines(plan, head)
  }

  short = short_steps(plan, head.slack) else return lines(plan, head)
  preparation_lines(plan, head)
    + step_lines(short.start, plan)
    + [describe_repeats(plan)]
    + step_lines(short.end, plan)
}

fn preparation_lines(plan: Plan, head: Head) -> List<Text> {
  preparation(plan, head).map(action => indented(action))
}

fn step_lines(listed: [Step], plan: Plan) -> List<Text> {
  listed.map(step => describe_step(step, plan))
}

fn preparation(plan: Plan, head: Head) -> List<Text> {
  // An earlier job may have left gears on, and they'd jam a plate that's held still.
  var actions = List<Text>()
  if plan.train is none and not head.gears.is_empty() { actions.push("Take off any change gears.") }

  moving = if plan.train is none { "the work turns" } else { "the work and the plate both turn" }
  ring = plan.setup.crank_ring
  actions + [
    prepare_plate(plan),
    "Crank forward until {moving}, to take up the slack.",
    "Go on to a hole of the {ring}-hole ring, and seat the crank pin. Mark that hole 0.",
  ]
}

fn prepare_plate(plan: Plan) -> Text {
  if plan.train is some(train) {
    way = match train.direction {
      :with_crank => "with"
      :against_crank => "against"
    }

    return "Unlock the plate. Fit the gears, with idlers so that the plate turns {way} the crank."
  }

  ring = plan.setup.plate_ring else return "Lock the plate."
  "Unlock the plate, and seat the back pin in the {ring}-hole ring. Mark that hole 0."
}

fn describe_step(step: Step, plan: Plan) -> Text {
  match step {
    :count(count) => indented(describe_count(count))
    :stay => indented("Don't move. No other hole is nearer.")
    :cut(index) => describe_cut(index, plan)
    :check => "[ ] Check: the work has made exactly one turn, so cut 1 should line up again"
  }
}

fn describe_repeats(plan: Plan) -> Text {
  "[ ] Cuts 3 to {plan.job.cuts - 1}: before each one, repeat the counts that led to cut 2"
}

fn indented(action: Str) -> Text { "    [ ] {action}" }

fn describe_count(count: Count) -> Text {
  how_far = "{distance(count.turns, count.holes)}, to hole {count.to_hole}"
  match count.motion {
    :crank_forward(_) => "Crank forward {how_far}"
    :plate_forward(_) => "Plate forward {how_far}"
    :plate_back(_) => "Plate back {how_far}"
    :plate_take_up(_) => "Plate forward {how_far}, to take up the slack"
  }
}

fn describe_cut(index: Int, plan: Plan) -> Text {
  wanted = Angle { part: i128(index) * plan.job.part, whole: plan.job.whole }
  "[ ] Cut {index + 1} at {wanted.position_text()}{describe_error(plan.error(index))}"
}

fn describe_error(error: Angle) -> Text {
  if error.part == 0 { return "" }
  side = if error.part > 0 { "past" } else { "short" }
  " ({error.size_text()} {side})"
}

fn distance(turns: Int, holes: Int) -> Text {
  if turns == 0 { return holes.with_noun("hole") }
  if holes == 0 { return turns.with_noun("turn") }
  "{turns.with_noun("turn")} + {holes.with_noun("hole")}"
}

expect distance(0, 1) == "1 hole"
expect distance(1, 0) == "1 turn"
expect distance(6, 10) == "6 turns + 10 holes"
