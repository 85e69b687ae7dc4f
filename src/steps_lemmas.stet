// What the proofs in steps.stet keep track of as the steps are added.
part of steps

// Any number of holes, even one that's beyond an Int.
spec data Total { holes: Int }

spec fn Pins.are_at(self, crank: Int, plate: Int, setup: Setup) -> Bool {
  @crank_hole == crank.floor_mod(setup.crank_ring)
    and @plate_hole == plate.floor_mod(setup.plate_stops())
}

spec fn Pins.are_after(self, steps: [Step], setup: Setup) -> Bool {
  @are_at(crank_counted(steps, setup), plate_counted(steps, setup), setup)
}

spec fn have_made(steps: [Step], moves: [Move], setup: Setup) -> Bool {
  crank_counted(steps, setup) == crank_total(moves)
    and plate_counted(steps, setup) == plate_total(moves)
}

spec fn only_adds_counts(before: [Step], after: [Step], added: [Motion], setup: Setup) -> Bool {
  before.is_prefix_of(after)
    and (every at in before.size..after.size { after[at] is :count(_) | :stay })
    and motions_in(after) == motions_in(before) + added
    and cuts_in(after) == cuts_in(before)
    and crank_counted(after, setup)
      == crank_counted(before, setup) + added.sum(motion => motion.crank_holes())
    and plate_counted(after, setup)
      == plate_counted(before, setup) + added.sum(motion => motion.plate_holes())
}

proof fn counted_turns_agree(plan: Plan, train: Train, cut: Int, holes: Int) {
  require plan.train == train and plan.gap(cut, holes, 0) == 0
  claim train.turns_work(
    plan.ratio,
    holes,
    plan.setup.crank_ring,
    cut * plan.job.part,
    plan.job.whole,
  )

  turns = train.counted_turns(plan.ratio)
  prove plan.turns() == turns and plan.setup.plate_stops() == 1
  prove holes * plan.job.whole * turns.whole
    == cut * plan.job.part * turns.part * plan.setup.crank_ring
}

proof fn same_moves_multiply(moves: [Move], first: Move) {
  require every move in moves { move == first }
  claim crank_total(moves) == moves.size * first.crank
  claim plate_total(moves) == moves.size * first.plate

  if moves.size > 0 { same_moves_multiply(moves[..moves.size - 1], first) }
}
