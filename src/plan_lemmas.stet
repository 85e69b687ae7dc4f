// The steps of the proofs in plan.stet. They carry facts about ticks over to facts about holes.
part of plan

spec fn Plan.ticks_after(self, moves: [Move]) -> Int {
  @setup.ticks_in(crank_total(moves), plate_total(moves))
}

spec fn Plan.nearest_tick(self, cut: Int) -> Int {
  (2 * @job.part * @turns().part * @setup.ticks_per_turn * cut + @tick_parts())
    / (2 * @tick_parts())
}

// The same as `offset` and `gap`, but in parts of a tick.
spec fn Plan.tick_offset(self, cut: Int, tick: Int) -> Int {
  tick * @tick_parts() - @job.part * @turns().part * @setup.ticks_per_turn * cut
}

spec fn Plan.tick_gap(self, cut: Int, tick: Int) -> Int {
  max(@tick_offset(cut, tick), -@tick_offset(cut, tick))
}

proof fn offsets_agree(plan: Plan, cut: Int, crank: Int, plate: Int) {
  claim plan.offset(cut, crank, plate)
    == plan.tick_offset(cut, plan.setup.ticks_in(crank, plate)) * plan.setup.tick_size()
}

proof fn gaps_agree(plan: Plan, cut: Int, crank: Int, plate: Int) {
  claim plan.gap(cut, crank, plate)
    == plan.tick_gap(cut, plan.setup.ticks_in(crank, plate)) * plan.setup.tick_size()

  offsets_agree(plan, cut, crank, plate)
}

proof fn errors_agree(plan: Plan, error: Angle, cut: Int, crank: Int, plate: Int) {
  require error.part == plan.tick_offset(cut, plan.setup.ticks_in(crank, plate))
  require error.whole == plan.job.whole * plan.turns().part * plan.setup.ticks_per_turn
  claim plan.is_off_by(error, cut, crank, plate)

  offsets_agree(plan, cut, crank, plate)
}

proof fn no_tick_is_nearer(plan: Plan, cut: Int, tick: Int) {
  require cut >= 0
  claim plan.tick_gap(cut, plan.nearest_tick(cut)) <= plan.tick_gap(cut, tick)
}

proof fn nearest_tick_is_nearest(plan: Plan, cut: Int, crank: Int, plate: Int) {
  require cut >= 0, plan.setup.ticks_in(crank, plate) == plan.nearest_tick(cut)
  claim plan.is_nearest(cut, crank, plate)
  claim if plan.has_whole_ticks() { plan.gap(cut, crank, plate) == 0 }

  no_tick_is_nearer(
    plan,
    cut,
    plan.job.part * plan.turns().part * plan.setup.ticks_per_turn / plan.tick_parts() * cut,
  )
  gaps_agree(plan, cut, crank, plate)
  prove every other_crank: Int, other_plate: Int {
    plan.gap(cut, crank, plate) <= plan.gap(cut, other_crank, other_plate)
  } by {
    // The other holes land on some tick too, and no tick is nearer.
    gaps_agree(plan, cut, other_crank, other_plate)
    no_tick_is_nearer(plan, cut, plan.setup.ticks_in(other_crank, other_plate))
  }
}

proof fn circle_closes(plan: Plan, crank: Int, plate: Int) {
  claim if plan.job.is_full_circle()
      and plan.setup.ticks_in(crank, plate) == plan.nearest_tick(plan.job.cuts) {
    plan.setup.adds_up(crank, plate, plan.turns().part, plan.turns().whole)
  }

  prove if plan.job.is_full_circle() {
    plan.nearest_tick(plan.job.cuts) * plan.turns().whole
      == plan.turns().part * plan.setup.ticks_per_turn
  }
}
