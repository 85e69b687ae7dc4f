// The steps of the proofs in plan.stet. They carry facts about ticks over to facts about holes.
part of plan

spec fn Plan.ticks_after(self, moves: [Move]) -> Int {
  @setup.ticks_in(crank_total(moves), plate_total(moves))
}

// The parts of a tick between two cuts.
spec fn Plan.parts_apart(self) -> Int { @job.part * @turns().part * @setup.ticks_per_turn }

// The whole number that's nearest to so many times `part / whole`.
spec fn rounded(part: Int, whole: Int, times: Int) -> Int {
  opaque

  require whole > 0

  (2 * part * times + whole) / (2 * whole)
}

spec fn Plan.nearest_tick(self, cut: Int) -> Int { rounded(@parts_apart(), @tick_parts(), cut) }

// The same as `offset` and `gap`, but in parts of a tick.
spec fn Plan.tick_offset(self, cut: Int, tick: Int) -> Int {
  tick * @tick_parts() - @parts_apart() * cut
}

spec fn Plan.tick_gap(self, cut: Int, tick: Int) -> Int {
  max(@tick_offset(cut, tick), -@tick_offset(cut, tick))
}

proof fn spacing_fits(plan: Plan) {
  claim 1 <= plan.tick_parts() <= max_whole
  claim 0 <= plan.parts_apart() <= max_whole * (max_ratio + 1) * max_holes
  claim plan.parts_apart() <= plan.tick_parts() * (max_ratio * max_holes * max_holes)

  prove plan.train is none or plan.setup.ticks_per_turn <= max_holes
}

proof fn offsets_agree(plan: Plan, cut: Int, crank: Int, plate: Int) {
  claim plan.offset(cut, crank, plate)
    == plan.tick_offset(cut, plan.setup.ticks_in(crank, plate)) * plan.setup.tick_size()
}

proof fn gaps_agree(plan: Plan, cut: Int, crank: Int, plate: Int) {
  claim plan.gap(cut, crank, plate)
    == plan.tick_gap(cut, plan.setup.ticks_in(crank, plate)) * plan.setup.tick_size()

  offsets_agree(plan, cut, crank, plate)
}

proof fn errors_agree(plan: Plan, error: Angle, cut: Int, crank: Int, plate: Int) {
  require error.part == plan.tick_offset(cut, plan.setup.ticks_in(crank, plate))
  require error.whole == plan.job.whole * plan.turns().part * plan.setup.ticks_per_turn
  claim plan.is_off_by(error, cut, crank, plate)

  offsets_agree(plan, cut, crank, plate)
}

proof fn no_tick_is_nearer(plan: Plan, cut: Int, tick: Int) {
  require cut >= 0
  claim plan.tick_gap(cut, plan.nearest_tick(cut)) <= plan.tick_gap(cut, tick)
}

proof fn whole_ticks_never_miss(plan: Plan, cut: Int) {
  require cut >= 0
  claim if plan.has_whole_ticks() { plan.tick_offset(cut, plan.nearest_tick(cut)) == 0 }

  no_tick_is_nearer(plan, cut, plan.parts_apart() / plan.tick_parts() * cut)
}

proof fn exact_stops_are_even(plan: Plan, cut: Int) {
  require cut >= 0
  claim if plan.has_whole_ticks() {
    plan.nearest_tick(cut + 1) - plan.nearest_tick(cut) == plan.nearest_tick(1)
  }

  whole_ticks_never_miss(plan, 1)
  whole_ticks_never_miss(plan, cut)
  whole_ticks_never_miss(plan, cut + 1)
}

proof fn nearest_tick_is_nearest(plan: Plan, cut: Int, crank: Int, plate: Int) {
  require cut >= 0, plan.setup.ticks_in(crank, plate) == plan.nearest_tick(cut)
  claim plan.is_nearest(cut, crank, plate)
  claim if plan.has_whole_ticks() { plan.gap(cut, crank, plate) == 0 }

  whole_ticks_never_miss(plan, cut)
  gaps_agree(plan, cut, crank, plate)
  prove every other_crank: Int, other_plate: Int {
    plan.gap(cut, crank, plate) <= plan.gap(cut, other_crank, other_plate)
  } by {
    // The other holes land on some tick too, and no tick is nearer.
    gaps_agree(plan, cut, other_crank, other_plate)
    no_tick_is_nearer(plan, cut, plan.setup.ticks_in(other_crank, other_plate))
  }
}

proof fn circle_closes(plan: Plan, crank: Int, plate: Int) {
  claim if plan.job.is_full_circle()
      and plan.setup.ticks_in(crank, plate) == plan.nearest_tick(plan.job.cuts) {
    plan.setup.adds_up(crank, plate, plan.turns().part, plan.turns().whole)
  }

  whole_ticks_never_miss(plan, plan.job.cuts)
  prove if plan.job.is_full_circle() {
    plan.tick_offset(plan.job.cuts, plan.nearest_tick(plan.job.cuts)) == 0
  } by {
    no_tick_is_nearer(plan, plan.job.cuts, plan.ratio * plan.setup.ticks_per_turn)
  }

  prove if plan.job.is_full_circle() {
    plan.nearest_tick(plan.job.cuts) * plan.turns().whole
      == plan.turns().part * plan.setup.ticks_per_turn
  }
}
