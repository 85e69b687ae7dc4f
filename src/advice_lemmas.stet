// The lemmas about the ring worth making.
part of advice

// Once the ring is made, on any plate that has its partner, the job comes out as well as promised.
pub proof fn promise_is_kept(better: Plan, later: Head) {
  require later.ratio == better.ratio and is_owned(better.setup, later)
  require if better.train is some(train) { train.is_owned(later.gears) }
  claim if solver.solve(later, better.job) returns plan {
    plan.is_as_close_as(better) and if better.has_whole_ticks() { plan.has_whole_ticks() }
  }

  exact_has_no_error(better)
  if solver.solve(later, better.job) returns plan { exact_has_no_error(plan) }
}

// No ring is closer than the smallest that's exact with no partner, and no exact one is easier.
proof fn exact_single_ring_is_best(exact: Plan, current: Plan) {
  require exact.has_whole_ticks() and exact.setup.plate_ring is none
  require every holes in 1..exact.setup.crank_ring { not is_exact_alone(current, holes) }
  claim current.is_as_close_as(exact) == current.has_whole_ticks()
  claim every setup: Setup {
    exact.is_as_close_as(on_rings(current, setup))
      and if on_rings(current, setup).has_whole_ticks() { is_no_harder_to_make(exact.setup, setup) }
  } by {
    exact_is_closest(exact, on_rings(current, setup))
    one_ring_has_its_own_ticks(current, setup)
  }
}

proof fn one_ring_has_its_own_ticks(plan: Plan, setup: Setup) {
  claim if setup.plate_ring is none {
    on_rings(plan, setup).has_whole_ticks() == is_exact_alone(plan, setup.crank_ring)
  }
}

spec fn has_plan_on(plans: [Plan], crank_ring: Ring, plate_ring: Ring?) -> Bool {
  any plan in plans { plan.setup.has_rings(crank_ring, plate_ring) }
}
