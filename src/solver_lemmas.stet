// The steps of the proofs in solver.stet.
part of solver

proof fn counts_as_exact(head: Head, plan: Plan) {
  require plan.ratio == head.ratio
  claim if can_be_exact(head, plan.job, plan.setup.crank_ring, plan.setup.plate_stops()) {
    plan.has_whole_ticks()
  }

  prove every a: Int, b: Int {
    if plan.setup.adds_up(a, b, plan.job.part * plan.ratio, plan.job.whole) {
      plan.has_whole_ticks()
    }
  } by {
    exact_holes_are_found(plan, a, b)
  }
}

// A plan that's as close as all that are listed is as close as any other on the same rings.
pub proof fn closest_of_listed(best: Plan, listed: [Plan], other: Plan) {
  require every plan in listed {
    plan.job == other.job
      and plan.ratio == other.ratio
      and plan.train == other.train
      and best.is_as_close_as(plan)
  }

  require any plan in listed {
    plan.setup.has_rings(other.setup.crank_ring, other.setup.plate_ring)
  }

  claim best.is_as_close_as(other)

  prove every plan in listed {
    if plan.setup.has_rings(other.setup.crank_ring, other.setup.plate_ring) {
      best.is_as_close_as(other)
    }
  } by {
    same_rings_same_error(plan, other)
  }
}

pub proof fn exact_is_closest(exact: Plan, other: Plan) {
  require exact.has_whole_ticks()
  claim exact.is_as_close_as(other) and other.is_as_close_as(exact) == other.has_whole_ticks()

  exact_has_no_error(exact)
  exact_has_no_error(other)
}

// If one listing of a head gets gears, any other gets the same.
proof fn same_choice_of_gears(head: Head, other: Head, job: Job, plan: Plan, again: Plan) {
  require head.ratio == other.ratio and is_permutation(head.gears, other.gears)
  require has_plates_of(head, other) and has_plates_of(other, head)
  require solve(head, job) returns _ and solve(head, job) == plan
  require solve(other, job) returns _ and solve(other, job) == again
  claim if plan.train is not none {
    again.train == plan.train and again.setup.crank_ring == plan.setup.crank_ring
  }

  train = plan.train else return
  ours = Gearing { train, ring: plan.setup.crank_ring }
  prove ours.works(other, job)
  ring = again.setup.crank_ring
  prove head.has_ring(ring)
  if again.train is none { one_ring_is_exact(head, again) }
  theirs = Gearing { train: again.train else train, ring }
  prove theirs.works(head, job)
}

proof fn one_ring_is_exact(head: Head, plan: Plan) {
  require plan.ratio == head.ratio and plan.has_whole_ticks()
  require plan.setup.plate_ring is none and plan.train is none
  claim can_be_exact(head, plan.job, plan.setup.crank_ring, 1)

  ring = plan.setup.crank_ring
  holes = plan.job.part * plan.ratio * ring / plan.job.whole
  holes_are_exact(head, plan.job, ring, holes, 0)
}

proof fn holes_are_exact(head: Head, job: Job, ring: Ring, a: Size, b: Size) {
  require (a + b * ring) * job.whole == job.part * head.ratio * ring
  claim can_be_exact(head, job, ring, 1)
}
