// The steps of the proofs in solver.stet.
part of solver

proof fn counts_as_exact(head: Head, plan: Plan) {
  require plan.ratio == head.ratio
  claim if can_be_exact(head, plan.job, plan.setup.crank_ring, plan.setup.plate_stops()) {
    plan.has_whole_ticks()
  }

  prove every a: Int, b: Int {
    if plan.setup.adds_up(a, b, plan.job.part * plan.ratio, plan.job.whole) {
      plan.has_whole_ticks()
    }
  } by {
    exact_holes_are_found(plan, a, b)
  }
}

// A plan that's as close as all that are listed is as close as any other on the same rings.
pub proof fn closest_of_listed(best: Plan, listed: [Plan], other: Plan) {
  require every plan in listed {
    plan.job == other.job
      and plan.ratio == other.ratio
      and plan.train == other.train
      and best.is_as_close_as(plan)
  }

  require any plan in listed {
    plan.setup.has_rings(other.setup.crank_ring, other.setup.plate_ring)
  }

  claim best.is_as_close_as(other)

  prove every plan in listed {
    if plan.setup.has_rings(other.setup.crank_ring, other.setup.plate_ring) {
      best.is_as_close_as(other)
    }
  } by {
    same_rings_same_error(plan, other)
  }
}
