// Finds a ring worth making, for a job that the owned rings can only approximate.
import ./angle { rounding_keeps_order }
import ./gearing { Gearing, smallest_ring_to_gear }
import ./head { Head, Ring }
import ./plan { Plan, exact_has_no_error, same_rings_same_error }
import ./setup { Setup }
import ./solver { closest_of_listed, exact_is_closest, exact_or_closest, is_owned }

part advice_lemmas

pub type Advice =
  | make(Plan)     // The plan's crank ring is worth making, and may need the plan's gears.
  | barely_closer  // The best new ring isn't exact, and its worst error would print the same.
  | no_closer

// Drilling a ring is hours of work, so it has to be exact, or gain enough to show on the page.
pub fn advise(head: Head, current: Plan, largest: Ring) -> Advice {
  require current.ratio == head.ratio

  // A suggested ring is the best one, and without a back pin it works alone.
  claim if result is :make(better) {
    best_new_ring(head, current, largest) == better
      and (head.has_back_pin or better.setup.plate_ring is none)
  }

  // It's exact, or its worst error prints smaller.
  claim if result is :make(better) { is_noticeable(better, current) }

  // No ring that would be noticed is passed over.
  claim every setup: Setup {
    if can_be_made(setup, head, largest)
        and not current.has_whole_ticks()
        and is_noticeable(on_rings(current, setup), current) {
      result is :make(_)
    }
  } by {
    rounding_keeps_order(
      (best_new_ring(head, current, largest) else current).worst_error(),
      on_rings(current, setup).worst_error(),
    )
  }

  // Nor is one that's exact with the head's gears.
  claim every gearing: Gearing {
    if gearing.ring <= largest
        and gearing.would_work(head, current.job)
        and not current.has_whole_ticks() {
      result is :make(better) and better.has_whole_ticks()
    }
  }

  // It only says that no ring is closer if none is.
  claim (result is :no_closer) == (best_new_ring(head, current, largest) is none)

  best = best_new_ring(head, current, largest) else return :no_closer
  if best.is_exact() or best.worst_error().prints_smaller_than(current.worst_error()) {
    :make(best)
  } else {
    :barely_closer
  }
}

// Returns the best plan that one new ring allows, or none if that's no closer than `current`. Its
// crank ring is the new one. That's exact by itself or with the head's gears if any ring can be.
// Otherwise it has no gears, and its plate ring, if any, is an owned ring to drill it beside.
fn best_new_ring(head: Head, current: Plan, largest: Ring) -> Plan? {
  require current.ratio == head.ratio
  claim if result is some(better) {
    better.job == current.job
      and better.ratio == current.ratio
      and can_be_made(better.setup, head, largest)
      and not current.is_as_close_as(better)
  }

  // No new ring does better than the one that's found, or than `current` if none is.
  claim every setup: Setup {
    if can_be_made(setup, head, largest) {
      (result else current).is_as_close_as(on_rings(current, setup))
    }
  }

  // An exact ring is never passed over, and one that works alone is preferred, and then a small
  // one.
  claim every setup: Setup {
    if can_be_made(setup, head, largest)
        and on_rings(current, setup).has_whole_ticks()
        and not current.has_whole_ticks() {
      result is some(better)
        and better.has_whole_ticks()
        and is_no_harder_to_make(better.setup, setup)
    }
  }

  // Nor is one that's exact with the head's gears, and it counts as working alone.
  claim every gearing: Gearing {
    if gearing.ring <= largest
        and gearing.would_work(head, current.job)
        and not current.has_whole_ticks() {
      result is some(better)
        and better.has_whole_ticks()
        and better.setup.plate_ring is none
        and better.setup.crank_ring <= gearing.ring
    }
  }

  // Any gears are owned, and the ring wouldn't be exact without them.
  claim if result is some(better) and better.train is some(train) {
    train.is_owned(head.gears) and not is_exact_alone(current, better.setup.crank_ring)
  }

  if not current.is_exact() and exact_single_ring(head, current, largest) is some(exact) {
    proof exact_single_ring_is_best(exact, current)
    return exact
  }

  best = closest_ungeared(head, current, largest)
  proof if best.has_whole_ticks() { exact_is_closest(best, current) }
  if best.worst_error().is_less_than(current.worst_error()) { best } else { none }
}

// The smallest new ring that's exact with no partner. It only has gears if it needs them.
fn exact_single_ring(head: Head, current: Plan, largest: Ring) -> Plan? {
  claim if result is some(exact) {
    exact.job == current.job
      and exact.ratio == current.ratio
      and exact.has_whole_ticks()
      and exact.setup.plate_ring is none
      and exact.setup.crank_ring <= min(largest, holes_for_exact(current))
      and if exact.train is some(train) {
        train.is_owned(head.gears) and exact.setup.crank_ring < holes_for_exact(current)
      }
  }

  claim if holes_for_exact(current) <= largest { result is not none }
  claim every gearing: Gearing {
    if gearing.ring <= largest and gearing.would_work(head, current.job) {
      result is some(exact) and exact.setup.crank_ring <= gearing.ring
    }
  }

  alone = holes_for_exact(current)
  if smallest_ring_to_gear(head, current.job) is some(geared)
      and geared.ring <= largest
      and geared.ring < alone {
    return Plan { ..current, setup: Setup(geared.ring), train: geared.train }
  }

  if alone <= largest { on_rings(current, Setup(alone)) } else { none }
}

// The new ring that gets closest without gears, alone or beside an owned ring. It may be exact.
fn closest_ungeared(head: Head, current: Plan, largest: Ring) -> Plan {
  claim result == on_rings(current, result.setup) and can_be_made(result.setup, head, largest)
  claim every setup: Setup {
    if can_be_made(setup, head, largest) { result.is_as_close_as(on_rings(current, setup)) }
  }

  claim every setup: Setup {
    if can_be_made(setup, head, largest) and on_rings(current, setup).has_whole_ticks() {
      result.has_whole_ticks() and is_no_harder_to_make(result.setup, setup)
    }
  }

  plans = ungeared_plans(head, current, largest)
  best = easiest_to_make(exact_or_closest(plans))
  prove every setup: Setup {
    if can_be_made(setup, head, largest) { best.is_as_close_as(on_rings(current, setup)) }
  } by {
    closest_of_listed(best, plans, on_rings(current, setup))
  }

  prove every setup: Setup {
    if can_be_made(setup, head, largest) and on_rings(current, setup).has_whole_ticks() {
      best.has_whole_ticks() and is_no_harder_to_make(best.setup, setup)
    }
  } by {
    prove every plan in plans {
      if plan.setup.has_rings(setup.crank_ring, setup.plate_ring) { plan.has_whole_ticks() }
    } by {
      // The listed plan on the same rings is exact too.
      same_rings_same_error(plan, on_rings(current, setup))
    }
  }

  best
}

// A ring that works alone comes first, then the smallest, and then the smallest partner.
fn easiest_to_make(plans: [Plan]) -> Plan {
  claim plans.has(result)
  claim every plan in plans { is_no_harder_to_make(result.setup, plan.setup) }

  plans.min_by(plan => {
    (plan.setup.plate_ring is not none, plan.setup.crank_ring, plan.setup.plate_stops())
  }) else panic("a ring of one hole can always be made")
}

// The same job on other rings, without gears.
fn on_rings(plan: Plan, setup: Setup) -> Plan {
  claim result == Plan { ..plan, setup, train: none }

  Plan { job: plan.job, ratio: plan.ratio, setup }
}

// A plan for each new ring alone, and with a back pin, for each one beside each owned ring.
fn ungeared_plans(head: Head, current: Plan, largest: Ring) -> List<Plan> {
  claim every plan in result {
    plan == on_rings(current, plan.setup) and can_be_made(plan.setup, head, largest)
  }

  claim every ring in 1..=largest { has_plan_on(result, ring, none) }
  claim every ring in 1..=largest, partner: Ring {
    if head.has_back_pin and head.has_ring(partner) and partner != ring {
      has_plan_on(result, ring, partner)
    }
  }

  partners = if head.has_back_pin { head.plates.flat_map(plate => plate.rings) } else { [] }
  prove every partner: Ring {
    partners.has(partner) == (head.has_back_pin and head.has_ring(partner))
  }

  var plans = List<Plan>()
  plans.reserve(largest * (1 + partners.size))
  for ring in 1..=largest { plans.push(on_rings(current, Setup(ring))) }
  for ring in 1..=largest {
    for at, partner in partners {
      invariant every other in partners[..at] {
        if other != ring { has_plan_on(plans, ring, other) }
      }

      if partner != ring { plans.push(on_rings(current, Setup(ring, partner))) }
    }
  }

  plans
}

// Whether the cuts are a whole number of holes apart on such a ring.
spec fn is_exact_alone(plan: Plan, holes: Int) -> Bool { plan.job.comes_round(plan.ratio * holes) }

// Whether the crank's ring can be drilled, and the plate's ring, if any, is another that's owned
// and has a back pin to go in it.
spec fn can_be_made(setup: Setup, head: Head, largest: Ring) -> Bool {
  setup.crank_ring <= largest
    and if setup.plate_ring is some(partner) {
      head.has_back_pin and partner != setup.crank_ring and head.has_ring(partner)
    }
}

spec fn is_noticeable(plan: Plan, current: Plan) -> Bool {
  plan.has_whole_ticks()
    or plan.worst_error().nearest_tenth() < current.worst_error().nearest_tenth()
}

spec fn is_no_harder_to_make(setup: Setup, other: Setup) -> Bool {
  if (setup.plate_ring is none) == (other.plate_ring is none) {
    setup.crank_ring <= other.crank_ring
  } else {
    setup.plate_ring is none
  }
}

// The fewest holes in a ring that's exact by itself, however many that is.
pub fn holes_for_exact(plan: Plan) -> Int {
  claim result > 0 and is_exact_alone(plan, result)
  claim every holes in 1..result { not is_exact_alone(plan, holes) }

  plan.job.least_factor(plan.ratio)
}
