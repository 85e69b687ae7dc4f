// Finds a ring worth making, for a job that the owned rings can only approximate.
import ./angle { rounding_keeps_order }
import ./gearing { Gearing, smallest_ring_to_gear }
import ./head { Head, Ring }
import ./plan { Plan, exact_has_no_error, same_rings_same_error }
import ./setup { Setup }
import ./solver { closest_of_listed, exact_is_closest, includes, is_owned }

pub type Advice =
  | make(Plan)     // The plan's crank ring is worth making, and may need the plan's gears.
  | barely_closer  // The best new ring isn't exact, and its worst error would print the same.
  | no_closer

// Drilling a ring is hours of work, so it has to be exact, or gain enough to show on the page.
pub fn advise(head: Head, current: Plan, largest: Ring) -> Advice {
  require current.ratio == head.ratio

  // A suggested ring is the best one, and without a back pin it works alone.
  claim if result is :make(better) {
    best_new_ring(head, current, largest) == better
      and (head.has_back_pin or better.setup.plate_ring is none)
  }

  // It's exact, or its worst error prints smaller.
  claim if result is :make(better) { is_noticeable(better, current) }

  // No ring that would be noticed is passed over.
  claim every setup: Setup {
    if can_be_made(setup, head, largest)
        and not current.has_whole_ticks()
        and is_noticeable(on_rings(current, setup), current) {
      result is :make(_)
    }
  } by {
    rounding_keeps_order(
      (best_new_ring(head, current, largest) else current).worst_error(),
      on_rings(current, setup).worst_error(),
    )
  }

  // Nor is one that's exact with the head's gears.
  claim every gearing: Gearing {
    if gearing.ring <= largest
        and gearing.would_work(head, current.job)
        and not current.has_whole_ticks() {
      result is :make(better) and better.has_whole_ticks()
    }
  }

  // It only says that no ring is closer if none is.
  claim (result is :no_closer) == (best_new_ring(head, current, largest) is none)

  best = best_new_ring(head, current, largest) else return :no_closer
  if best.is_exact() or best.worst_error().prints_smaller_than(current.worst_error()) {
    :make(best)
  } else {
    :barely_closer
  }
}

// Returns the best plan that one new ring allows, or none if that's no closer than `current`. Its
// crank ring is the new one. Its plate ring, if any, is an owned ring to drill the new one beside.
fn best_new_ring(head: Head, current: Plan, largest: Ring) -> Plan? {
  require current.ratio == head.ratio
  claim if result is some(better) {
    better.job == current.job
      and better.ratio == current.ratio
      and can_be_made(better.setup, head, largest)
      and not current.is_as_close_as(better)
  }

  // Without a back pin, the new ring works alone.
  claim if result is some(better) { head.has_back_pin or better.setup.plate_ring is none }

  // No new ring does better than the one that's found, or than `current` if none is.
  claim every setup: Setup {
    if can_be_made(setup, head, largest) {
      (result else current).is_as_close_as(on_rings(current, setup))
    }
  }

  // An exact ring is never passed over, and one that works alone is preferred, and then a small
  // one.
  claim every setup: Setup {
    if can_be_made(setup, head, largest)
        and on_rings(current, setup).has_whole_ticks()
        and not current.has_whole_ticks() {
      result is some(better)
        and better.has_whole_ticks()
        and is_no_harder_to_make(better.setup, setup)
    }
  }

  // Nor is one that's exact with the head's gears, and it counts as working alone.
  claim every gearing: Gearing {
    if gearing.ring <= largest
        and gearing.would_work(head, current.job)
        and not current.has_whole_ticks() {
      result is some(better)
        and better.has_whole_ticks()
        and better.setup.plate_ring is none
        and better.setup.crank_ring <= gearing.ring
    }
  }

  // Any gears are owned, and the ring wouldn't be exact without them.
  claim if result is some(better) and better.train is some(train) {
    train.is_owned(head.gears) and not is_exact_alone(current, better.setup.crank_ring)
  }

  if not current.is_exact() and geared_new_ring(head, current, largest) is some(geared) {
    proof exact_is_closest(geared, current)
    prove every setup: Setup {
      geared.is_as_close_as(on_rings(current, setup))
        and if on_rings(current, setup).has_whole_ticks() {
          is_no_harder_to_make(geared.setup, setup)
        }
    } by {
      one_ring_has_its_own_ticks(current, setup)
    }

    return geared
  }

  setups = new_setups(head, largest)
  plans = setups.map(setup => on_rings(current, setup))
  best = first_closest(plans)
  prove every setup: Setup {
    if can_be_made(setup, head, largest) { best.is_as_close_as(on_rings(current, setup)) }
  } by {
    prove includes(setups, setup.crank_ring, setup.plate_ring)
    closest_of_listed(best, plans, on_rings(current, setup))
  }

  prove every setup: Setup {
    if can_be_made(setup, head, largest) and on_rings(current, setup).has_whole_ticks() {
      best.has_whole_ticks() and is_no_harder_to_make(best.setup, setup)
    }
  } by {
    prove every plan in plans {
      if plan.setup.has_rings(setup.crank_ring, setup.plate_ring) { plan.has_whole_ticks() }
    } by {
      // The listed plan on the same rings is exact too.
      same_rings_same_error(plan, on_rings(current, setup))
    }
  }

  // If a ring that's exact with gears gave way to one that's exact alone, that one is found here.
  prove if holes_for_exact(current) <= largest {
    best.has_whole_ticks()
      and best.setup.plate_ring is none
      and best.setup.crank_ring <= holes_for_exact(current)
  } by {
    prove includes(setups, holes_for_exact(current), none)
  }

  prove if best.has_whole_ticks() and not current.has_whole_ticks() {
    not current.is_as_close_as(best)
  }

  if best.worst_error().is_less_than(current.worst_error()) { best } else { none }
}

// The smallest new ring that's exact with gears, unless one as small is exact without them.
fn geared_new_ring(head: Head, current: Plan, largest: Ring) -> Plan? {
  claim if result is some(geared) {
    ring = geared.setup.crank_ring
    geared.job == current.job
      and geared.ratio == current.ratio
      and geared.has_whole_ticks()
      and geared.train is some(train)
      and train.is_owned(head.gears)
      and ring <= largest
      and ring < holes_for_exact(current)
  }

  claim every gearing: Gearing {
    if gearing.ring <= largest and gearing.would_work(head, current.job) {
      (result?.setup.crank_ring else holes_for_exact(current)) <= gearing.ring
    }
  }

  found = try smallest_ring_to_gear(head, current.job)
  if found.ring > largest or found.ring >= holes_for_exact(current) { return none }
  Plan { ..current, setup: Setup(found.ring), train: found.train }
}

proof fn one_ring_has_its_own_ticks(plan: Plan, setup: Setup) {
  claim if setup.plate_ring is none {
    on_rings(plan, setup).has_whole_ticks() == is_exact_alone(plan, setup.crank_ring)
  }
}

// The same job on other rings, without gears.
fn on_rings(plan: Plan, setup: Setup) -> Plan {
  claim result == Plan { ..plan, setup, train: none }

  Plan { job: plan.job, ratio: plan.ratio, setup }
}

// Once the ring is made, on any plate that has its partner, the job comes out as well as promised.
pub proof fn promise_is_kept(better: Plan, later: Head) {
  require later.ratio == better.ratio and is_owned(better.setup, later)
  require if better.train is some(train) { train.is_owned(later.gears) }
  claim if solver.solve(later, better.job) returns plan {
    plan.is_as_close_as(better) and if better.has_whole_ticks() { plan.has_whole_ticks() }
  }

  exact_has_no_error(better)
  if solver.solve(later, better.job) returns plan { exact_has_no_error(plan) }
}

// The first plan that's exact, or else the first of the closest.
fn first_closest(plans: [Plan]) -> Plan {
  proved require is_in_order(plans.map(plan => plan.setup))
  claim plans.has(result)
  claim every plan in plans { result.is_as_close_as(plan) }
  claim every plan in plans {
    if plan.has_whole_ticks() {
      result.has_whole_ticks() and is_no_harder_to_make(result.setup, plan.setup)
    }
  }

  prove every plan in plans {
    plan.worst_error().part >= 0 and plan.has_whole_ticks() == (plan.worst_error().part == 0)
  } by {
    exact_has_no_error(plan)
  }

  plans.first_where(plan => plan.is_exact()) else solver.closest(plans)[0]
}

// These are in order of preference: rings that work alone come first, and small ones before large.
fn new_setups(head: Head, largest: Ring) -> List<Setup> {
  claim every setup in result { can_be_made(setup, head, largest) }
  claim every ring in 1..=largest { includes(result, ring, none) }
  claim every ring in 1..=largest, plate in head.plates, partner in plate.rings {
    if head.has_back_pin and partner != ring { includes(result, ring, partner) }
  }

  claim is_in_order(result)

  owned = head.plates.flat_map(plate => plate.rings).sorted()
  prove every plate in head.plates, partner in plate.rings { owned.has(partner) }

  var setups = List<Setup>()
  for ring in 1..=largest {
    invariant every setup in setups { setup.plate_ring is none and setup.crank_ring < ring }

    setups.push(Setup(ring))
  }

  if not head.has_back_pin { return setups }

  for ring in 1..=largest {
    invariant every setup in setups { setup.plate_ring is none or setup.crank_ring < ring }

    for at, partner in owned {
      invariant is_in_order(setups)

      invariant every other in owned[..at] {
        if other != ring { includes(setups, ring, other) }
      }

      if partner != ring { setups.push(Setup(ring, partner)) }
    }
  }

  setups
}

// Whether the cuts are a whole number of holes apart on such a ring.
spec fn is_exact_alone(plan: Plan, holes: Int) -> Bool {
  plan.job.part * plan.ratio * holes % plan.job.whole == 0
}

// Whether the crank's ring can be drilled, and the plate's ring, if any, is another that's owned
// and has a back pin to go in it.
spec fn can_be_made(setup: Setup, head: Head, largest: Ring) -> Bool {
  setup.crank_ring <= largest
    and if setup.plate_ring is some(partner) {
      head.has_back_pin
        and partner != setup.crank_ring
        and any plate in head.plates { plate.rings.has(partner) }
    }
}

spec fn is_noticeable(plan: Plan, current: Plan) -> Bool {
  plan.has_whole_ticks()
    or plan.worst_error().nearest_tenth() < current.worst_error().nearest_tenth()
}

spec fn is_no_harder_to_make(setup: Setup, other: Setup) -> Bool {
  if (setup.plate_ring is none) == (other.plate_ring is none) {
    setup.crank_ring <= other.crank_ring
  } else {
    setup.plate_ring is none
  }
}

// The fewest holes in a ring that's exact by itself, however many that is.
pub fn holes_for_exact(plan: Plan) -> Int {
  claim result > 0 and is_exact_alone(plan, result)
  claim every holes in 1..result { not is_exact_alone(plan, holes) }

  plan.job.least_factor(plan.ratio)
}

spec fn is_in_order(setups: [Setup]) -> Bool {
  every first in 0..setups.size, later in first..setups.size {
    is_no_harder_to_make(setups[first], setups[later])
  }
}
