// Chooses the rings for a job, and whether to use gears.
import ./gearing { Gearing, best_gearing, gear_worth_getting, preference_is_total }
import ./head { Head, Ring, Slack }
import ./job { Job }
import ./plan { Plan, exact_has_no_error, exact_holes_are_found, same_rings_same_error }
import ./setup { Setup }
import ./steps { only_cranks, steps }

part solver_lemmas

pub fn solve(head: Head, job: Job) -> Plan {
  claim result.job == job and result.ratio == head.ratio and is_owned(result.setup, head)

  // Without a back pin, it uses one ring.
  claim head.has_back_pin or result.setup.plate_ring is none

  // With one, if any holes on two rings of a plate make the spacing, the answer is exact.
  claim every plate in head.plates, first in plate.rings, second in plate.rings {
    if head.has_back_pin and first != second and can_be_exact(head, job, first, second) {
      result.is_exact()
    }
  }

  // If one ring will do, the answer is exact on one ring, with no gears.
  claim every plate in head.plates, ring in plate.rings {
    if can_be_exact(head, job, ring, 1) {
      result.is_exact() and result.setup.plate_ring is none and result.train is none
    }
  }

  // If any allowed train is exact, the answer is exact on one ring.
  claim every gearing: Gearing {
    if gearing.works(head, job) { result.is_exact() and result.setup.plate_ring is none }
  }

  // Any gears are the best of those trains, so they're owned, and each is used once.
  claim if result.train is some(train) {
    best_gearing(head, job) == Gearing { train, ring: result.setup.crank_ring }
      and train.is_owned(head.gears)
  }

  // No other choice of rings is closer.
  claim every setup: Setup {
    if is_owned(setup, head) {
      result.is_as_close_as(Plan { job, ratio: head.ratio, setup })
    }
  }

  // Among those that are as close, one ring beats two, and then the least effort wins.
  claim every setup in owned_setups(head) {
    other = Plan { job, ratio: head.ratio, setup }
    if other.is_as_close_as(result) {
      result.setup.ring_count() <= setup.ring_count()
        and if result.setup.ring_count() == setup.ring_count() {
          effort(result, head.slack) <= effort(other, head.slack)
        }
    }
  }

  claim owned_setups(head).has(result.setup)

  setups = owned_setups(head)
  plans = setups.map(setup => Plan { job, ratio: head.ratio, setup })
  prove every plan in plans {
    if can_be_exact(head, job, plan.setup.crank_ring, plan.setup.plate_stops()) {
      plan.has_whole_ticks()
    }
  } by {
    counts_as_exact(head, plan)
  }

  // Gears come after one exact ring, and before all else.
  has_exact_ring = plans.any(plan => plan.setup.plate_ring is none and plan.is_exact())
  if not has_exact_ring and best_gearing(head, job) is some(found) {
    geared = Plan { job, ratio: head.ratio, setup: Setup(found.ring), train: found.train }
    prove every setup: Setup {
      other = Plan { job, ratio: head.ratio, setup }
      geared.is_as_close_as(other) and other.is_as_close_as(geared) == other.has_whole_ticks()
    } by {
      exact_is_closest(geared, Plan { job, ratio: head.ratio, setup })
    }

    return geared
  }

  best = preferred(plans, head.slack)
  prove every setup: Setup {
    if is_owned(setup, head) { best.is_as_close_as(Plan { job, ratio: head.ratio, setup }) }
  } by {
    prove includes(setups, setup.crank_ring, setup.plate_ring)
    closest_of_listed(best, plans, Plan { job, ratio: head.ratio, setup })
  }

  best
}

// Without a back pin, every count on the checklist is the crank's.
pub proof fn no_back_pin_only_cranks(head: Head, job: Job) {
  require not head.has_back_pin
  claim if solve(head, job) returns plan { only_cranks(steps(plan, head.slack)) }
}

// Once the gear worth getting is listed, the job is exact.
pub proof fn new_gear_makes_it_exact(head: Head, job: Job) {
  claim if gear_worth_getting(head, job) returns some(gear) {
    if solve(head.with_gear(gear), job) returns plan { plan.is_exact() }
  }
}

// The same rings and gears get the same plan, however they and the plates are listed.
pub proof fn listing_order_is_ignored(head: Head, other: Head, job: Job) {
  require head.ratio == other.ratio and head.slack == other.slack
  require head.has_back_pin == other.has_back_pin
  require has_plates_of(head, other) and has_plates_of(other, head)
  require is_permutation(head.gears, other.gears)
  claim if solve(head, job) returns plan {
    if solve(other, job) returns again { plan == again }
  }

  if solve(head, job) returns plan {
    if solve(other, job) returns again {
      same_choice_of_gears(head, other, job, plan, again)
      same_choice_of_gears(other, head, job, again, plan)
      if plan.train is not none { return }

      prove is_owned(plan.setup, other) and is_owned(again.setup, head)
      prove includes(owned_setups(other), plan.setup.crank_ring, plan.setup.plate_ring)
      prove includes(owned_setups(head), again.setup.crank_ring, again.setup.plate_ring)
      prove owned_setups(other).has(plan.setup) and owned_setups(head).has(again.setup)
      prove plan.is_as_close_as(again) and again.is_as_close_as(plan)
      prove plan.setup.ring_count() == again.setup.ring_count()
      prove effort(plan, head.slack) == effort(again, head.slack)
    }
  }
}

spec fn has_plates_of(head: Head, other: Head) -> Bool {
  every wanted in other.plates {
    any plate in head.plates {
      every ring in wanted.rings { plate.rings.has(ring) }
    }
  }
}

// Exact comes before approximate, then closer before further, then one ring before two.
fn preferred(plans: [Plan], slack: Slack) -> Plan {
  claim plans.has(result)
  claim every plan in plans {
    if plan.has_whole_ticks() {
      result.has_whole_ticks()
        and if plan.setup.plate_ring is none { result.setup.plate_ring is none }
    }
  }

  claim every plan in plans { result.is_as_close_as(plan) }
  claim every plan in plans {
    if plan.is_as_close_as(result) {
      result.setup.ring_count() <= plan.setup.ring_count()
        and if result.setup.ring_count() == plan.setup.ring_count() {
          effort(result, slack) <= effort(plan, slack)
        }
    }
  }

  best = exact_or_closest(plans)
  on_one_ring = best.filter(plan => plan.setup.plate_ring is none)
  easiest(if on_one_ring.is_empty() { best } else { on_one_ring }, slack)
}

// Each ring alone, and with a back pin, each two rings of a plate, both ways around.
fn owned_setups(head: Head) -> List<Setup> {
  claim every setup in result { is_owned(setup, head) }
  claim every setup in result { setup == Setup(setup.crank_ring, setup.plate_ring) }
  claim every plate in head.plates, ring in plate.rings { includes(result, ring, none) }
  claim every plate in head.plates, first in plate.rings, second in plate.rings {
    if head.has_back_pin and first != second { includes(result, first, second) }
  }

  var setups = List<Setup>()
  for plate in head.plates {
    for done, crank_ring in plate.rings {
      // Without these two invariants, the proof needs a long search.
      invariant every first in plate.rings[..done], second in plate.rings {
        if head.has_back_pin and first != second { includes(setups, first, second) }
      }

      setups.push(Setup(crank_ring))
      if not head.has_back_pin { continue }

      for at, plate_ring in plate.rings {
        // The same, for this crank ring.
        invariant every second in plate.rings[..at] {
          if crank_ring != second { includes(setups, crank_ring, second) }
        }

        if plate_ring != crank_ring { setups.push(Setup(crank_ring, plate_ring)) }
      }
    }
  }

  setups
}

// Returns the plans that are exact, or else the closest. Exactness is much quicker to test.
pub fn exact_or_closest(plans: [Plan]) -> List<Plan> {
  require not plans.is_empty()
  claim not result.is_empty()
  claim every kept in result { plans.has(kept) }
  claim every kept in result, plan in plans { kept.is_as_close_as(plan) }
  claim every kept in result, plan in plans {
    if plan.is_as_close_as(kept) { result.has(plan) }
  }

  claim every kept in result, plan in plans {
    if plan.has_whole_ticks() { kept.has_whole_ticks() and result.has(plan) }
  }

  prove every plan in plans {
    plan.worst_error().part >= 0 and plan.has_whole_ticks() == (plan.worst_error().part == 0)
  } by {
    exact_has_no_error(plan)
  }

  exact = plans.filter(plan => plan.is_exact())
  if exact.is_empty() { closest(plans) } else { exact }
}

// Returns the plans that share the smallest worst error.
fn closest(plans: [Plan]) -> List<Plan> {
  require not plans.is_empty()
  claim not result.is_empty()
  claim every plan in result { plans.has(plan) }
  claim every plan in result, other in plans { plan.worst_error().is_at_most(other.worst_error()) }
  claim every plan in plans, kept in result {
    if plan.is_as_close_as(kept) { result.has(plan) }
  }

  var best = List<Plan>(), least = plans[0].worst_error()
  for at, plan in plans {
    invariant every kept in best { plans.has(kept) and kept.worst_error().is_at_most(least) }
    invariant if at == 0 { least == plans[0].worst_error() } else { not best.is_empty() }
    invariant every other in plans[..at] { least.is_at_most(other.worst_error()) }
    invariant every other in plans[..at] {
      if other.worst_error().is_at_most(least) { best.has(other) }
    }

    worst = plan.worst_error()
    if worst.is_less_than(least) {
      best = [plan]
      least = worst
    } else if not least.is_less_than(worst) {
      best.push(plan)
    }
  }

  best
}

fn easiest(plans: [Plan], slack: Slack) -> Plan {
  claim plans.has(result)
  claim every plan in plans { effort(result, slack) <= effort(plan, slack) }

  plans.min_by(plan => effort(plan, slack)) else panic("every head has a ring")
}

// What makes a plan tiresome, worst first. The rings settle ties, so that the order in which they
// were listed doesn't matter.
data Effort { backward_moves: Int, holes_to_count: Int, plate_stops: Int, crank_ring: Int }

Effort is Ordered

fn effort(plan: Plan, slack: Slack) -> Effort {
  claim result.crank_ring == plan.setup.crank_ring
    and result.plate_stops == plan.setup.plate_stops()

  checklist = steps(plan, slack)
  Effort {
    backward_moves: checklist.count(
      step => step is :count(count) and count.motion is :plate_back(_)
    ),
    holes_to_count: checklist.sum(step => if step is :count(count) { count.holes } else { 0 }),
    plate_stops: plan.setup.plate_stops(),
    crank_ring: plan.setup.crank_ring,
  }
}

// Whether one of the head's plates has all of the setup's rings, and the head has a pin for each.
// One ring can't take both pins.
pub spec fn is_owned(setup: Setup, head: Head) -> Bool {
  any plate in head.plates {
    plate.rings.has(setup.crank_ring)
      and if setup.plate_ring is some(ring) {
        head.has_back_pin and plate.rings.has(ring) and ring != setup.crank_ring
      }
  }
}

// Whether some `a / first + b / second` turns of the crank are the job's spacing.
spec fn can_be_exact(head: Head, job: Job, first: Int, second: Int) -> Bool {
  any a: Int, b: Int {
    (a * second + b * first) * job.whole == job.part * head.ratio * first * second
  }
}

pub spec fn includes(setups: [Setup], crank_ring: Ring, plate_ring: Ring?) -> Bool {
  any setup in setups { setup.has_rings(crank_ring, plate_ring) }
}
