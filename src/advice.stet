// Finds a ring worth making, for a job that the owned rings can only approximate.
import ./head { Head, Ring }
import ./plan { Plan }
import ./setup { Setup }
import ./solver

// Returns the best plan that one new ring allows, or none if that's no closer than `current`. Its
// crank ring is the new one. Its plate ring, if any, is an owned ring to drill the new one beside.
pub fn ring_worth_making(head: Head, current: Plan, largest: Ring) -> Plan? {
  claim if result is some(better) {
    better.job == current.job
      and better.ratio == current.ratio
      and better.setup.crank_ring <= largest
      and not current.worst_error().is_at_most(better.worst_error())
  }

  plans = new_setups(head, largest).map(setup => Plan { ..current, setup })
  best = plans.first_where(plan => plan.is_exact()) else solver.closest(plans)[0]
  if best.worst_error().is_less_than(current.worst_error()) { best } else { none }
}

// These are in order of preference: rings that work alone come first, and small ones before large.
fn new_setups(head: Head, largest: Ring) -> List<Setup> {
  claim every setup in result { setup.crank_ring <= largest }

  owned = head.plates.flat_map(plate => plate.rings).sorted()
  var setups = List<Setup>()
  for ring in 1..=largest { setups.push(Setup(ring)) }
  for ring in 1..=largest {
    for partner in owned { setups.push(Setup(ring, partner)) }
  }

  setups
}

// The fewest holes in a ring that's exact by itself, however many that is.
pub fn holes_for_exact(plan: Plan) -> Int {
  divisions = plan.job.whole / plan.job.whole.gcd(plan.job.part)
  divisions / divisions.gcd(plan.ratio)
}
