// Chooses the rings for a job.
import ./head { Head }
import ./job { Job }
import ./plan { Plan }
import ./setup { Setup }

pub fn solve(head: Head, job: Job) -> Plan {
  plans = owned_setups(head).map(setup => Plan { job, ratio: head.ratio, setup })
  exact = plans.filter(plan => plan.is_exact())
  best = if exact.is_empty() { closest(plans) } else { exact }
  on_one_ring = best.filter(plan => plan.setup.plate_ring is none)
  easiest(if on_one_ring.is_empty() { best } else { on_one_ring })
}

// Each ring alone, and each two rings of a plate, both ways around.
fn owned_setups(head: Head) -> List<Setup> {
  var setups = List<Setup>()
  for plate in head.plates {
    for crank_ring in plate.rings {
      setups.push(Setup(crank_ring))
      for plate_ring in plate.rings {
        if plate_ring != crank_ring { setups.push(Setup(crank_ring, plate_ring)) }
      }
    }
  }

  setups
}

// Returns the plans that share the smallest worst error.
pub fn closest(plans: [Plan]) -> List<Plan> {
  require not plans.is_empty()

  var best = List<Plan>(), least = plans[0].worst_error()
  for plan in plans {
    worst = plan.worst_error()
    if worst.is_less_than(least) {
      best = [plan]
      least = worst
    } else if not least.is_less_than(worst) {
      best.push(plan)
    }
  }

  best
}

fn easiest(plans: [Plan]) -> Plan { plans.min_by(effort) else panic("every head has a ring") }

// What makes a plan tiresome, worst first. The rings settle ties, so that the order in which they
// were listed doesn't matter.
data Effort { backward_moves: Int, holes_to_count: Int, plate_stops: Int, crank_ring: Int }

Effort is Ordered

fn effort(plan: Plan) -> Effort {
  moves = plan.moves()
  crank_ring = plan.setup.crank_ring
  Effort {
    backward_moves: moves.count(move => move.plate < 0),
    holes_to_count: moves.sum(move => move.crank % crank_ring + move.plate.abs()),
    plate_stops: plan.setup.plate_stops(),
    crank_ring,
  }
}
