// Chooses the rings for a job.
import ./head { Head }
import ./job { Job }
import ./plan { Plan }

// Returns the exact plan with the fewest holes to count.
pub fn solve(head: Head, job: Job) -> Plan? {
  rings = head.plates.flat_map(plate => plate.rings)
  plans = rings.map(ring => Plan { job, ratio: head.ratio, ring })
  plans.filter(plan => plan.is_exact()).min_by(plan => plan.ring)
}
