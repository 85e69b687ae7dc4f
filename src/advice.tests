import ./fixtures { brown_and_sharpe, head_with, without_back_pin }
import ./job { Job }
import ./typing { GearedShop, Shop, TypedJob }

fn ring_worth_making(head: Head, current: Plan, largest: Ring) -> Plan? {
  if advise(head, current, largest) is :make(better) { better } else { none }
}

fn advice_for(divisions: Int, largest: Ring) -> Plan? {
  head = brown_and_sharpe()
  ring_worth_making(head, solver.solve(head, Job.divisions(divisions)), largest)
}

test "the smallest ring that's exact alone comes first" {
  expect advice_for(127, largest: each(127, 300))?.setup == Setup(127)
  expect advice_for(125, largest: 200)?.setup == Setup(25)
}

test "if the ring that's exact alone is too large, a smaller one can be paired with an owned ring" {
  expect advice_for(7 * 53, largest: 371)?.setup == Setup(371)
  expect advice_for(7 * 53, largest: 370)?.setup == Setup(53, 21)
}

test "if no new ring is exact, the closest is suggested" {
  expect advice_for(251, largest: 200)?.setup == Setup(200, 49)
}

test "a ring that gets no closer isn't suggested" { expect advice_for(127, largest: 47) is none }

test "with no back pin, equally close rings go to the smallest" {
  // Every even ring stops at half a turn, and none of up to 200 holes stops nearer.
  head = without_back_pin(head_with([[3, 5]], ratio: 1))
  current = solver.solve(head, Job { cuts: 2, part: 501, whole: 1000 })
  expect ring_worth_making(head, current, largest: 200)?.setup == Setup(2)
}

test "a ring that's exact with gears may be the largest that can be drilled" {
  head = Head { ..head_with([[5]], ratio: 17), gears: [2, 2] }
  better = ring_worth_making(head, solver.solve(head, Job.divisions(12)), largest: 2)
  expect better?.setup == Setup(2) and better?.train is not none
}

test "a ring that's exact with gears comes before a smaller one that's exact with a partner" {
  // With the plate turning once, there are 39 turns to count, so 13 drops out.
  head = Head { ..head_with([[39]]), gears: [24, 24] }
  current = solver.solve(head, Job.divisions(16 * 13))
  expect ring_worth_making(head, current, largest: 16)?.setup == Setup(16)
  expect ring_worth_making(head, current, largest: 15)?.setup == Setup(2, 39)
}

test "a ring that's exact both with gears and without is suggested without" {
  head = Head { ..head_with([[15]]), gears: [24, 24] }
  better = ring_worth_making(head, solver.solve(head, Job.divisions(7)), largest: 200)
  expect better?.setup == Setup(7) and better?.train is none
}

fn with_ring(take head: Head, ring: Ring, plate: Int) -> Head {
  head.plates[plate].rings.push(ring)
  head
}

fn with_ring_made(head: Head, setup: Setup) -> Head {
  partner = setup.plate_ring else head.plates[0].rings[0]
  at = head.plates.find_where(plate => plate.rings.has(partner)) else panic("the partner is owned")
  with_ring(head, setup.crank_ring, at)
}

test "with the ring worth making drilled, the job comes out as promised" (
  shop: Shop,
  typed: TypedJob,
) {
  job = typed.meaning() else return
  head = shop.head()
  better = ring_worth_making(head, solver.solve(head, job), shop.largest_ring) else return
  error = solver.solve(with_ring_made(head, better.setup), job).worst_error()
  expect not error.is_less_than(better.worst_error())
    and not better.worst_error().is_less_than(error)
}

type Divisions = Int where 2 <= it <= 100

test "if any new ring makes the job exact, so does the one worth making" (
  geared: GearedShop,
  count: Divisions,
) {
  (head, largest, job) = (geared.head(), geared.shop.largest_ring, Job.divisions(count))
  current = solver.solve(head, job)
  better = ring_worth_making(head, current, largest)
  after = if better is some(plan) {
    solver.solve(with_ring_made(head, plan.setup), job)
  } else {
    current
  }

  if after.is_exact() { return }

  for ring in 1..=largest {
    for plate in 0..head.plates.size {
      expect not solver.solve(with_ring(head, ring, plate), job).is_exact()
    }
  }
}

test "an exact ring has the holes that the crank's fraction of a turn needs" {
  // 12°35' is 151/108 turns of the crank.
  job = Job { cuts: 2, part: 755, whole: 21_600 }
  expect holes_for_exact(Plan { job, ratio: 40, setup: Setup(15) }) == 108
}

test "an exact ring is the first that trying every size finds" {
  for whole in 2..=48 {
    for part in 1..whole {
      for ratio in [1, 6, 40, 90] {
        var holes = 1
        while part * ratio * holes % whole != 0 { holes += 1 }
        plan = Plan { job: Job { cuts: 2, part, whole }, ratio, setup: Setup(15) }
        expect holes_for_exact(plan) == holes
      }
    }
  }
}
