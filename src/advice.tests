import ./fixtures { brown_and_sharpe }
import ./job { Job }

fn advice_for(divisions: Int, largest: Ring) -> Plan? {
  head = brown_and_sharpe()
  ring_worth_making(head, solver.solve(head, Job.divisions(divisions)), largest)
}

test "the smallest ring that's exact alone comes first" {
  expect advice_for(127, largest: each(127, 300))?.setup == Setup(127)
  expect advice_for(125, largest: 200)?.setup == Setup(25)
}

test "if that's too large, a smaller one can be paired with an owned ring" {
  expect advice_for(7 * 53, largest: 371)?.setup == Setup(371)
  expect advice_for(7 * 53, largest: 370)?.setup == Setup(53, 21)
}

test "if none is exact, the closest is suggested" {
  expect advice_for(251, largest: 200)?.setup == Setup(200, 49)
}

test "a ring that gets no closer isn't suggested" { expect advice_for(127, largest: 47) is none }

test "an exact ring has the holes that the crank's fraction of a turn needs" {
  // 12°35' is 151/108 turns of the crank.
  job = Job { cuts: 2, part: 755, whole: 21_600 }
  expect holes_for_exact(Plan { job, ratio: 40, setup: Setup(15) }) == 108
}
