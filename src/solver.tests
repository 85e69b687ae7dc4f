import ./fixtures { brown_and_sharpe, head_with, standard_gears }

test "the smallest ring that's exact is chosen" {
  for (divisions, ring) in [(2, 15), (6, 15), (7, 21), (13, 39), (98, 49), (360, 18)] {
    expect solve(brown_and_sharpe(), Job.divisions(divisions)).setup == Setup(ring)
  }
}

test "two rings are used when one won't do" {
  expect solve(brown_and_sharpe(), Job.divisions(57)).setup == Setup(19, 15)  // 7/19 + 5/15
  expect solve(brown_and_sharpe(), Job.divisions(77)).setup == Setup(21, 33)  // 9/21 + 3/33
}

test "forward moves beat a shorter count that goes backward" {
  // 5/12 is 2/3 - 1/4, and it's also 3/18 + 1/4.
  expect solve(head_with([[3, 4, 18]]), Job.divisions(96)).setup == Setup(18, 4)
}

test "rings on different plates aren't combined" {
  expect solve(head_with([[15], [19]]), Job.divisions(57)).setup == Setup(19)
}

test "with nothing exact, the closest rings are chosen" {
  expect solve(brown_and_sharpe(), Job.divisions(127)).setup.ticks_per_turn == 47 * 49
}

test "a second ring isn't used unless it gets closer" {
  just_over_half = Job { cuts: 2, part: 501, whole: 1000 }
  expect solve(head_with([[3, 2]], ratio: 1), just_over_half).setup == Setup(2)
}

test "the standard gears leave only 383 inexact, of the divisions up to 400" {
  head = Head { ..brown_and_sharpe(), gears: standard_gears }
  for count in 2..=400 {
    expect solve(head, Job.divisions(count)).is_exact() == (count != 383)
  }
}
