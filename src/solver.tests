import ./fixtures { brown_and_sharpe }

test "the smallest ring that's exact is chosen" {
  for (divisions, ring) in [(2, 15), (6, 15), (7, 21), (13, 39), (98, 49), (360, 18)] {
    expect solve(brown_and_sharpe(), Job.divisions(divisions))?.ring == ring
  }
}

expect solve(brown_and_sharpe(), Job.divisions(57)) is none
