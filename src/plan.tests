test "longer and shorter moves are mixed to stay near the true places" {
  // Each division is 114 2/7 holes.
  plan = Plan { job: Job.divisions(7), ratio: 40, setup: Setup(20) }
  expect plan.moves().map(move => move.crank) == [114, 115, 114, 114, 114, 115, 114]
  expect plan.error(1) == Angle { part: -2, whole: 7 * 800 }
  expect plan.worst_error() == Angle { part: 3, whole: 7 * 800 }
}

test "the worst error only counts the cuts that are made" {
  plan = Plan { job: Job { cuts: 2, part: 1, whole: 7 }, ratio: 40, setup: Setup(20) }
  expect plan.worst_error() == Angle { part: 2, whole: 7 * 800 }
}

test "a cut that's halfway between two holes goes to the later one" {
  plan = Plan { job: Job.divisions(2), ratio: 1, setup: Setup(3) }
  expect plan.moves().map(move => move.crank) == [2, 1]
}

test "going over the same slots again on purpose doesn't merge any" {
  job = Job { cuts: each(8, 21), part: 1, whole: 7 }
  expect not Plan { job, ratio: 40, setup: Setup(20) }.merges_cuts()
}

test "with gears, the holes are counted on the moving plate" {
  // The plate turns twice, so the work takes 6 turns of the crank and not 4.
  train = Train { spindle: 48, shaft: 24, direction: :against_crank }
  plan = Plan { job: Job.divisions(9), ratio: 4, setup: Setup(15), train }
  expect plan.moves() == List.filled(9, Move { crank: 10, plate: 0 })
  expect plan.is_exact() and plan.worst_error().part == 0
}
