import ./job { Job }

test "each pin keeps its own count, in turns and holes" {
  plan = Plan { job: Job { cuts: 2, part: 1, whole: 69 }, ratio: 40, setup: Setup(33, 23) }
  expect steps(plan, 400) == [
    :cut(0),
    :count(Count { motion: :crank_forward(22), turns: 0, holes: 22, to_hole: 22 }),
    :count(Count { motion: :plate_back(28), turns: 1, holes: 5, to_hole: 18 }),
    :count(Count { motion: :plate_take_up(26), turns: 1, holes: 3, to_hole: 21 }),
    :cut(1),
  ]
}

test "a full circle ends with a check, even if the last move is nothing" {
  turn = Step.count(Count { motion: :crank_forward(1), turns: 1, holes: 0, to_hole: 0 })
  expect steps(Plan { job: Job.divisions(2), ratio: 1, setup: Setup(1) }, 90)
    == [:cut(0), turn, :cut(1), :stay, :check]
}
