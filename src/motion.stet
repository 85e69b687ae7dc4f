// What the hands do to make a move. The worm has slack, so the work is only in its place after a
// forward motion.
import ./head { Ring, Slack }
import ./setup { Move, Setup }

pub type Motion =
  | crank_forward(holes: Int)
  | plate_forward(holes: Int)
  | plate_back(holes: Int)
  | plate_take_up(holes: Int)  // Forward again, after going too far back on purpose.

pub spec fn Motion.crank_holes(self) -> Int {
  if self is :crank_forward(holes) { holes } else { 0 }
}

pub spec fn Motion.plate_holes(self) -> Int {
  match self {
    :crank_forward(_) => 0
    :plate_forward(holes) | :plate_take_up(holes) => holes
    :plate_back(holes) => -holes
  }
}

// The holes to count, whichever way the motion goes.
pub spec fn Motion.holes(self) -> Int {
  match self {
    :crank_forward(holes) | :plate_forward(holes) | :plate_back(holes) | :plate_take_up(holes) =>
      holes
  }
}

pub fn motions(move: Move, setup: Setup, slack: Slack) -> List<Motion> {
  require move.crank >= 0

  // Whatever goes backward, the next motion is forward by at least the slack.
  claim every at, motion in result {
    if motion.crank_holes() < 0 or motion.plate_holes() < 0 {
      at + 1 < result.size and result[at + 1].plate_holes() * 360 >= slack * setup.plate_stops()
    }
  }

  // Only a backward move has a backward motion, and what follows it is the take-up.
  claim every at, motion in result {
    if motion is :plate_back(_) {
      move.plate < 0 and at + 1 < result.size and result[at + 1] is :plate_take_up(_)
    }
  }

  // A move of the crank alone leaves the plate untouched.
  claim if move.plate == 0 {
    every motion in result { motion is :crank_forward(_) }
  }

  // It doesn't overshoot by a hole more than the slack needs.
  claim every motion in result {
    if motion is :plate_take_up(holes) { (holes - 1) * 360 < slack * setup.plate_stops() }
  }

  // Each motion goes the way that its name says.
  claim every motion in result { motion.holes() > 0 }

  // Taking up the slack doesn't change where the move ends.
  claim result.sum(motion => motion.crank_holes()) == move.crank
  claim result.sum(motion => motion.plate_holes()) == move.plate

  var needed = List<Motion>()
  if move.crank > 0 { needed.push(:crank_forward(move.crank)) }
  if move.plate > 0 { needed.push(:plate_forward(move.plate)) }
  if move.plate < 0 {
    overshoot = slack_holes(slack, setup.plate_stops())
    needed.push(:plate_back(overshoot - move.plate))
    needed.push(:plate_take_up(overshoot))
  }

  needed
}

fn slack_holes(slack: Slack, ring: Ring) -> Int { (slack * ring).ceil_div(360) }

test "a backward move overshoots by the slack, rounded up to a whole hole" {
  move = Move { crank: 21, plate: -11 }
  expect motions(move, Setup(23, 33), 90)
    == [:crank_forward(21), :plate_back(20), :plate_take_up(9)]
  expect motions(move, Setup(23, 33), 1) == [:crank_forward(21), :plate_back(12), :plate_take_up(1)]
}

test "slack that's a whole number of holes isn't rounded up" {
  expect motions(Move { crank: 2, plate: -1 }, Setup(3, 20), 90)
    == [:crank_forward(2), :plate_back(6), :plate_take_up(5)]
}

test "a forward move has no extra motions" {
  expect motions(Move { crank: 5, plate: 3 }, Setup(20, 18), 90)
    == [:crank_forward(5), :plate_forward(3)]
  expect motions(Move { crank: 0, plate: 3 }, Setup(20, 18), 90) == [:plate_forward(3)]
  expect motions(Move { crank: 0, plate: 0 }, Setup(20, 18), 90).is_empty()
}
