// Where each cut of a job falls on the chosen rings, and the moves between the cuts.
// Cuts are counted from 0 here.
import ./angle { Angle }
import ./head { Ratio }
import ./job { Job }
import ./setup { Move, Setup }

pub data Plan { job: Job, ratio: Ratio, setup: Setup }

// The ticks from the first cut to the true place of this one, times `job.whole`.
fn Plan.target(self, cut: Int) -> i128 { i128(@job.part) * @ratio * @setup.ticks_per_turn * cut }

pub fn Plan.is_exact(self) -> Bool { @target(1) % @job.whole == 0 }

// The tick that's nearest a cut's true place. It's measured from the first cut and not from the one
// before, so no cut inherits another's error.
fn Plan.stop(self, cut: Int) -> Int { Int((2 * @target(cut) + @job.whole) / (2 * @job.whole)) }

// The ticks by which a cut is past its true place, times `job.whole`.
fn Plan.miss(self, cut: Int) -> i128 { i128(@stop(cut)) * @job.whole - @target(cut) }

fn Plan.miss_as_angle(self, miss: i128) -> Angle {
  Angle { part: miss, whole: i128(@job.whole) * @ratio * @setup.ticks_per_turn }
}

// How far a cut is past its true place. It's negative if the cut falls short.
pub fn Plan.error(self, cut: Int) -> Angle { @miss_as_angle(@miss(cut)) }

// How far the worst cut is from its true place.
pub fn Plan.worst_error(self) -> Angle {
  var worst: i128 = 0
  for cut in 0..@job.cuts { worst = max(worst, @miss(cut).abs()) }
  @miss_as_angle(worst)
}

// Returns the move after each cut.
pub fn Plan.moves(self) -> List<Move> {
  var moves = List<Move>()
  for cut in 0..@job.move_count() { moves.push(@setup.move(@stop(cut + 1) - @stop(cut))) }
  moves
}
