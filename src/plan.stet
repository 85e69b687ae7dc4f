// Where each cut of a job falls on the chosen rings, and the moves between the cuts.
import ./head { Ratio }
import ./job { Job }
import ./setup { Move, Setup }

pub data Plan { job: Job, ratio: Ratio, setup: Setup }

// The ticks from one cut to the next, times `job.whole`.
fn Plan.spacing(self) -> i128 { i128(@job.part) * @ratio * @setup.ticks_per_turn }

pub fn Plan.is_exact(self) -> Bool { @spacing() % @job.whole == 0 }

// Returns the move after each cut.
pub fn Plan.moves(self) -> List<Move> {
  require @is_exact()

  List.filled(@job.move_count(), @setup.move(Int(@spacing() / @job.whole)))
}
