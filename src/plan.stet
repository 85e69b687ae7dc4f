// Where each cut of a job falls on a chosen ring, and the moves between the cuts.
import ./head { Ratio, Ring }
import ./job { Job }

pub data Plan { job: Job, ratio: Ratio, ring: Ring }

// The holes from one cut to the next, times `job.whole`.
fn Plan.spacing(self) -> i128 { i128(@job.part) * @ratio * @ring }

pub fn Plan.is_exact(self) -> Bool { @spacing() % @job.whole == 0 }

// Returns the holes to move after each cut.
pub fn Plan.moves(self) -> List<Int> {
  require @is_exact()

  List.filled(@job.move_count(), Int(@spacing() / @job.whole))
}
