// What the machinist wants cut.

pub const max_cuts = 1_000_000

// Angles are read in trillionths of a second of arc, and this many make a turn.
pub const finest_division = 360 * 3600 * 1_000_000_000_000

pub type CutCount = Int where 2 <= it <= max_cuts
pub type Parts = Int where 1 <= it <= finest_division

// Evenly spaced cuts, each of which is `part / whole` of a turn of the work past the one before.
pub data Job { cuts: CutCount, part: Parts, whole: Parts } where part < whole

pub fn Job.divisions(count: CutCount) -> Job {
  claim result.cuts == count and result.is_full_circle()

  Job { cuts: count, part: 1, whole: count }
}

// Whether one more move after the last cut completes one turn, and so comes back to the first.
pub fn Job.is_full_circle(self) -> Bool {
  claim result == (@cuts * @part == @whole)

  i128(@cuts) * @part == @whole
}

// A full circle ends with a move back to the first cut, which shows up any miscount.
pub fn Job.move_count(self) -> Int {
  claim @cuts - 1 <= result <= @cuts
  claim (result == @cuts) == (@cuts * @part == @whole)

  if @is_full_circle() { @cuts } else { @cuts - 1 }
}

expect Job { cuts: 12, part: 30, whole: 360 }.is_full_circle()
expect not Job { cuts: 11, part: 30, whole: 360 }.is_full_circle()
expect not Job { cuts: 24, part: 30, whole: 360 }.is_full_circle()
