// What the machinist wants cut.

part job_lemmas

pub const max_cuts = 1_000_000

// Angles are read in trillionths of a second of arc, and this many make a turn.
pub const finest_division = 360 * 3600 * 1_000_000_000_000

pub type CutCount = Int where 2 <= it <= max_cuts
pub type Parts = Int where 1 <= it <= finest_division

// Evenly spaced cuts, each of which is `part / whole` of a turn of the work past the one before.
pub data Job { cuts: CutCount, part: Parts, whole: Parts } where part < whole

pub fn Job.divisions(count: CutCount) -> Job {
  claim result.cuts == count and result.is_full_circle()

  Job { cuts: count, part: 1, whole: count }
}

// Whether one more move after the last cut completes one turn, and so comes back to the first.
pub fn Job.is_full_circle(self) -> Bool {
  claim result == (@cuts * @part == @whole)

  i128(@cuts) * @part == @whole
}

// A full circle ends with a move back to the first cut, which shows up any miscount.
pub fn Job.move_count(self) -> Int {
  claim @cuts - 1 <= result <= @cuts
  claim (result == @cuts) == (@cuts * @part == @whole)

  if @is_full_circle() { @cuts } else { @cuts - 1 }
}

// Whether so many spacings come to a whole number of turns.
pub spec fn Job.comes_round(self, spacings: Int) -> Bool { @part * spacings % @whole == 0 }

// One ring is exact when its holes times the ratio come round. Given either of those numbers, this
// is the least that the other can be, and the others that will do are its multiples.
pub fn Job.least_factor(self, known: Parts) -> Int {
  claim result > 0
  claim every factor: Int {
    if factor > 0 { @comes_round(known * factor) == (factor % result == 0) }
  }

  divisions = @whole / @whole.gcd(@part)
  least = divisions / divisions.gcd(known)
  prove every factor: Int {
    if factor > 0 { @comes_round(known * factor) == (factor % least == 0) }
  } by {
    factors_are_multiples(self, known, divisions, least, factor)
  }

  least
}

expect Job { cuts: 12, part: 30, whole: 360 }.is_full_circle()
expect not Job { cuts: 11, part: 30, whole: 360 }.is_full_circle()
expect not Job { cuts: 24, part: 30, whole: 360 }.is_full_circle()
expect Job.divisions(96).least_factor(40) == 12
expect Job.divisions(96).least_factor(18) == 16
