// Change gears from the spindle to the plate, which turn the plate while the machinist cranks. This
// is differential indexing.
import ./head { Gear, Ratio, Ring, max_teeth }
import ./job { Job, Parts, lowest_terms }

part train_lemmas

// The way that the idlers make the plate turn.
pub type Direction = with_crank | against_crank

// Two gears that turn together, between the spindle's gear and the one on the plate's shaft.
pub data Stud { driven: Gear, driver: Gear }

pub data Train { spindle: Gear, stud: Stud? = none, shaft: Gear, direction: Direction }

// `part / whole` turns for each turn of the work.
pub data Turns { part: Int, whole: Int }

pub fn Train.plate_turns(self) -> Turns {
  claim result.part == @driver_teeth() and result.whole == @driven_teeth()

  match @stud {
    none => Turns { part: @spindle, whole: @shaft }
    some(stud) => Turns { part: @spindle * stud.driver, whole: stud.driven * @shaft }
  }
}

// The crank's turns, as they're counted on the moving plate.
pub fn Train.counted_turns(self, ratio: Ratio) -> Turns {
  plate = @plate_turns()
  match @direction {
    :with_crank => Turns { ..plate, part: ratio * plate.whole - plate.part }
    :against_crank => Turns { ..plate, part: ratio * plate.whole + plate.part }
  }
}

// The plate may turn at most half as fast as the crank.
pub fn Train.is_allowed(self, ratio: Ratio) -> Bool {
  claim result == (2 * @driver_teeth() <= ratio * @driven_teeth())

  2 * @plate_turns().part <= ratio * @plate_turns().whole
}

// Whether the job's cuts are a whole number of holes apart on this ring.
pub fn Train.is_exact(self, job: Job, ratio: Ratio, ring: Ring) -> Bool {
  // If any holes at all turn the work by the spacing, it counts as exact.
  claim every holes: Int {
    if @turns_work(ratio, holes, ring, job.part, job.whole) { result }
  }

  turns = @counted_turns(ratio)
  i128(job.part) * turns.part * ring % (i128(job.whole) * turns.whole) == 0
}

// The smallest ring, owned or not, on which the job is exact. It may need too many holes to exist.
pub fn Train.smallest_possible_ring(self, job: Job, ratio: Ratio) -> Ring? {
  require @is_allowed(ratio)
  claim if result is some(ring) { @is_exact(job, ratio, ring) }
  claim every ring: Ring {
    if @is_exact(job, ratio, ring) { result is some(smallest) and smallest <= ring }
  }

  // The holes have to clear the job's denominator, and then what's left of the train's.
  turns = @counted_turns(ratio)
  for_job = try Ring.of(job.least_factor(turns.part))
  cleared = Int(i128(job.part) * turns.part * for_job / job.whole)
  for_train = turns.whole / turns.whole.gcd(cleared)
  prove job.comes_round(turns.part * for_job)
  prove job.part * turns.part * for_job == cleared * job.whole
  prove 0 < cleared <= turns.part * for_job
  proof product_is_smallest(turns, job, for_job, cleared, for_train)
  prove every ring: Ring { @is_exact(job, ratio, ring) == turns.fit(job, ring) }

  Ring.of(for_job * for_train)
}

// Whether cranking these holes turns the work `part / whole` of a turn. The worm goes as far as the
// crank goes on the plate, and as far again as the gears turn the plate, which may be backward.
pub spec fn Train.turns_work(
  self,
  ratio: Int,
  holes: Int,
  ring: Int,
  part: Int,
  whole: Int,
) -> Bool {
  // These are turns, times `ring * whole * @driven_teeth()`.
  worm = ratio * part * ring * @driven_teeth()
  crank = holes * whole * @driven_teeth()
  plate = @driver_teeth() * part * ring
  worm == if @direction is :with_crank { crank + plate } else { crank - plate }
}

spec fn Train.driver_teeth(self) -> Int { @spindle * (@stud?.driver else 1) }
spec fn Train.driven_teeth(self) -> Int { (@stud?.driven else 1) * @shaft }

// Whether there's a gear of its own for each place in the train.
pub fn Train.is_made_from(self, gears: [Gear]) -> Bool {
  claim result == @is_owned(gears)

  needed = @gears()
  prove every size in needed { needed.count_of(size) == @places_for(size) }
  prove every size in needed {
    if @is_owned(gears) { @places_for(size) <= gears.count_of(size) }
  }

  needed.all(size => needed.count(gear => gear == size) <= gears.count(gear => gear == size))
}

pub spec fn Train.is_owned(self, gears: [Gear]) -> Bool {
  every size in 1..=max_teeth { @places_for(size) <= gears.count_of(size) }
}

pub spec fn Train.places_for(self, size: Gear) -> Int {
  on_stud = if @stud is some(stud) {
    Int(stud.driven == size) + Int(stud.driver == size)
  } else {
    0
  }

  Int(@spindle == size) + on_stud + Int(@shaft == size)
}

fn Train.gears(self) -> List<Gear> {
  stud = @stud else return [@spindle, @shaft]
  [@spindle, stud.driven, stud.driver, @shaft]
}

test "a size that's used twice takes two gears" {
  stud = Stud { driven: 48, driver: 24 }
  train = Train { spindle: 24, stud, shaft: 56, direction: :with_crank }
  expect train.is_made_from([56, 24, 48, 24]) and not train.is_made_from([56, 24, 48, 48])
}

test "a plate that turns with the crank leaves fewer turns to count" {
  train = Train { spindle: 56, shaft: 24, direction: :with_crank }
  expect train.counted_turns(40) == Turns { part: 904, whole: 24 }
  expect Train { ..train, direction: :against_crank }.counted_turns(40)
    == Turns { part: 1016, whole: 24 }
}

test "the smallest possible ring is the first that trying every size finds" {
  train = Train { spindle: each(4, 9, 10), shaft: each(1, 6, 8), direction: each(Direction.all) }
  for whole in 2..=48 {
    for part in 1..whole {
      job = Job { cuts: 2, part, whole }
      var ring: Ring = 1
      while not train.is_exact(job, 40, ring) { ring += 1 }
      expect train.smallest_possible_ring(job, 40) == ring
    }
  }
}

test "the plate may turn half the ratio, and no more" {
  stud = Stud { driven: 24, driver: 48 }
  train = Train { spindle: 100, stud, shaft: 40, direction: each(Direction.all) }
  expect train.is_allowed(10) and not train.is_allowed(9)
}
