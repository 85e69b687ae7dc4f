// Chooses the change gears for a job, and finds one worth getting if those that are owned won't do.
import ./head { Gear, Head, Ratio, Ring }
import ./job { Job }
import ./train { Direction, Stud, Train }

// The sizes of gear that can be suggested.
pub const smallest_new_gear = 20
pub const largest_new_gear = 127

// A train, and the ring that it goes with.
pub data Gearing { train: Train, ring: Ring }

// Returns none if no train is exact.
pub fn best_gearing(head: Head, job: Job) -> Gearing? {
  sizes = gear_sizes(head)
  var best: Gearing? = none
  for gearing in exact_gearings(head, job, spindles: sizes, shafts: sizes) {
    if gearing.is_as_good_as(best else gearing) { best = gearing }
  }

  best
}

// The smallest new gear that makes an exact train, for a job that has none now.
pub fn gear_worth_getting(head: Head, job: Job) -> Gear? {
  for gear in smallest_new_gear..=largest_new_gear {
    if is_in_exact_train(gear, head.with_gear(gear), job) { return gear }
  }

  none
}

// A gear on the stud can change places with the spindle's or the shaft's, so only those are tried.
fn is_in_exact_train(gear: Gear, head: Head, job: Job) -> Bool {
  sizes = gear_sizes(head)
  on_spindle = exact_gearings(head, job, spindles: [gear], shafts: sizes)
  on_shaft = exact_gearings(head, job, spindles: sizes, shafts: [gear])
  not (on_spindle.is_empty() and on_shaft.is_empty())
}

fn Gearing.is_as_good_as(self, other: Gearing) -> Bool {
  @rank_beside(other) <= other.rank_beside(self)
}

// What decides between two gearings, in order. Less is better.
data Rank {
  has_stud: Bool,
  plate_turns: Int,  // This is over a denominator that the two have in common.
  is_against: Bool,
  ring: Int,
  teeth: (Int, Int, Int, Int),
}

Rank is Ordered

fn Gearing.rank_beside(self, other: Gearing) -> Rank {
  stud = @train.stud
  Rank {
    has_stud: stud is not none,
    plate_turns: @train.plate_turns().part * other.train.plate_turns().whole,
    is_against: @train.direction is :against_crank,
    ring: @ring,
    teeth: (@train.spindle, stud?.driven else 0, stud?.driver else 0, @train.shaft),
  }
}

// Each exact train that begins with one of `spindles` and ends with one of `shafts`, on its
// smallest ring.
fn exact_gearings(head: Head, job: Job, spindles: [Gear], shafts: [Gear]) -> List<Gearing> {
  finder = RingFinder(head, job)
  studs = possible_studs(gear_sizes(head))
  var found = List<Gearing>()
  for spindle in spindles {
    for shaft in shafts {
      for stud in studs {
        for direction in Direction.all {
          train = Train { spindle, stud, shaft, direction }
          ring = finder.smallest_ring(train) else continue
          if train.is_made_from(head.gears) { found.push(Gearing { train, ring }) }
        }
      }
    }
  }

  found
}

fn gear_sizes(head: Head) -> List<Gear> { Set.of(head.gears).keys() }

// No stud at all, and one with each two sizes.
fn possible_studs(sizes: [Gear]) -> List<Stud?> {
  var studs: List<Stud?> = [none]
  for driven in sizes {
    for driver in sizes { studs.push(Stud { driven, driver }) }
  }

  studs
}

// There can be millions of trains, so this rules most of them out without trying each ring.
type RingFinder {
  job: Job,
  ratio: Ratio,
  rings: List<Ring>,   // Smallest first.
  factors: List<Int>,  // One of these divides the numerator of an exact train's counted turns.
}

fn RingFinder.new(head: Head, job: Job) -> RingFinder {
  rings = head.plates.flat_map(plate => plate.rings).sorted()
  var factors = List<Int>()
  for ring in rings { factors.push_unique(job.least_factor(ring)) }
  RingFinder { job, ratio: head.ratio, rings, factors }
}

// Returns none if the train isn't allowed, or isn't exact on any ring.
fn RingFinder.smallest_ring(self, train: Train) -> Ring? {
  if not train.is_allowed(@ratio) { return none }

  turns = train.counted_turns(@ratio)
  if not @factors.any(factor => turns.part % factor == 0) { return none }
  @rings.first_where(ring => train.is_exact(@job, @ratio, ring))
}
