// Chooses the change gears for a job. If those that are owned won't do, it finds the smallest new
// ring that they'd be exact on, and a gear worth getting.
import ./head { Gear, Head, Ratio, Ring }
import ./job { Job }
import ./train { Stud, Train }

part gearing_lemmas

// The sizes of gear that can be suggested.
pub const smallest_new_gear = 20
pub const largest_new_gear = 127

// A train, and the ring that it goes with.
pub data Gearing { train: Train, ring: Ring }

// Whether this head can be set up that way, and the job is then exact.
pub spec fn Gearing.works(self, head: Head, job: Job) -> Bool {
  head.has_ring(@ring) and @would_work(head, job)
}

// The same, if the head had that ring.
pub spec fn Gearing.would_work(self, head: Head, job: Job) -> Bool {
  @train.is_owned(head.gears)
    and @train.is_allowed(head.ratio)
    and @train.is_exact(job, head.ratio, @ring)
}

pub fn best_gearing(head: Head, job: Job) -> Gearing? {
  claim if result is some(best) { best.works(head, job) }

  // No train that works is missed, and none is better.
  claim every other: Gearing {
    if other.works(head, job) { result is some(best) and best.is_preferred_to(other) }
  } by {
    owned_gears_are_listed(other.train, head.gears)
  }

  search = Search(:best_on_owned_ring, head, job)
  search.best_between(spindles: search.sizes, shafts: search.sizes)
}

// Two gears beat four. Then come the smallest g, with the crank, the smallest ring and the smallest
// gears. A gearing counts as preferred to itself.
pub spec fn Gearing.is_preferred_to(self, other: Gearing) -> Bool {
  (ours, theirs) = (@train, other.train)
  our_turns = ours.plate_turns().part * theirs.plate_turns().whole
  their_turns = theirs.plate_turns().part * ours.plate_turns().whole
  if (ours.stud is none) != (theirs.stud is none) { return ours.stud is none }
  if our_turns != their_turns { return our_turns < their_turns }
  if ours.direction != theirs.direction { return ours.direction is :with_crank }
  if @ring != other.ring { return @ring < other.ring }
  if ours.spindle != theirs.spindle { return ours.spindle < theirs.spindle }
  if ours.stud is some(our) and theirs.stud is some(their) and our != their {
    return if our.driven != their.driven {
      our.driven < their.driven
    } else {
      our.driver < their.driver
    }
  }

  ours.shaft <= theirs.shaft
}

// The smallest ring of any size, owned or not, that's exact with the head's gears, and such a
// train.
pub fn smallest_ring_to_gear(head: Head, job: Job) -> Gearing? {
  claim if result is some(best) { best.would_work(head, job) }
  claim every other: Gearing {
    if other.would_work(head, job) { result is some(best) and best.ring <= other.ring }
  } by {
    owned_gears_are_listed(other.train, head.gears)
  }

  search = Search(:smallest_possible_ring, head, job)
  search.best_between(spindles: search.sizes, shafts: search.sizes)
}

// The smallest new gear that makes an exact train, for a job that has none now.
pub fn gear_worth_getting(head: Head, job: Job) -> Gear? {
  claim if result is some(gear) {
    20 <= gear <= 127 and can_be_geared(head.with_gear(gear), job)
  }

  // No gear that would help is passed over.
  claim every gear in 20..=127 {
    if can_be_geared(head.with_gear(gear), job) and not can_be_geared(head, job) {
      result is some(smallest) and smallest <= gear
    }
  }

  for gear in smallest_new_gear..=largest_new_gear {
    invariant every smaller in 20..gear {
      if can_be_geared(head.with_gear(smaller), job) { can_be_geared(head, job) }
    }

    if is_in_exact_train(gear, head.with_gear(gear), job) { return gear }
    prove every other: Gearing {
      if other.works(head.with_gear(gear), job) { other.works(head, job) }
    }
  }

  none
}

pub spec fn can_be_geared(head: Head, job: Job) -> Bool {
  any gearing: Gearing { gearing.works(head, job) }
}

// A gear on the stud can change places with the spindle's or the shaft's, so only those are tried.
fn is_in_exact_train(gear: Gear, head: Head, job: Job) -> Bool {
  claim if result { can_be_geared(head, job) }
  claim every other: Gearing {
    if other.works(head, job) and other.train.places_for(gear) > 0 { result }
  } by {
    ends_can_be_swapped(other, head, job)
    owned_gears_are_listed(other.train, head.gears)
  }

  search = Search(:best_on_owned_ring, head, job)
  search.best_between(spindles: [gear], shafts: search.sizes) is not none
    or search.best_between(spindles: search.sizes, shafts: [gear]) is not none
}

fn Gearing.is_as_good_as(self, other: Gearing) -> Bool {
  claim result == @is_preferred_to(other)

  @rank_beside(other) <= other.rank_beside(self)
}

// What decides between two gearings, in order. Less is better.
data Rank {
  has_stud: Bool,
  plate_turns: Int,  // This is over a denominator that the two have in common.
  is_against: Bool,
  ring: Int,
  teeth: (Int, Int, Int, Int),
}

Rank is Ordered

fn Gearing.rank_beside(self, other: Gearing) -> Rank {
  stud = @train.stud
  Rank {
    has_stud: stud is not none,
    plate_turns: @train.plate_turns().part * other.train.plate_turns().whole,
    is_against: @train.direction is :against_crank,
    ring: @ring,
    teeth: (@train.spindle, stud?.driven else 0, stud?.driver else 0, @train.shaft),
  }
}

// What a search through the head's trains looks for.
type Goal = best_on_owned_ring | smallest_possible_ring

type Search {
  goal: Goal,
  head: Head,
  job: Job,
  sizes: List<Gear>,   // Each size of gear that's owned, once.
  rings: List<Ring>,   // The owned rings, smallest first.
  factors: List<Int>,  // One of these divides `counted_turns().part` if an owned ring is exact.
}
  claim every gear in @head.gears { @sizes.has(gear) }
  claim every ring: Ring { @rings.has(ring) == @head.has_ring(ring) }
  claim @rings.is_sorted()
  claim every ring in @rings { @factors.has(@job.least_factor(ring)) }

fn Search.new(goal: Goal, head: Head, job: Job) -> Search {
  claim result.goal == goal and result.head == head and result.job == job

  rings = head.plates.flat_map(plate => plate.rings).sorted()
  var factors = List<Int>()
  for ring in rings { factors.push_unique(job.least_factor(ring)) }
  Search { goal, head, job, sizes: Set.of(head.gears).keys(), rings, factors }
}

spec fn Search.accepts(self, gearing: Gearing) -> Bool {
  match @goal {
    :best_on_owned_ring => gearing.works(@head, @job)
    :smallest_possible_ring => gearing.would_work(@head, @job)
  }
}

// Whether `best` serves the goal at least as well as the other gearing does.
spec fn Search.is_as_good(self, best: Gearing?, other: Gearing) -> Bool {
  kept = best else return false
  match @goal {
    :best_on_owned_ring => kept.is_preferred_to(other)
    :smallest_possible_ring => kept.ring <= other.ring
  }
}

// The best gearing whose train begins with one of `spindles` and ends with one of `shafts`.
fn Search.best_between(self, spindles: [Gear], shafts: [Gear]) -> Gearing? {
  claim if result is some(best) { @accepts(best) }
  claim @beats_all(result, spindles, shafts)

  studs = possible_studs(@sizes)
  var best: Gearing? = none
  for done, spindle in spindles {
    invariant @beats_all(best, spindles[..done], shafts)

    for at, shaft in shafts {
      invariant @beats_all(best, [spindle], shafts[..at])

      trains = trains_between(spindle, shaft, studs)
      best = @improve(best, trains)
      prove every other: Gearing {
        if @accepts(other) and other.train.spindle == spindle and other.train.shaft == shaft {
          @is_as_good(best, other)
        }
      } by {
        owned_gears_are_listed(other.train, @head.gears)
        prove trains.has(other.train)
      }
    }
  }

  best
}

// Returns `so_far`, unless one of these trains does better.
fn Search.improve(self, so_far: Gearing?, trains: [Train]) -> Gearing? {
  claim result == so_far or (result is some(best) and @accepts(best))
  claim every other: Gearing {
    if @is_as_good(so_far, other) or (trains.has(other.train) and @accepts(other)) {
      @is_as_good(result, other)
    }
  }

  var best = so_far
  for train in trains {
    if not train.is_allowed(@head.ratio) { continue }
    found = Gearing { train, ring: @ring_for(train) else continue }
    if best is some(kept) and @would_keep(kept, found) { continue }

    // This is the slowest test, so it comes last.
    if train.is_made_from(@head.gears) { best = found }
  }

  best
}

fn Search.would_keep(self, kept: Gearing, found: Gearing) -> Bool {
  claim result == @is_as_good(kept, found)

  match @goal {
    :best_on_owned_ring => kept.is_as_good_as(found)
    :smallest_possible_ring => kept.ring <= found.ring
  }
}

fn Search.ring_for(self, train: Train) -> Ring? {
  require train.is_allowed(@head.ratio)

  match @goal {
    :best_on_owned_ring => @smallest_owned_ring(train)
    :smallest_possible_ring => train.smallest_possible_ring(@job, @head.ratio)
  }
}

// The smallest owned ring on which the train is exact, if there is one.
fn Search.smallest_owned_ring(self, train: Train) -> Ring? {
  require train.is_allowed(@head.ratio)
  claim if result is some(ring) { @rings.has(ring) and train.is_exact(@job, @head.ratio, ring) }
  claim every ring in @rings {
    if train.is_exact(@job, @head.ratio, ring) { result is some(smallest) and smallest <= ring }
  } by {
    exact_trains_have_the_factor(train, @job, @head.ratio, ring)
  }

  // There can be millions of trains, so this rules most of them out without trying each ring.
  turns = train.counted_turns(@head.ratio)
  if not @factors.any(factor => turns.part % factor == 0) { return none }
  @rings.first_where(ring => train.is_exact(@job, @head.ratio, ring))
}

fn trains_between(spindle: Gear, shaft: Gear, studs: [Stud?]) -> List<Train> {
  claim every train: Train {
    if train.spindle == spindle and train.shaft == shaft and studs.has(train.stud) {
      result.has(train)
    }
  }

  studs.map(stud => Train { spindle, stud, shaft, direction: :with_crank })
    + studs.map(stud => Train { spindle, stud, shaft, direction: :against_crank })
}

// No stud at all, and one with each two sizes.
fn possible_studs(sizes: [Gear]) -> List<Stud?> {
  claim result.has(none)
  claim every driven in sizes, driver in sizes { result.has(Stud { driven, driver }) }

  var studs: List<Stud?> = [none]
  for driven in sizes {
    for driver in sizes { studs.push(Stud { driven, driver }) }
  }

  studs
}
