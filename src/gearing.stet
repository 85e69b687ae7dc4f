// Chooses the change gears for a job, and finds one worth getting if those that are owned won't do.
import ./head { Gear, Head, Ratio, Ring }
import ./job { Job }
import ./train { Stud, Train }

part gearing_lemmas

// The sizes of gear that can be suggested.
pub const smallest_new_gear = 20
pub const largest_new_gear = 127

// A train, and the ring that it goes with.
pub data Gearing { train: Train, ring: Ring }

// Whether this head can be set up that way, and the job is then exact.
pub spec fn Gearing.works(self, head: Head, job: Job) -> Bool {
  @train.is_owned(head.gears)
    and head.has_ring(@ring)
    and @train.is_allowed(head.ratio)
    and @train.is_exact(job, head.ratio, @ring)
}

// The same, if the head had that ring.
pub spec fn Gearing.would_work(self, head: Head, job: Job) -> Bool {
  @train.is_owned(head.gears)
    and @train.is_allowed(head.ratio)
    and @train.is_exact(job, head.ratio, @ring)
}

pub fn best_gearing(head: Head, job: Job) -> Gearing? {
  claim if result is some(best) { best.works(head, job) }

  // No train that works is missed, and none is better.
  claim every other: Gearing {
    if other.works(head, job) { result is some(best) and best.is_preferred_to(other) }
  }

  sizes = gear_sizes(head)
  exact = exact_gearings(head, job, spindles: sizes, shafts: sizes)
  var best: Gearing? = none
  for at, gearing in exact {
    invariant every other in exact[..at] { best is some(kept) and kept.is_preferred_to(other) }

    if gearing.is_as_good_as(best else gearing) { best = gearing }
  }

  prove every other: Gearing {
    if other.works(head, job) { best is some(kept) and kept.is_preferred_to(other) }
  } by {
    owned_gears_are_listed(other.train, head.gears)
    prove covers(exact, other)
  }

  best
}

// Two gears beat four. Then come the smallest g, with the crank, the smallest ring and the smallest
// gears. A gearing counts as preferred to itself.
pub spec fn Gearing.is_preferred_to(self, other: Gearing) -> Bool {
  (ours, theirs) = (@train, other.train)
  our_turns = ours.plate_turns().part * theirs.plate_turns().whole
  their_turns = theirs.plate_turns().part * ours.plate_turns().whole
  if (ours.stud is none) != (theirs.stud is none) { return ours.stud is none }
  if our_turns != their_turns { return our_turns < their_turns }
  if ours.direction != theirs.direction { return ours.direction is :with_crank }
  if @ring != other.ring { return @ring < other.ring }
  if ours.spindle != theirs.spindle { return ours.spindle < theirs.spindle }
  if ours.stud is some(our) and theirs.stud is some(their) and our != their {
    return if our.driven != their.driven {
      our.driven < their.driven
    } else {
      our.driver < their.driver
    }
  }

  ours.shaft <= theirs.shaft
}

// The smallest ring of any size, owned or not, that's exact with the head's gears, and such a
// train.
pub fn smallest_ring_to_gear(head: Head, job: Job) -> Gearing? {
  claim if result is some(best) { best.would_work(head, job) }
  claim every other: Gearing {
    if other.would_work(head, job) { result is some(best) and best.ring <= other.ring }
  } by {
    owned_gears_are_listed(other.train, head.gears)
  }

  sizes = gear_sizes(head)
  var best: Gearing? = none
  for done, spindle in sizes {
    invariant beats_all(best, head, job, sizes[..done], sizes)

    for at, shaft in sizes {
      invariant beats_all(best, head, job, sizes[..done], sizes)
      invariant beats_all(best, head, job, [spindle], sizes[..at])

      trains = trains_between(spindle, shaft, sizes)
      best = with_smaller_ring(best, trains, head, job)
      prove every other: Gearing {
        if other.would_work(head, job)
            and other.train.spindle == spindle
            and other.train.shaft == shaft {
          best is some(kept) and kept.ring <= other.ring
        }
      } by {
        owned_gears_are_listed(other.train, head.gears)
      }
    }
  }

  best
}

// Returns `best`, unless one of these trains would work on a smaller ring.
fn with_smaller_ring(best: Gearing?, trains: [Train], head: Head, job: Job) -> Gearing? {
  claim result == best or (result is some(kept) and kept.would_work(head, job))
  claim if best is some(other) { result is some(kept) and kept.ring <= other.ring }
  claim every other: Gearing {
    if trains.has(other.train) and other.would_work(head, job) {
      result is some(kept) and kept.ring <= other.ring
    }
  }

  var smallest = best
  for train in trains {
    if not train.is_allowed(head.ratio) { continue }
    ring = train.smallest_exact_ring(job, head.ratio) else continue
    if smallest is some(kept) and kept.ring <= ring { continue }
    if train.is_made_from(head.gears) { smallest = Gearing { train, ring } }
  }

  smallest
}

// The smallest new gear that makes an exact train, for a job that has none now.
pub fn gear_worth_getting(head: Head, job: Job) -> Gear? {
  claim if result is some(gear) {
    20 <= gear <= 127 and can_be_geared(head.with_gear(gear), job)
  }

  // No gear that would help is passed over.
  claim every gear in 20..=127 {
    if can_be_geared(head.with_gear(gear), job) and not can_be_geared(head, job) {
      result is some(smallest) and smallest <= gear
    }
  }

  for gear in smallest_new_gear..=largest_new_gear {
    invariant every smaller in 20..gear {
      if can_be_geared(head.with_gear(smaller), job) { can_be_geared(head, job) }
    }

    if is_in_exact_train(gear, head.with_gear(gear), job) { return gear }
    prove every other: Gearing {
      if other.works(head.with_gear(gear), job) { other.works(head, job) }
    }
  }

  none
}

pub spec fn can_be_geared(head: Head, job: Job) -> Bool {
  any gearing: Gearing { gearing.works(head, job) }
}

// A gear on the stud can change places with the spindle's or the shaft's, so only those are tried.
fn is_in_exact_train(gear: Gear, head: Head, job: Job) -> Bool {
  claim if result { can_be_geared(head, job) }
  claim every other: Gearing {
    if other.works(head, job) and other.train.places_for(gear) > 0 { result }
  } by {
    ends_can_be_swapped(other, head, job)
    owned_gears_are_listed(other.train, head.gears)
  }

  sizes = gear_sizes(head)
  on_spindle = exact_gearings(head, job, spindles: [gear], shafts: sizes)
  on_shaft = exact_gearings(head, job, spindles: sizes, shafts: [gear])
  not (on_spindle.is_empty() and on_shaft.is_empty())
}

fn Gearing.is_as_good_as(self, other: Gearing) -> Bool {
  claim result == @is_preferred_to(other)

  @rank_beside(other) <= other.rank_beside(self)
}

// What decides between two gearings, in order. Less is better.
data Rank {
  has_stud: Bool,
  plate_turns: Int,  // This is over a denominator that the two have in common.
  is_against: Bool,
  ring: Int,
  teeth: (Int, Int, Int, Int),
}

Rank is Ordered

fn Gearing.rank_beside(self, other: Gearing) -> Rank {
  stud = @train.stud
  Rank {
    has_stud: stud is not none,
    plate_turns: @train.plate_turns().part * other.train.plate_turns().whole,
    is_against: @train.direction is :against_crank,
    ring: @ring,
    teeth: (@train.spindle, stud?.driven else 0, stud?.driver else 0, @train.shaft),
  }
}

// Each exact train that begins with one of `spindles` and ends with one of `shafts`, on its
// smallest ring.
fn exact_gearings(head: Head, job: Job, spindles: [Gear], shafts: [Gear]) -> List<Gearing> {
  claim every gearing in result { gearing.works(head, job) }
  claim covers_all(result, head, job, spindles, shafts)

  finder = RingFinder(head, job)
  sizes = gear_sizes(head)
  var found = List<Gearing>()
  for spindle in spindles {
    for at, shaft in shafts {
      invariant covers_all(found, head, job, [spindle], shafts[..at])

      trains = trains_between(spindle, shaft, sizes)
      exact = finder.exact_among(trains, head.gears)
      prove every other: Gearing {
        if other.works(head, job)
            and other.train.spindle == spindle
            and other.train.shaft == shaft {
          covers(exact, other)
        }
      } by {
        owned_gears_are_listed(other.train, head.gears)
        prove trains.has(other.train) and finder.rings.has(other.ring)
      }

      found += exact
    }
  }

  found
}

fn gear_sizes(head: Head) -> List<Gear> {
  claim every gear in head.gears { result.has(gear) }

  Set.of(head.gears).keys()
}

fn trains_between(spindle: Gear, shaft: Gear, sizes: [Gear]) -> List<Train> {
  claim every train: Train {
    if train.spindle == spindle and train.shaft == shaft and has_stud_from(train.stud, sizes) {
      result.has(train)
    }
  }

  studs = possible_studs(sizes)
  studs.map(stud => Train { spindle, stud, shaft, direction: :with_crank })
    + studs.map(stud => Train { spindle, stud, shaft, direction: :against_crank })
}

// No stud at all, and one with each two sizes.
fn possible_studs(sizes: [Gear]) -> List<Stud?> {
  claim result.has(none)
  claim every driven in sizes, driver in sizes { result.has(Stud { driven, driver }) }

  var studs: List<Stud?> = [none]
  for driven in sizes {
    for driver in sizes { studs.push(Stud { driven, driver }) }
  }

  studs
}

// There can be millions of trains, so this rules most of them out without trying each ring.
type RingFinder {
  job: Job,
  ratio: Ratio,
  rings: List<Ring>,   // Smallest first.
  factors: List<Int>,  // One of these divides the numerator of an exact train's counted turns.
}
  claim @rings.is_sorted()
  claim every ring in @rings { @factors.has(@job.least_factor(ring)) }

fn RingFinder.new(head: Head, job: Job) -> RingFinder {
  claim result.job == job and result.ratio == head.ratio
  claim every ring: Ring { result.rings.has(ring) == head.has_ring(ring) }

  rings = head.plates.flat_map(plate => plate.rings).sorted()
  var factors = List<Int>()
  for ring in rings { factors.push_unique(job.least_factor(ring)) }
  RingFinder { job, ratio: head.ratio, rings, factors }
}

fn RingFinder.exact_among(self, trains: [Train], gears: [Gear]) -> List<Gearing> {
  claim every gearing in result {
    @suits(gearing.train, gearing.ring) and gearing.train.is_owned(gears)
  }

  claim every train in trains, ring in @rings {
    if @suits(train, ring) and train.is_owned(gears) { covers(result, Gearing { train, ring }) }
  }

  var found = List<Gearing>()
  for train in trains {
    ring = @smallest_ring(train) else continue
    if train.is_made_from(gears) { found.push(Gearing { train, ring }) }
  }

  found
}

spec fn RingFinder.suits(self, train: Train, ring: Ring) -> Bool {
  @rings.has(ring) and train.is_allowed(@ratio) and train.is_exact(@job, @ratio, ring)
}

// Returns none if the train isn't allowed, or isn't exact on any ring.
fn RingFinder.smallest_ring(self, train: Train) -> Ring? {
  claim if result is some(ring) { @suits(train, ring) }
  claim every ring in @rings {
    if @suits(train, ring) { result is some(smallest) and smallest <= ring }
  } by {
    exact_trains_have_the_factor(train, @job, @ratio, ring)
  }

  if not train.is_allowed(@ratio) { return none }

  turns = train.counted_turns(@ratio)
  if not @factors.any(factor => turns.part % factor == 0) { return none }
  @rings.first_where(ring => train.is_exact(@job, @ratio, ring))
}
