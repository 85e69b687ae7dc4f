// The steps of the proofs in gearing.stet.
part of gearing

// Whether no train with such a gear at each end serves the goal better.
spec fn Search.beats_all(self, best: Gearing?, spindles: [Gear], shafts: [Gear]) -> Bool {
  every other: Gearing {
    train = other.train
    if @accepts(other) and spindles.has(train.spindle) and shafts.has(train.shaft) {
      @is_as_good(best, other)
    }
  }
}

spec fn has_stud_from(stud: Stud?, sizes: [Gear]) -> Bool {
  if stud is some(pair) { sizes.has(pair.driven) and sizes.has(pair.driver) }
}

proof fn owned_gears_are_listed(train: Train, gears: [Gear]) {
  require train.is_owned(gears)
  claim gears.has(train.spindle) and gears.has(train.shaft)
  claim has_stud_from(train.stud, gears)
}

proof fn exact_trains_have_the_factor(train: Train, job: Job, ratio: Ratio, ring: Ring) {
  spec turns = train.counted_turns(ratio)
  claim if train.is_allowed(ratio) and train.is_exact(job, ratio, ring) {
    turns.part % job.least_factor(ring) == 0
  }

  if train.is_allowed(ratio) and train.is_exact(job, ratio, ring) {
    holes = job.part * turns.part * ring / (job.whole * turns.whole)
    division_is_unique(job.part * (ring * turns.part), job.whole, holes * turns.whole, 0)
    prove job.comes_round(ring * turns.part)
  }
}

pub proof fn preference_is_total(first: Gearing, second: Gearing) {
  claim first.is_preferred_to(second) or second.is_preferred_to(first)
  claim (first.is_preferred_to(second) and second.is_preferred_to(first)) == (first == second)
}

proof fn ends_can_be_swapped(gearing: Gearing, head: Head, job: Job) {
  require gearing.works(head, job)

  spec train = gearing.train
  claim if train.stud is some(inner) {
    stud = Stud { driven: train.shaft, driver: train.spindle }
    swapped = Train { ..train, spindle: inner.driver, stud, shaft: inner.driven }
    Gearing { ..gearing, train: swapped }.works(head, job)
  }
}
