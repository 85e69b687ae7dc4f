// The number theory behind `Train.smallest_possible_ring`.
part of train

// Whether the cuts are a whole number of holes apart, when these turns make one turn of the work.
spec fn Turns.fit(self, job: Job, ring: Int) -> Bool {
  job.part * @part * ring % (job.whole * @whole) == 0
}

// A ring that clears the job's denominator only has the train's left to clear.
proof fn only_the_train_is_left(turns: Turns, job: Job, for_job: Int, cleared: Int, times: Int) {
  require turns.whole > 0 and cleared > 0 and times > 0
  require job.part * turns.part * for_job == cleared * job.whole
  claim turns.fit(job, for_job * times) == (cleared * times % turns.whole == 0)
}

proof fn product_is_smallest(turns: Turns, job: Job, for_job: Int, cleared: Parts, for_train: Int) {
  require turns.part > 0 and 0 < turns.whole <= max_teeth * max_teeth and for_job > 0
  require every ring: Int {
    if ring > 0 and job.comes_round(turns.part * ring) { ring % for_job == 0 }
  }

  require job.part * turns.part * for_job == cleared * job.whole
  require for_train == turns.whole / turns.whole.gcd(cleared)
  claim for_train > 0 and turns.fit(job, for_job * for_train)
  claim every ring: Ring {
    if turns.fit(job, ring) { for_job * for_train <= ring }
  } by {
    only_the_train_is_left(turns, job, for_job, cleared, ring / for_job)
    lowest_terms(turns.whole, cleared, for_train, ring / for_job)
  }
}
