// A model searcher tries every hole of every choice of rings. A choice is a list of the crank's
// ring and any ring for the back pin. None of this uses the program's arithmetic.
import ./head { Head, Ring }
import ./job { Job }

// A worst error of `size / crank_turn` turns of the crank, times the job's `whole`.
pub data Worst { size: i128, crank_turn: Int }

pub fn Worst.is_less(self, other: Worst) -> Bool {
  @size * other.crank_turn < other.size * @crank_turn
}

// One turn of the work, in the units of `size`.
pub fn Worst.one_turn(self, head: Head, job: Job) -> i128 {
  i128(job.whole) * head.ratio * @crank_turn
}

// The worst error when each cut uses the best of every pair of holes.
pub fn least_error(head: Head, job: Job, rings: [Int]) -> Worst {
  (first, second) = (rings[0], rings.get(1) else 1)
  crank_turn = first * second
  var is_stop = List.filled(crank_turn, false)
  for a in 0..first {
    for b in 0..second { is_stop[(a * second + b * first) % crank_turn] = true }
  }

  var size: i128 = 0
  for cut in 0..job.cuts {
    wanted = i128(cut) * job.part * head.ratio * crank_turn
    var before = Int(wanted / job.whole), after = before + 1
    while not is_stop[before % crank_turn] { before -= 1 }
    while not is_stop[after % crank_turn] { after += 1 }
    size = max(size, min(wanted - i128(before) * job.whole, i128(after) * job.whole - wanted))
  }

  Worst { size, crank_turn }
}

// The backward moves, the holes to count, the plate's ring and the crank's.
pub type Effort = (Int, Int, Int, Int)

pub fn effort(head: Head, job: Job, rings: [Int]) -> Effort {
  (first, second) = (rings[0], rings.get(1) else 1)
  closes = i128(job.cuts) * job.part == job.whole
  pitch = first.gcd(second)
  var backward = 0, holes = 0, reached = 0
  for cut in 1..job.cuts + if closes { 1 } else { 0 } {
    wanted = i128(cut) * job.part * head.ratio * first * second
    place = Int((2 * wanted / pitch + job.whole) / (2 * job.whole)) * pitch
    distance = place - replace(edit reached, place)

    // The plate goes forward if it can, and otherwise back, by as few holes as will do.
    var plate = 0, overshoot = 0
    while (distance - plate * first) % second != 0 { plate += 1 }
    if plate * first > distance {
      backward += 1
      plate -= second / pitch
      while overshoot * 360 < head.slack * second { overshoot += 1 }
    }

    holes += (distance - plate * first) / second % first
    holes += (plate.abs() + overshoot) % second + overshoot % second
  }

  (backward, holes, second, first)
}

// The choices that share the smallest worst error, in the order given.
fn closest(head: Head, job: Job, choices: [List<Int>]) -> List<List<Int>> {
  var best = List<List<Int>>(), least = least_error(head, job, choices[0])
  for rings in choices {
    error = least_error(head, job, rings)
    if least.is_less(error) { continue }
    if error.is_less(least) { best.clear() }
    best.push(rings)
    least = error
  }

  best
}

// Every owned ring alone, and with a back pin, beside each ring of its plate. Of those that get
// closest, it's one ring if that will do, and then the least effort.
pub fn best_owned_rings(head: Head, job: Job) -> List<Int> {
  var choices = List<List<Int>>()
  for plate in head.plates {
    for first in plate.rings {
      choices.push([first])
      for second in plate.rings {
        if head.has_back_pin { choices.push([first, second]) }
      }
    }
  }

  var best = closest(head, job, choices)
  if best.any(rings => rings.size == 1) { best.retain(rings => rings.size == 1) }
  best.min_by(rings => effort(head, job, rings)) else panic("a head has a ring")
}

// Every new ring alone, and then, with a back pin, beside each owned ring. Of those that get
// closest, it's the first.
pub fn best_new_rings(head: Head, job: Job, largest_ring: Ring) -> List<Int> {
  var choices = List<List<Int>>()
  for ring in 1..=largest_ring { choices.push([ring]) }
  for ring in 1..=largest_ring {
    for partner in head.plates.flat_map(plate => plate.rings).sorted() {
      if head.has_back_pin { choices.push([ring, partner]) }
    }
  }

  closest(head, job, choices)[0]
}

pub fn has_exact_ring(head: Head, job: Job) -> Bool {
  head.plates.any(plate => plate.rings.any(ring => least_error(head, job, [ring]).size == 0))
}

// The crank's turns for each cut, in lowest terms, need as many holes as their denominator.
pub fn holes_needed(head: Head, job: Job) -> i128 {
  var common = i128(job.part) * head.ratio, rest = i128(job.whole)
  while rest != 0 { rest = replace(edit common, rest) % rest }
  job.whole / common
}
