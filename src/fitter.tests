// A model fitter tries the gears in every place, on every ring. None of this uses the program's
// arithmetic.
import ./head { Head, Plate, Ring }
import ./job { Job }

// The teeth are in the order printed, so each gear at an even place drives the next.
pub data Fitting { teeth: List<Int>, is_against: Bool, ring: Int }

// The plate's turns for one turn of the work, as a fraction. Against the crank is negative.
pub fn Fitting.plate_turns(self) -> (Int, Int) {
  var drivers = if @is_against { -1 } else { 1 }, driven = 1
  for mesh in @teeth.chunks(2) {
    drivers *= mesh[0]
    driven *= mesh[1]
  }

  (drivers, driven)
}

// The worm goes as far as the crank's holes and the plate together, so those holes are what's left
// when the plate's share is taken from the worm's.
fn Fitting.works(self, head: Head, job: Job) -> Bool {
  (drivers, driven) = @plate_turns()
  worm = i128(job.part) * head.ratio * driven
  plate = i128(job.part) * drivers
  2 * plate.abs() <= worm and (worm - plate) * @ring % (i128(job.whole) * driven) == 0
}

// Every way to take so many gears out of the box, one after another.
fn picks(box: [Int], count: Int) -> List<List<Int>> {
  if count == 0 { return [[]] }

  var ways = List<List<Int>>()
  for at, gear in box {
    for rest in picks(box[..at] + box[at + 1..], count - 1) { ways.push([gear] + rest) }
  }

  ways
}

pub fn best_fitting(head: Head, job: Job) -> Fitting? {
  rings = head.plates.flat_map(plate => plate.rings)
  var exact = List<Fitting>()
  for count in [2, 4] {
    for teeth in picks(head.gears.map(gear => Int(gear)), count) {
      for is_against in [false, true] {
        for ring in rings {
          fitting = Fitting { teeth, is_against, ring }
          if fitting.works(head, job) { exact.push(fitting) }
        }
      }
    }

    if not exact.is_empty() { break }
  }

  // Two fractions of up to a million parts that differ at all do so by a trillionth.
  exact.min_by(fitting => {
    (drivers, driven) = fitting.plate_turns()
    (drivers.abs() * 1_000_000_000_000 / driven, fitting.is_against, fitting.ring, fitting.teeth)
  })
}

pub fn smallest_gear_that_helps(head: Head, job: Job) -> Int? {
  for gear in 20..=127 {
    if best_fitting(Head { ..head, gears: head.gears + [gear] }, job) is not none { return gear }
  }

  none
}

pub fn smallest_ring_to_gear(head: Head, job: Job, largest: Ring) -> Int? {
  for ring in 1..=largest {
    drilled = Head { ..head, plates: [Plate { rings: [ring] }] }
    if best_fitting(drilled, job) is not none { return ring }
  }

  none
}
