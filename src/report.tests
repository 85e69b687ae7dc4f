// A model machinist reads the printed page and follows it on a head whose worm has slack. What
// happens is compared with a search of every hole. None of this uses the program's arithmetic.
import ./fixtures { brown_and_sharpe, head_with }

fn numbers_in(line: Str) -> List<F64> {
  var spaced = ""
  for char in line.chars {
    spaced.push_char(if char.is_digit() or char == '.' { char } else { ' ' })
  }

  spaced.words().filter_map(word => word.trim_suffix(".").to_float())
}

fn integers_in(line: Str) -> List<Int> {
  numbers_in(line).map(number => number.to_int() else panic("a printed number fits an Int"))
}

// Reads an angle such as 1°02'03.4" or 3.4".
fn seconds_in(text: Str) -> F64 {
  if text.contains("under 0.1") { return 0.0 }

  var seconds = 0.0
  for number in numbers_in(text) { seconds = seconds * 60.0 + number }
  seconds
}

fn is_printed_as(part: Int, whole: Int, text: Str) -> Bool {
  (F64(part) / F64(whole) * 1_296_000.0 - seconds_in(text)).abs() < 0.050_001
}

// Distances are in 1 / (crank_ring * plate_ring) of a turn of the crank.
type Machine {
  crank_ring: Int,
  plate_ring: Int,
  slack_degrees: Int,
  crank_holes: Int = 0,
  plate_holes: Int = 0,
  work: Int = 0,
}

fn Machine.worm(self) -> Int { @crank_holes * @plate_ring + @plate_holes * @crank_ring }

// Follows a line such as "Plate back 1 turn + 5 holes, to hole 18".
fn Machine.obey(edit self, line: Str) {
  (motion, some(landing)) = line.cut(',') else panic("a motion says where it ends")
  is_crank = motion.contains("Crank")
  ring = if is_crank { @crank_ring } else { @plate_ring }
  edit total = if is_crank { @crank_holes } else { @plate_holes }
  for term in motion.split('+') {
    holes = integers_in(term)[0] * if term.contains("turn") { ring } else { 1 }
    total += if motion.contains("back") { -holes } else { holes }
  }

  expect integers_in(landing) == [total.floor_mod(ring)]

  // The worm pushes the work forward at once, but crosses the slack before it pulls it back.
  slack = (@slack_degrees * @crank_ring * @plate_ring).ceil_div(360)
  @work = @work.clamp(@worm(), @worm() + slack)
}

fn follow_checklist(page: [Text], head: Head, job: Job, take machine: Machine) {
  turn = head.ratio * machine.crank_ring * machine.plate_ring
  var cuts = 0
  for line in page {
    if line.contains(", to hole") { machine.obey(line) }
    if not line.starts_with("[ ] Cut") { continue }

    place = line.strip_prefix("[ ] Cut {cuts + 1} at ") else panic("the cuts are in order")
    (wanted, error) = place.cut('(')
    expect is_printed_as(cuts * job.part % job.whole, job.whole, wanted)
    expect machine.work == machine.worm()

    miss = machine.work * job.whole - cuts * job.part * turn
    expect 2 * miss.abs() <= job.whole * machine.crank_ring.gcd(machine.plate_ring)
    expect (error is none) == (miss == 0)
    if error is some(text) {
      expect is_printed_as(miss.abs(), job.whole * turn, text)
      expect text.contains("past") == (miss > 0)
    }

    cuts += 1
  }

  expect cuts == job.cuts
  closes = job.cuts * job.part == job.whole
  expect page[page.size - 1].starts_with("[ ] Check") == closes
  if closes { expect machine.work == turn }
}

// The worst error as a fraction of a turn, when each cut uses the best of every pair of holes.
fn least_error(head: Head, job: Job, first: Int, second: Int) -> (Int, Int) {
  crank_turn = first * second
  var is_stop = List.filled(crank_turn, false)
  for a in 0..first {
    for b in 0..second { is_stop[(a * second + b * first) % crank_turn] = true }
  }

  var worst = 0
  for cut in 0..job.cuts {
    wanted = cut * job.part * head.ratio * crank_turn
    var before = wanted / job.whole, after = wanted / job.whole + 1
    while not is_stop[before % crank_turn] { before -= 1 }
    while not is_stop[after % crank_turn] { after += 1 }
    worst = max(worst, min(wanted - before * job.whole, after * job.whole - wanted))
  }

  (worst, job.whole * head.ratio * crank_turn)
}

fn is_less(a: (Int, Int), b: (Int, Int)) -> Bool { a.0 * b.1 < b.0 * a.1 }

fn check_advice(page: [Text], head: Head, job: Job, current: (Int, Int), largest_ring: Ring) {
  owned = head.plates.flat_map(plate => plate.rings)
  var best = current
  if page.find_where(line => line.starts_with("Ring worth making")) is some(at) {
    rings = integers_in(page[at])
    expect rings[0] <= largest_ring and rings[1..].all(ring => owned.has(ring))
    best = least_error(head, job, rings[0], rings.get(1) else 1)
    expect is_less(best, current)
    expect page[at].ends_with("It would be exact.") == (best.0 == 0)
    if best.0 > 0 {
      expect is_printed_as(best.0, best.1, page[at + 1].cut('"').0)
    }
  }

  for ring in 1..=largest_ring {
    for partner in owned {
      expect not is_less(least_error(head, job, ring, partner), best)
    }
  }
}

fn check_page(head: Head, job: Job, largest_ring: Ring) {
  page = lines(head, job, largest_ring)
  rings = integers_in(page[1])
  expect head.plates.any(plate => rings.all(ring => plate.rings.has(ring)))

  crank_ring = rings[0]
  plate_ring = rings.get(1) else 1
  follow_checklist(page, head, job, Machine { crank_ring, plate_ring, slack_degrees: head.slack })

  error = least_error(head, job, crank_ring, plate_ring)
  for plate in head.plates {
    for first in plate.rings {
      if rings.size == 2 { expect is_less(error, least_error(head, job, first, 1)) }
      for second in plate.rings {
        expect not is_less(least_error(head, job, first, second), error)
      }
    }
  }

  expect page[1].starts_with("Exact") == (error.0 == 0)
  if error.0 > 0 {
    expect is_printed_as(error.0, error.1, page[2])
    check_advice(page, head, job, error, largest_ring)
  }
}

test "every division up to 400 on the Brown & Sharpe plates" {
  set_time_limit(120s)
  for count in 2..=400 {
    check_page(brown_and_sharpe(), Job.divisions(count), largest_ring: 30)
  }
}

type Small = Int where 1 <= it <= 30
type Medium = Int where 1 <= it <= 400
type SmallPlate = List<Small> where 1 <= it.size <= 4
type SmallPlates = List<SmallPlate> where 1 <= it.size <= 3

data Shop { plates: SmallPlates, ratio: Small, slack: Medium, largest_ring: Small }

fn Shop.check(self, job: Job) {
  plates = @plates.map(rings => rings.map(ring => Ring(ring)))
  check_page(Head { ..head_with(plates, @ratio), slack: @slack }, job, @largest_ring)
}

test "any divisions in any small shop" (shop: Shop, more_cuts: Medium) {
  shop.check(Job.divisions(1 + more_cuts))
}

test "any spacing in any small shop" (shop: Shop, more_cuts: Small, part: Medium, rest: Medium) {
  shop.check(Job { cuts: 1 + more_cuts, part, whole: part + rest })
}
