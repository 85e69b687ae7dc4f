// A model machinist follows a page on a head whose worm has slack, and sees where each cut falls.
// None of this uses the program's arithmetic.
import ./fitter { Fitting }
import ./head { Head }
import ./job { Job }
import ./reader { Count, Page, is_error, is_place, read_count, read_cut }

pub const take_off_gears = "    [ ] Take off any change gears."

// Distances are in 1 / (crank_ring * plate_ring * driven) of a turn of the crank. They're what the
// hands move, and any gears turn the plate a further `drivers / driven` for each turn of the work.
type Machine {
  crank_ring: Int,
  plate_ring: Int,
  slack_degrees: Int,
  crank_numbering: Int,
  plate_numbering: Int,
  drivers: Int,
  driven: Int,
  crank_holes: Int = 0,
  plate_holes: Int = 0,
  work: Int = 0,
}

fn Machine.worm(self) -> Int {
  (@crank_holes * @plate_ring + @plate_holes * @crank_ring) * @driven
}

// The hands make those of the worm's turns that the gears don't.
fn Machine.one_turn(self, ratio: Int) -> Int {
  (ratio * @driven - @drivers) * @crank_ring * @plate_ring
}

fn Machine.obey(edit self, count: Count) {
  ring = if count.is_crank { @crank_ring } else { @plate_ring }
  edit total = if count.is_crank { @crank_holes } else { @plate_holes }
  holes = count.turns * ring + count.holes
  total += if count.is_back { -holes } else { holes }

  // The back pin stands still, so it goes backward round its ring as the plate goes forward.
  hole = if count.is_crank { total * @crank_numbering } else { -total * @plate_numbering }
  expect count.to_hole == hole.floor_mod(ring)

  // The worm pushes the work forward at once, but crosses the slack before it pulls it back.
  slack = (@slack_degrees * @crank_ring * @plate_ring * @driven).ceil_div(360)
  @work = @work.clamp(@worm(), @worm() + slack)
}

// Does all that the page says, on a head that's fitted with these gears if there are any.
pub fn follow(page: Page, head: Head, job: Job, fitting: Fitting?) {
  check_gears_at_first_crank(page, head, are_needed: fitting is not none)

  (crank_ring, plate_ring) = (page.rings()[0], page.rings().get(1) else 1)
  (drivers, driven) = fitting?.plate_turns() else (0, 1)
  machine = Machine {
    crank_ring,
    plate_ring,
    slack_degrees: head.slack,
    crank_numbering: page.way_round(crank_ring),
    plate_numbering: page.way_round(plate_ring),
    drivers,
    driven,
  }

  check_cautions(page, follow_checklist(page, head, job, machine))
}

// Whoever has gears may have left some on after another job. By the first turn of the crank, they
// have to be on just if the page needs them, or else the head jams or the cuts are wrong.
fn check_gears_at_first_crank(page: Page, head: Head, are_needed: Bool) {
  var are_on = not head.gears.is_empty()
  for line in page.preparation {
    if line.contains("[ ] Crank") { break }
    if line.contains("Fit the gears") { are_on = true }
    if line == take_off_gears { are_on = false }
    if line.contains("Lock the plate") or line.contains("seat the back pin") { expect not are_on }
  }

  expect are_on == are_needed
}

// Returns where the work was at each cut, and at the check if there is one.
fn follow_checklist(page: Page, head: Head, job: Job, take machine: Machine) -> List<Int> {
  turn = machine.one_turn(head.ratio)
  var places = List<Int>()
  for line in page.checklist {
    if read_count(line) is some(count) { machine.obey(count) }
    cut = read_cut(line) else continue

    cuts = places.size
    expect cut.number == "{cuts + 1}"
    expect is_place(i128(cuts) * job.part, job.whole, cut.place)
    expect machine.work == machine.worm()

    miss = i128(machine.work) * job.whole - i128(cuts) * job.part * turn
    expect 2 * miss.abs() <= i128(job.whole) * machine.crank_ring.gcd(machine.plate_ring)
    expect (cut.error is none) == (miss == 0)
    if cut.error is some(text) {
      expect is_error(miss.abs(), i128(job.whole) * turn, text)
      expect text.contains("past") == (miss > 0)
    }

    places.push(machine.work)
  }

  expect places.size == job.cuts
  check_slots(page, job, places, turn)

  closes = i128(job.cuts) * job.part == job.whole
  expect (page.checklist.last() else "").starts_with("[ ] Check") == closes
  if closes {
    expect machine.work == turn and machine.worm() == turn
    places.push(machine.work)
  }

  places
}

fn check_cautions(page: Page, places: [Int]) {
  var moves = List<Int>()
  for at in 1..places.size { moves.push(places[at] - places[at - 1]) }
  expect page.lines.count(line => line.contains("Don't move")) == moves.count(move => move == 0)
  expect (page.moves_differ is not none) == (moves.min() != moves.max())

  // After the last cut, only the check speaks of one.
  last_cut =
    page.checklist.find_last_where(line => read_cut(line) is not none) else panic("there are cuts")
  for line in page.checklist[last_cut + 1..] {
    expect line.contains("cut") == line.starts_with("[ ] Check")
  }
}

// The page warns just when the work ends up with fewer slots than were asked for.
fn check_slots(page: Page, job: Job, places: [Int], turn: Int) {
  wanted = Set.of(List.filled_by(job.cuts, cut => i128(cut) * job.part % job.whole))
  made = Set.of(places.map(place => place % turn))
  expect (page.warning is not none) == (made.size < wanted.size)
}
