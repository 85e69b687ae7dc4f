// The rings that a job uses, and how to move any distance on them.
//
// With two rings, the crank's pin steps around one. Then the plate, carrying the crank with it,
// steps past the fixed back pin on the other. A *tick* is the smallest move that they can make
// together. On rings of 18 and 20, it's 1/180 of a turn of the crank.
import ./head { Ring, max_holes }

// Holes on each ring, with whole turns counted as holes. Backward is negative.
pub data Move { crank: Int, plate: Int }

type TicksPerTurn = Int where 1 <= it <= max_holes * max_holes

pub type Setup {
  pub readonly crank_ring: Ring,
  pub readonly plate_ring: Ring?,  // This is none if the plate is locked or geared.
  pub readonly ticks_per_turn: TicksPerTurn,
  pitches: Pitches,
}
  claim @pitches.fit(@crank_ring, @plate_ring else 1)
  claim @ticks_per_turn == @crank_ring * @pitches.crank

pub fn Setup.new(crank_ring: Ring, plate_ring: Ring? = none) -> Setup {
  claim result.crank_ring == crank_ring and result.plate_ring == plate_ring

  pitches = find_pitches(crank_ring, plate_ring else 1)
  Setup { crank_ring, plate_ring, ticks_per_turn: crank_ring * pitches.crank, pitches }
}

// The places where the plate can stop. A locked plate has one.
pub fn Setup.plate_stops(self) -> Ring { @plate_ring else 1 }

pub spec fn Setup.ring_count(self) -> Int {
  if @plate_ring is none { 1 } else { 2 }
}

pub spec fn Setup.has_rings(self, crank_ring: Int, plate_ring: Ring?) -> Bool {
  @crank_ring == crank_ring and @plate_ring == plate_ring
}

// Whether `crank / crank_ring + plate / plate_ring` turns of the crank are `part / whole` turns.
pub spec fn Setup.adds_up(self, crank: Int, plate: Int, part: Int, whole: Int) -> Bool {
  (crank * @plate_stops() + plate * @crank_ring) * whole == part * @crank_ring * @plate_stops()
}

// A tick is this many parts of a turn of the crank, out of `crank_ring * plate_stops()`.
pub spec fn Setup.tick_size(self) -> Int {
  claim @plate_stops() == result * @pitches.crank and @crank_ring == result * @pitches.plate
  claim result > 0 and @crank_ring * @plate_stops() == result * @ticks_per_turn

  @pitches.one_tick.crank * @plate_stops() + @pitches.one_tick.plate * @crank_ring
}

// Any holes at all come to a whole number of ticks.
pub spec fn Setup.ticks_in(self, crank: Int, plate: Int) -> Int {
  claim crank * @plate_stops() + plate * @crank_ring == result * @tick_size()

  crank * @pitches.crank + plate * @pitches.plate
}

// Whether some forward holes on the two rings go as far as this move.
pub spec fn Setup.can_go_forward(self, move: Move) -> Bool {
  any crank: Size, plate: Size {
    crank * @plate_stops() + plate * @crank_ring
      == move.crank * @plate_stops() + move.plate * @crank_ring
  }
}

// Returns a move of that many ticks. Both parts go forward if they can, and otherwise the plate
// goes back. Either way, the plate moves as little as it can.
pub fn Setup.move(self, ticks: Size) -> Move {
  claim @adds_up(result.crank, result.plate, ticks, @ticks_per_turn)
  claim @ticks_in(result.crank, result.plate) == ticks
  claim result.crank >= 0
  claim if @plate_ring is none { result.plate == 0 }
  claim -@plate_stops() < result.plate < @plate_stops()

  // The plate only goes back if no forward holes make the move.
  claim result.plate >= 0 or not @can_go_forward(result)
  claim every crank: Size, plate: Size {
    if @adds_up(crank, plate, ticks, @ticks_per_turn) { 0 <= result.plate <= plate }
  }

  repeated = Move { crank: ticks * @pitches.one_tick.crank, plate: ticks * @pitches.one_tick.plate }
  forward = @pitches.shift_to_crank(repeated, repeated.plate.floor_div(@pitches.crank))
  prove every crank: Size, plate: Size {
    if @adds_up(crank, plate, ticks, @ticks_per_turn) {
      forward.crank >= 0 and forward.plate <= plate
    }
  } by {
    least_plate_leaves_most_crank(self, forward, ticks, crank, plate)
  }

  move = if forward.crank >= 0 { forward } else { @pitches.shift_to_crank(forward, 1) }
  proof forward_holes_add_up(self, move, ticks)

  move
}

pub proof fn same_rings_same_ticks(setup: Setup, other: Setup) {
  require setup.has_rings(other.crank_ring, other.plate_ring)
  claim setup.ticks_per_turn == other.ticks_per_turn

  // Each one's tick is a whole number of the other's.
  prove other.tick_size()
    == setup.ticks_in(other.pitches.one_tick.crank, other.pitches.one_tick.plate)
      * setup.tick_size()
  prove setup.tick_size()
    == other.ticks_in(setup.pitches.one_tick.crank, setup.pitches.one_tick.plate)
      * other.tick_size()
  prove setup.tick_size() == other.tick_size()
}

proof fn forward_holes_add_up(setup: Setup, move: Move, ticks: Int) {
  require setup.ticks_in(move.crank, move.plate) == ticks
  claim if setup.can_go_forward(move) {
    any crank: Size, plate: Size { setup.adds_up(crank, plate, ticks, setup.ticks_per_turn) }
  }

  prove every crank: Size, plate: Size {
    if crank * setup.plate_stops() + plate * setup.crank_ring
        == move.crank * setup.plate_stops() + move.plate * setup.crank_ring {
      setup.adds_up(crank, plate, ticks, setup.ticks_per_turn)
    }
  }
}

proof fn least_plate_leaves_most_crank(
  setup: Setup,
  least: Move,
  ticks: Int,
  crank: Int,
  plate: Int,
) {
  require 0 <= least.plate < setup.pitches.crank
    and setup.ticks_in(least.crank, least.plate) == ticks
  require plate >= 0 and setup.adds_up(crank, plate, ticks, setup.ticks_per_turn)
  claim least.crank >= crank and least.plate <= plate

  // Two ways to make the same ticks differ by a whole number of trades between the rings.
  pitches = setup.pitches
  prove setup.ticks_in(crank, plate) == ticks
  trades =
    (plate - least.plate) * pitches.one_tick.crank - (crank - least.crank) * pitches.one_tick.plate
  prove plate - least.plate == trades * pitches.crank
  prove least.crank - crank == trades * pitches.plate
}

// The ticks from one hole to the next on each ring, and a move that makes a single tick.
data Pitches { crank: Int, plate: Int, one_tick: Move }

spec fn Pitches.fit(self, crank_ring: Int, plate_ring: Int) -> Bool {
  0 <= @crank <= plate_ring
    and 1 <= @plate <= crank_ring
    and crank_ring * @crank == plate_ring * @plate
    and @one_tick.crank * @crank + @one_tick.plate * @plate == 1
}

// Trades holes of the plate for the same distance on the crank, so many times.
fn Pitches.shift_to_crank(self, move: Move, times: Int) -> Move {
  Move { crank: move.crank + times * @plate, plate: move.plate - times * @crank }
}

// This is the extended Euclidean algorithm.
fn find_pitches(crank_ring: Ring, plate_ring: Int) -> Pitches {
  require 0 <= plate_ring <= max_holes
  claim result.fit(crank_ring, plate_ring)

  if plate_ring == 0 {
    return Pitches { crank: 0, plate: 1, one_tick: Move { crank: 0, plate: 1 } }
  }

  quotient = crank_ring / plate_ring
  rest = find_pitches(plate_ring, crank_ring % plate_ring)
  Pitches {
    crank: rest.plate,
    plate: rest.crank + quotient * rest.plate,
    one_tick: Move {
      crank: rest.one_tick.plate - quotient * rest.one_tick.crank,
      plate: rest.one_tick.crank,
    },
  }
}
