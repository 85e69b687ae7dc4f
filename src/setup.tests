test "the textbook's compound moves" {
  // 96 divisions on a 40:1 head are 5/12 of a turn each.
  expect Setup(20, 18).ticks_per_turn == 180
  expect Setup(20, 18).move(75) == Move { crank: 5, plate: 3 }

  // 69 divisions are 21/23 - 11/33.
  expect Setup(23, 33).move(440) == Move { crank: 21, plate: -11 }
}

test "on one ring, a tick is a hole" (ring: Ring, ticks: u32) {
  expect Setup(ring).ticks_per_turn == ring
  expect Setup(ring).move(ticks) == Move { crank: ticks, plate: 0 }
}

test "a move is the one that trying every plate position finds" {
  for crank_ring in 1..=12 {
    for plate_ring in 1..=12 {
      turn = crank_ring * plate_ring / crank_ring.gcd(plate_ring)
      expect Setup(crank_ring, plate_ring).ticks_per_turn == turn
      for ticks in 0..=2 * turn {
        var found = List<Move>()
        for plate in -plate_ring..=plate_ring {
          left = (ticks - plate * turn / plate_ring) * crank_ring
          if left >= 0 and left % turn == 0 { found.push(Move { crank: left / turn, plate }) }
        }

        expect found.min_by(move => (move.plate < 0, move.plate.abs()))
          == Setup(crank_ring, plate_ring).move(ticks)
      }
    }
  }
}
