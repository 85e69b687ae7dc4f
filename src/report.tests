import random
import ./fixtures { brown_and_sharpe, head_with, standard_gears, without_back_pin }
import ./inspector
import ./job { finest_division }
import ./notation
import ./train { Stud }
import ./typing { GearedShop, Shop, TypedJob }

fn check_page(head: Head, job: Job, largest_ring: Ring) {
  inspector.check_page(lines(head, job, largest_ring), head, job, largest_ring)
}

test "every division up to 400 on the Brown & Sharpe plates" {
  set_time_limit(120s)
  for count in 2..=400 {
    check_page(brown_and_sharpe(), Job.divisions(count), largest_ring: 30)
  }
}

test "every division up to 400 on the Brown & Sharpe plates, with no back pin" {
  set_time_limit(120s)
  for count in 2..=400 {
    check_page(without_back_pin(brown_and_sharpe()), Job.divisions(count), largest_ring: 100)
  }
}

type Small = Int where 1 <= it <= 30
type Medium = Int where 1 <= it <= 400

test "any divisions in any small shop" (shop: Shop, more_cuts: Medium) {
  check_page(shop.head(), Job.divisions(1 + more_cuts), shop.largest_ring)
}

test "any spacing in any small shop" (shop: Shop, more_cuts: Small, part: Medium, rest: Medium) {
  check_page(shop.head(), Job { cuts: 1 + more_cuts, part, whole: part + rest }, shop.largest_ring)
}

test "the finest angles that can be typed" {
  part = each(1, finest_division / 7, finest_division / 2 + 1, finest_division - 1)
  check_page(brown_and_sharpe(), Job { cuts: 30, part, whole: finest_division }, largest_ring: 30)
}

test "any spacing that's nearly nothing, or nearly a turn" (shop: Shop, thousandths: Medium) {
  whole = 360 * 3600 * 1000
  for part in [thousandths, whole - thousandths] {
    check_page(shop.head(), Job { cuts: 3, part, whole }, shop.largest_ring)
  }
}

test "any ring that the advice names is one ring to `-r`" (needed: Ring, largest_ring: Ring) {
  page = lines(head_with([[1]], 1), Job { cuts: 2, part: 1, whole: max(needed, 2) }, largest_ring)
  summary = page.join("\n").cut_text("\n\n").0.words().map(word => "{word}")
  for at, word in summary {
    if word.starts_with("hole") { expect notation.parse_plate(summary[at - 1]).rings.size == 1 }
  }
}

fn shuffled(take head: Head, seed: u64) -> Head {
  var rng = random.new(seed), plates = head.plates, gears = head.gears
  rng.shuffle(edit plates)
  for edit plate in plates { rng.shuffle(edit plate.rings) }
  rng.shuffle(edit gears)
  Head { ..head, plates, gears }
}

test "the order in which rings are listed doesn't matter" (shop: Shop, typed: TypedJob, seed: u64) {
  job = typed.meaning() else return
  expect lines(shuffled(shop.head(), seed), job, shop.largest_ring)
    == lines(shop.head(), job, shop.largest_ring)
}

test "ties are settled the same way, however the rings are listed" {
  head = head_with([[2, 3, 4, 6, 12], [4, 6, 9, 10, 15], [5, 10, 3]], ratio: each(1, 4))
  for count in 2..=120 {
    page = lines(head, Job.divisions(count), largest_ring: 8)
    inspector.check_page(page, head, Job.divisions(count), largest_ring: 8)
    for seed in 0..4 {
      expect lines(shuffled(head, u64(seed)), Job.divisions(count), largest_ring: 8) == page
    }
  }
}

test "gears are named from the spindle to the plate" {
  train = Train { spindle: 24, shaft: 1000, direction: :with_crank }
  expect describe_train(train) == "24 on the spindle drives 1000 on the plate's shaft"
  expect describe_train(Train { ..train, stud: Stud { driven: 48, driver: 40 } })
    == "24 on the spindle drives 48 on the stud, and 40 on the stud drives 1000 on the plate's shaft"
}

test "every division up to 400 on the Brown & Sharpe plates, with the standard gears" {
  set_time_limit(120s)
  head = Head { ..brown_and_sharpe(), gears: standard_gears }
  for count in 2..=400 { check_page(head, Job.divisions(count), largest_ring: 30) }
}

test "any divisions or spacing with any few gears" (geared: GearedShop, part: Small, rest: Medium) {
  check_page(geared.head(), Job.divisions(1 + part), geared.shop.largest_ring)
  check_page(geared.head(), Job { cuts: 9, part, whole: part + rest }, geared.shop.largest_ring)
}

test "ties between trains are settled the same way, however the gears are listed" {
  set_time_limit(120s)
  rings = head_with([[4, 6], [3, 2]], ratio: each(1, 4, 9))
  head = Head { ..rings, gears: [1, 2, 2, 3, 4, 6, 12] }
  for count in 2..=60 {
    page = lines(head, Job.divisions(count), largest_ring: 8)
    inspector.check_page(page, head, Job.divisions(count), largest_ring: 8)
    for seed in 0..4 {
      expect lines(shuffled(head, u64(seed)), Job.divisions(count), largest_ring: 8) == page
    }
  }
}

fn check_short_page(head: Head, job: Job, largest_ring: Ring) {
  inspector.check_short_page(short_lines(head, job, largest_ring), lines(head, job, largest_ring))
}

test "a short page for any job in any small shop" (geared: GearedShop, typed: TypedJob) {
  job = typed.meaning() else return
  check_short_page(geared.head(), job, geared.shop.largest_ring)
  check_short_page(geared.shop.head(), job, geared.shop.largest_ring)
}

test "a short page, wherever the first different move comes" {
  // These have moves of nothing, backward moves, and cuts that are halfway between two stops.
  head = each(head_with([[4]], ratio: 1), head_with([[3, 5]], ratio: 1))
  for cuts in 2..=9 {
    for part in 1..112 {
      check_short_page(head, Job { cuts, part, whole: 112 }, largest_ring: 2)
    }
  }
}
