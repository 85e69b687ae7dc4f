import ./fixtures { brown_and_sharpe, head_with }
import ./job { finest_division }
import ./machinist

fn check_page(head: Head, job: Job, largest_ring: Ring) {
  machinist.check_page(lines(head, job, largest_ring), head, job, largest_ring)
}

test "every division up to 400 on the Brown & Sharpe plates" {
  set_time_limit(120s)
  for count in 2..=400 {
    check_page(brown_and_sharpe(), Job.divisions(count), largest_ring: 30)
  }
}

type Small = Int where 1 <= it <= 30
type Medium = Int where 1 <= it <= 400
type SmallPlate = List<Small> where 1 <= it.size <= 4
type SmallPlates = List<SmallPlate> where 1 <= it.size <= 3

data Shop { plates: SmallPlates, ratio: Small, slack: Medium, largest_ring: Small }

fn Shop.check(self, job: Job) {
  plates = @plates.map(rings => rings.map(ring => Ring(ring)))
  check_page(Head { ..head_with(plates, @ratio), slack: @slack }, job, @largest_ring)
}

test "any divisions in any small shop" (shop: Shop, more_cuts: Medium) {
  shop.check(Job.divisions(1 + more_cuts))
}

test "any spacing in any small shop" (shop: Shop, more_cuts: Small, part: Medium, rest: Medium) {
  shop.check(Job { cuts: 1 + more_cuts, part, whole: part + rest })
}

test "the finest angles that can be typed" {
  part = each(1, finest_division / 7, finest_division / 2 + 1, finest_division - 1)
  check_page(brown_and_sharpe(), Job { cuts: 30, part, whole: finest_division }, largest_ring: 30)
}
