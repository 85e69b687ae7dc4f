import ./fixtures { brown_and_sharpe }
import ./job { finest_division }
import ./machinist
import ./typing { Shop }

fn check_page(head: Head, job: Job, largest_ring: Ring) {
  machinist.check_page(lines(head, job, largest_ring), head, job, largest_ring)
}

test "every division up to 400 on the Brown & Sharpe plates" {
  set_time_limit(120s)
  for count in 2..=400 {
    check_page(brown_and_sharpe(), Job.divisions(count), largest_ring: 30)
  }
}

type Small = Int where 1 <= it <= 30
type Medium = Int where 1 <= it <= 400

test "any divisions in any small shop" (shop: Shop, more_cuts: Medium) {
  check_page(shop.head(), Job.divisions(1 + more_cuts), shop.largest_ring)
}

test "any spacing in any small shop" (shop: Shop, more_cuts: Small, part: Medium, rest: Medium) {
  check_page(shop.head(), Job { cuts: 1 + more_cuts, part, whole: part + rest }, shop.largest_ring)
}

test "the finest angles that can be typed" {
  part = each(1, finest_division / 7, finest_division / 2 + 1, finest_division - 1)
  check_page(brown_and_sharpe(), Job { cuts: 30, part, whole: finest_division }, largest_ring: 30)
}
