// Where each cut of a job falls on the chosen rings, and the moves between the cuts.
// Cuts are counted from 0 here.
import ./angle { Angle }
import ./head { Ratio, max_holes, max_ratio, max_teeth }
import ./job { Job, finest_division, max_cuts }
import ./setup { Move, Setup, same_rings_same_ticks }
import ./train { Train, Turns }

part plan_lemmas

// Gears go with one ring, and are only used when that's exact.
pub data Plan { job: Job, ratio: Ratio, setup: Setup, train: Train? = none }
  where if train is some(fitted) {
    setup.plate_ring is none
      and fitted.is_allowed(ratio)
      and fitted.is_exact(job, ratio, setup.crank_ring)
  }

// The turns of the crank that turn the work once, as they're counted on the plate.
pub fn Plan.turns(self) -> Turns {
  claim never panics
  claim if @train is none { result.part == @ratio and result.whole == 1 }
  claim 1 <= result.whole <= max_teeth * max_teeth
  claim 1
    <= result.part
    <= min((max_ratio + 1) * max_teeth * max_teeth, 2 * max_ratio * result.whole)

  @train?.counted_turns(@ratio) else Turns { part: @ratio, whole: 1 }
}

// The cuts' true places are `part / whole` ticks apart.
data Spacing { part: SpacingPart, whole: SpacingWhole }
  where part <= whole * (max_ratio * max_holes * max_holes)

// These follow from the limits on a job and a head. They spare each cut a check for overflow.
const max_whole = i128(finest_division) * max_teeth * max_teeth
type Cut = Int where 0 <= it <= max_cuts
type SpacingPart = i128 where 0 <= it <= max_whole * (max_ratio + 1) * max_holes
type SpacingWhole = i128 where 1 <= it <= max_whole

fn Plan.spacing(self) -> Spacing {
  claim never panics
  claim result.part == @parts_apart() and result.whole == @tick_parts()

  proof spacing_fits(self)
  turns = @turns()
  Spacing {
    part: i128(@job.part) * turns.part * @setup.ticks_per_turn,
    whole: i128(@job.whole) * turns.whole,
  }
}

pub fn Plan.is_exact(self) -> Bool {
  claim result == @has_whole_ticks()

  @spacing().part % @spacing().whole == 0
}

// The tick that's nearest a cut's true place. It's measured from the first cut and not from the one
// before, so no cut inherits another's error.
fn Spacing.stop(self, cut: Cut) -> Int {
  claim never panics
  claim result == rounded(@part, @whole, cut)

  // With four large gears, twice the product wouldn't fit an i128.
  Int((@part * cut + @whole / 2) / @whole)
}

// The ticks by which a cut is past its true place, times `whole`.
fn Spacing.miss(self, cut: Cut) -> i128 {
  claim never panics
  claim result == rounded(@part, @whole, cut) * @whole - @part * cut

  i128(@stop(cut)) * @whole - @part * cut
}

fn Plan.miss_as_angle(self, miss: i128) -> Angle {
  Angle { part: miss, whole: i128(@job.whole) * @turns().part * @setup.ticks_per_turn }
}

// How far a cut is past its true place. It's negative if the cut falls short.
pub fn Plan.error(self, cut: Int) -> Angle {
  require 0 <= cut <= @job.cuts
  claim never panics
  claim result.whole == @job.whole * @turns().part * @setup.ticks_per_turn
  claim result.part == @tick_offset(cut, @nearest_tick(cut))

  @miss_as_angle(@spacing().miss(cut))
}

// How far the worst cut is from its true place.
pub fn Plan.worst_error(self) -> Angle {
  claim never panics
  claim result.whole == @job.whole * @turns().part * @setup.ticks_per_turn
  claim @is_worst_gap(result.part, @job.cuts)

  spacing = @spacing()
  prove @tick_gap(0, @nearest_tick(0)) == 0
  var worst: i128 = 0
  for cut in 1..@job.cuts { worst = max(worst, spacing.miss(cut).abs()) }

  @miss_as_angle(worst)
}

pub spec fn Plan.is_as_close_as(self, other: Plan) -> Bool {
  @worst_error().is_at_most(other.worst_error())
}

// Whether two cuts that are meant for different places fall in the same one, on any turn.
pub fn Plan.merges_cuts(self) -> Bool {
  require @train is none
  claim result == any cut in 0..@job.cuts, earlier in 0..cut {
    @made_at(cut) == @made_at(earlier) and @meant_for(cut) != @meant_for(earlier)
  }

  spacing = @spacing()
  var wanted_at = Map<Int, i128>()
  for cut in 0..@job.cuts {
    invariant every done in 0..cut {
      wanted_at.get(@made_at(done)) is some(wanted) and wanted == @meant_for(done)
    }

    invariant every tick, wanted in wanted_at {
      any done in 0..cut { tick == @made_at(done) and wanted == @meant_for(done) }
    }

    tick = spacing.stop(cut) % (@ratio * @setup.ticks_per_turn)
    wanted = i128(cut) * @job.part % @job.whole
    prove tick == @made_at(cut) and wanted == @meant_for(cut)
    if wanted_at.get_or_insert(tick, wanted) != wanted { return true }
  }

  false
}

// Where a cut is made, in ticks, and its true place, in `job.whole`ths. Both leave out whole turns.
spec fn Plan.made_at(self, cut: Int) -> Int {
  @nearest_tick(cut) % (@ratio * @setup.ticks_per_turn)
}

spec fn Plan.meant_for(self, cut: Int) -> Int { cut * @job.part % @job.whole }

// Returns the move after each cut.
pub fn Plan.moves(self) -> List<Move> {
  // Every cut is reached.
  claim result.size == @job.move_count() and result.size >= @job.cuts - 1

  // A full set of divisions totals one turn of the work.
  claim if @job.is_full_circle() {
    @setup.adds_up(crank_total(result), plate_total(result), @turns().part, @turns().whole)
  }

  // Errors never build up: no holes are nearer to a cut than those that the moves lead to.
  claim every cut in 0..=result.size {
    @is_nearest(cut, crank_total(result[..cut]), plate_total(result[..cut]))
  }

  // A plan that's called exact puts every cut in its true place.
  claim if @is_exact() {
    every cut in 0..=result.size {
      @gap(cut, crank_total(result[..cut]), plate_total(result[..cut])) == 0
    }
  }

  // An exact plan makes the same move every time.
  claim if @is_exact() {
    every move in result { move == result[0] }
  }

  // Each cut's error is how far the moves really leave it from its true place, and on which side.
  claim every cut in 0..=result.size {
    @is_off_by(@error(cut), cut, crank_total(result[..cut]), plate_total(result[..cut]))
  }

  // The plate only goes back in a move that no forward holes can make.
  claim every move in result { move.plate >= 0 or not @setup.can_go_forward(move) }

  // A locked plate never moves, and no move takes any other a whole turn.
  claim every move in result {
    if @setup.plate_ring is some(ring) { -ring < move.plate < ring } else { move.plate == 0 }
  }

  spacing = @spacing()
  var moves = List<Move>()
  for cut in 0..@job.move_count() {
    invariant moves.size == cut
    invariant every done in 0..=cut { @ticks_after(moves[..done]) == @nearest_tick(done) }
    invariant if @has_whole_ticks() {
      every move in moves { move == @setup.move(spacing.stop(1)) }
    }

    proof exact_stops_are_even(self, cut)
    moves.push(@setup.move(spacing.stop(cut + 1) - spacing.stop(cut)))
  }

  prove every cut in 0..=moves.size {
    @is_nearest(cut, crank_total(moves[..cut]), plate_total(moves[..cut]))
      and if @has_whole_ticks() {
        @gap(cut, crank_total(moves[..cut]), plate_total(moves[..cut])) == 0
      }
  } by {
    nearest_tick_is_nearest(self, cut, crank_total(moves[..cut]), plate_total(moves[..cut]))
  }

  prove every cut in 0..=moves.size {
    @is_off_by(@error(cut), cut, crank_total(moves[..cut]), plate_total(moves[..cut]))
  } by {
    errors_agree(self, @error(cut), cut, crank_total(moves[..cut]), plate_total(moves[..cut]))
  }

  proof circle_closes(self, crank_total(moves), plate_total(moves))

  moves
}

pub spec fn crank_total(moves: [Move]) -> Int { moves.sum(move => move.crank) }
pub spec fn plate_total(moves: [Move]) -> Int { moves.sum(move => move.plate) }

// A true place can be between two ticks, so it's measured in this many parts of a tick.
spec fn Plan.tick_parts(self) -> Int { @job.whole * @turns().whole }

// How far these holes are past a cut's true place, in turns of the crank, times `tick_parts` and
// the sizes of both rings. It doesn't mention ticks, so it can't share a mistake about them.
spec fn Plan.offset(self, cut: Int, crank: Int, plate: Int) -> Int {
  reached = (crank * @setup.plate_stops() + plate * @setup.crank_ring) * @tick_parts()
  wanted = cut * @job.part * @turns().part * @setup.crank_ring * @setup.plate_stops()
  reached - wanted
}

pub spec fn Plan.gap(self, cut: Int, crank: Int, plate: Int) -> Int {
  max(@offset(cut, crank, plate), -@offset(cut, crank, plate))
}

// Whether these holes leave the work that far past a cut's true place.
pub spec fn Plan.is_off_by(self, error: Angle, cut: Int, crank: Int, plate: Int) -> Bool {
  error.part * @job.whole * @turns().part * @setup.crank_ring * @setup.plate_stops()
    == @offset(cut, crank, plate) * error.whole
}

pub spec fn Plan.is_nearest(self, cut: Int, crank: Int, plate: Int) -> Bool {
  every other_crank: Int, other_plate: Int {
    @gap(cut, crank, plate) <= @gap(cut, other_crank, other_plate)
  }
}

// Whether `worst` is the furthest that any of the first `cuts` cuts is from its true place.
spec fn Plan.is_worst_gap(self, worst: Int, cuts: Int) -> Bool {
  (every cut in 0..cuts { @tick_gap(cut, @nearest_tick(cut)) <= worst })
    and any cut in 0..cuts { @tick_gap(cut, @nearest_tick(cut)) == worst }
}

// Whether the cuts are a whole number of ticks apart.
pub spec fn Plan.has_whole_ticks(self) -> Bool { @parts_apart() % @tick_parts() == 0 }

// The worst error is the largest of the cuts' errors.
pub proof fn worst_error_is_the_largest(plan: Plan) {
  spec worst = plan.worst_error()
  claim every cut in 0..plan.job.cuts {
    plan.error(cut).whole == worst.whole and -worst.part <= plan.error(cut).part <= worst.part
  }

  claim any cut in 0..plan.job.cuts {
    max(plan.error(cut).part, -plan.error(cut).part) == worst.part
  }
}

// A plan is exact just when it has no error.
pub proof fn exact_has_no_error(plan: Plan) {
  claim plan.worst_error().part >= 0
  claim plan.has_whole_ticks() == (plan.worst_error().part == 0)

  prove plan.has_whole_ticks() == (plan.tick_gap(1, plan.nearest_tick(1)) == 0)
  prove every cut in 0..plan.job.cuts {
    if plan.has_whole_ticks() { plan.tick_gap(cut, plan.nearest_tick(cut)) == 0 }
  } by {
    whole_ticks_never_miss(plan, cut)
  }
}

// The error only depends on which rings are used.
pub proof fn same_rings_same_error(plan: Plan, other: Plan) {
  require plan.job == other.job and plan.ratio == other.ratio and plan.train == other.train
  require plan.setup.has_rings(other.setup.crank_ring, other.setup.plate_ring)
  claim plan.worst_error() == other.worst_error()
  claim plan.has_whole_ticks() == other.has_whole_ticks()

  same_rings_same_ticks(plan.setup, other.setup)
}

// If any holes at all make the spacing, forward or backward, the plan counts as exact.
pub proof fn exact_holes_are_found(plan: Plan, crank: Int, plate: Int) {
  claim if plan.setup.adds_up(crank, plate, plan.job.part * plan.turns().part, plan.tick_parts()) {
    plan.has_whole_ticks()
  }

  if plan.setup.adds_up(crank, plate, plan.job.part * plan.turns().part, plan.tick_parts()) {
    // These holes end in the true place, so the tick that they come to does too.
    offsets_agree(plan, 1, crank, plate)
    prove plan.tick_offset(1, plan.setup.ticks_in(crank, plate)) == 0
  }
}
