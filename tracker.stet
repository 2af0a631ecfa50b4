// Follows an instrument's steps through its readings, a piece at a time, and finds where it was
// recalibrated. It never sees a fault code that was named.
//
// A change becomes a report by passing these tests, in this order:
// 1. The planner finds other steps than the tracked ones (`next_piece`), and they're convincing and
//    aren't a filled gap's (`take_in`).
// 2. They're another calibration, and not the same one measured again (`Watch.compare_steps`).
//    Where decimals hide a change from the planner, `Watch.look_ahead` does both of these instead.
// 3. A moving level can't explain the change (drift.stet).
// 4. The log has no curve: none was said, and none shows around any of its changes, including those
//    that drift explains. curve.stet looks for one, and arc_check.stet checks it.
// 5. In a log that's added to, enough readings follow the change and earlier batches didn't rule it
//    out (ripening.stet). The settled readings are then searched for a curve too (context.stet).

import ./grid { Grid }
import ./inference
import ./planner
import ./segment { Kind }
import ./watch { Watch }
import ./writer { Trial }

// Readings that are planned as one segment, and the steps that they're on.
pub data Piece { start: Size, end: Size, steps: Grid? }

pub type Tracker {
  pub readonly watch: Watch,
  // Where the next piece starts.
  pub readonly at: Size = 0,
  // The grid that the instrument is believed to be on. It may not have paid, as steps of 0.5 don't,
  // since plain does as well on those. A change to or from such steps is still a recalibration.
  tracked: Grid? = none,
  // The last of the planner's grids that paid. The writer may have recorded loose steps in its
  // place, but reports mustn't depend on that.
  paid: Grid? = none,
}
  claim @at <= @watch.readings.size, @watch.is_at(@at)

pub fn Tracker.new(readings: [u64], is_curved: Bool) -> Tracker {
  Tracker { watch: Watch.new(readings, is_curved) }
}

// No piece crosses the end of the context, or the first segment to be written would only be what's
// left of one.
pub fn Tracker.next_piece(edit self, context_size: Size) -> Piece {
  require @at < @watch.readings.size

  claim never panics
  claim terminates
  claim @at == old @at, @is_next(result), @goes_on_from(old self)

  (readings, start) = (@watch.readings, @at)
  if @tracked is some(steps) and planner.has_outlived(readings[start..], steps) {
    (@tracked, @paid) = (none, none)
  }

  plan = planner.next(readings[start..@watch.limit()], @tracked)
  if plan.steps is some(steps) { @watch.look_ahead(start, start + plan.size, steps) }
  end = min(start + plan.size, @watch.limit())
  Piece {
    start,
    end: if start < context_size { min(end, context_size) } else { end },
    steps: plan.steps,
  }
}

// Moves past the next piece. Returns whether the steps changed at its start, and drift can't
// explain it. Pass any `trial` of just its readings, which may save coding them again.
pub fn Tracker.follow(edit self, piece: Piece, trial: Trial?) -> Bool {
  proved require @is_next(piece)

  claim never panics
  claim terminates
  claim @at == piece.end, @goes_on_from(old self)

  if piece.steps is some(found) {
    @take_in(@watch.readings[piece.start..piece.end], found, trial)
  }

  is_recalibrated = @watch.is_recalibrated_at(piece.start)

  // The old steps may still seem to fit, and the change mustn't be reported again when they stop.
  if @watch.arrive_at(piece.end) { @tracked = none }
  @at = piece.end
  is_recalibrated
}

pub fn Tracker.has_seen_curve(self) -> Bool {
  require @at == @watch.readings.size

  @watch.has_seen_curve()
}

// Takes in the steps that were found for the next piece, which has these readings.
fn Tracker.take_in(edit self, readings: [u64], found: Grid, trial: Trial?) {
  require readings.size <= segment.max_size, @at < @watch.readings.size

  kind = @kind_as_planned(readings, found, trial)
  if kind == :new_steps { @paid = found }
  if not @is_convincing(found, kind) or @is_filled_gap(readings, found) { return }
  if @tracked is some(earlier) { @watch.compare_steps(@at, earlier, found) }
  @track(found, kind)
}

// How these readings would be coded in a log that had no fault codes or loose steps.
fn Tracker.kind_as_planned(self, readings: [u64], found: Grid, trial: Trial?) -> Kind {
  require readings.size <= segment.max_size

  if trial is some(made) and made.recorded == @paid and made.proposed == found { return made.kind }

  // Steps that have paid once are followed in the same way whether or not plain beats them here.
  if found == @paid { :same_steps } else { segment.smallest(readings, @paid, found).0 }
}

// A few odd values can fit a grid by chance, so one that didn't pay has to be sure. And if the
// steps that last paid beat finer ones, those only took in some strays.
fn Tracker.is_convincing(self, found: Grid, kind: Kind) -> Bool {
  match kind {
    :new_steps => true
    :plain => found.is_sure
    :same_steps => found.is_sure and not (@paid is some(kept) and kept.is_coarser_than(found))
  }
}

// A historian may fill a gap with a straight line, which has steps of its own. They aren't those of
// an instrument that has been irregular so far.
fn Tracker.is_filled_gap(self, readings: [u64], found: Grid) -> Bool {
  @tracked is some(earlier)
    and earlier.is_sure
    and earlier != found
    and inference.is_ramp(readings, found)
}

fn Tracker.track(edit self, found: Grid, kind: Kind) {
  // Rounded readings with no steps say nothing about the instrument.
  if @tracked is some(earlier) and found.is_last_digit_of(earlier) { return }

  // Nor do a few readings that keep to every second step. If more do, that's a change from these.
  if @tracked is some(earlier)
      and earlier.is_sure
      and found.is_coarser_than(earlier)
      and found.is_in_ratio_to(earlier)
      and not found.is_recalibration_of(earlier) {
    return
  }

  // If the grid that paid did as well, following the other would only propose it again and again.
  is_known = kind == :same_steps and @paid is some(kept) and not found.is_recalibration_of(kept)
  @tracked = if is_known { @paid } else { found }
}

// ## What callers rely on

pub spec fn Tracker.is_next(self, piece: Piece) -> Bool {
  piece.start == @at and @at < piece.end <= min(@watch.limit(), @at + segment.max_size)
}

// Whether it has the same readings as before, and hasn't forgotten a curve.
pub spec fn Tracker.goes_on_from(self, earlier: Tracker) -> Bool {
  @watch.readings == earlier.watch.readings and (@watch.is_curved or not earlier.watch.is_curved)
}
