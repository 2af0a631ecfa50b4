// Decides where the instrument was recalibrated. The planner's grids are chosen to make the log
// small, so they can change when the instrument didn't.

import ./curve
import ./grid { Grid }
import ./inference
import ./segment

// If the two sides of a moment share more of their values than this, nothing changed there.
const max_shared = 0.75

pub type Watch {
  readings: [u64],
  // Where the steps have changed so far, in order.
  changes: List<Size> = [],
}

pub fn Watch.new(readings: [u64]) -> Watch { Watch { readings } }

// Returns the positions to report. A curve's steps change by themselves, so it has none.
pub fn Watch.recalibrations(self) -> List<Size> {
  if curve.shows_near(@readings, @changes) { [] } else { @changes }
}

// Takes note that the planner found these steps at `start`, where it had been on `earlier`.
pub fn Watch.compare_steps(edit self, start: Size, earlier: Grid, found: Grid) {
  has_changed = found.is_recalibration_of(earlier)
    and (may_be_late(earlier, found) or shared_across(@readings, start) <= max_shared)
  if has_changed { @changes.push(start) }
}

// Through a 32-bit float, the old steps can go on fitting for a while after a small change. By the
// time that they stop, the readings on both sides are the new calibration's.
fn may_be_late(earlier: Grid, found: Grid) -> Bool {
  earlier.calibration.is_single
    and (found.calibration.scale / earlier.calibration.scale).is_near(1.0, 0.1)
}

// Returns what share of the values just before `at` are also just after it, or the other way round
// if that's less.
fn shared_across(readings: [u64], at: Size) -> F64 {
  before = inference.first_changes(readings[..at].last_items(segment.max_size).reversed())
  after = inference.first_changes(readings[at..].first_items(segment.max_size))
  if before.is_empty() or after.is_empty() { return 0.0 }
  min(share_in(before, after), share_in(after, before))
}

fn share_in(values: [F64], others: [F64]) -> F64 {
  F64(values.count(value => others.has(value))) / F64(values.size)
}
