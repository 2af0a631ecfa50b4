// Decides where the instrument was recalibrated. The planner's grids are chosen to make the log
// small, so they can change when the instrument didn't.

import ./curve
import ./grid { Grid }

pub type Watch {
  readings: [u64],
  // Where the steps have changed so far, in order.
  changes: List<Size> = [],
}

pub fn Watch.new(readings: [u64]) -> Watch { Watch { readings } }

// Returns the positions to report. A curve's steps change by themselves, so it has none.
pub fn Watch.recalibrations(self) -> List<Size> {
  if curve.shows_near(@readings, @changes) { [] } else { @changes }
}

// Takes note that the planner found these steps at `start`, where it had been on `earlier`.
pub fn Watch.compare_steps(edit self, start: Size, earlier: Grid, found: Grid) {
  if found.is_recalibration_of(earlier) { @changes.push(start) }
}
