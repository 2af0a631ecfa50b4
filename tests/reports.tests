// Helpers for the tests of what a user is told about the instrument.

import stepfinder

// Returns where recalibrations are reported, and checks the round trip on the way.
pub fn reported(readings: [u64]) -> List<Int> {
  log = stepfinder.encode(readings)
  expect stepfinder.decode(log) == readings
  stepfinder.segments(log).filter(each => each.is_recalibration).map(each => Int(each.start))
}
