// Helpers for the tests of what a user is told about the instrument.

import stepfinder

// Returns where recalibrations are reported, and checks the round trip on the way.
pub fn reported(readings: [u64], is_curved: Bool = false, fault_codes: [u64] = []) -> List<Int> {
  log = stepfinder.encode(readings, is_curved, fault_codes)
  expect stepfinder.decode(log) == readings
  stepfinder.segments(log).filter(each => each.is_recalibration).map(each => Int(each.start))
}

// Whether each change was reported once, within 32 readings, and nothing else was.
pub fn is_on_time(reports: [Int], changes: [Int]) -> Bool {
  reports.size == changes.size and every i, at in reports { (at - changes[i]).abs() <= 32 }
}
