// Ways to write a log and read its reports, for the tests in this folder.

import stepfinder

// Returns where recalibrations are reported, and checks the round trip on the way.
pub fn reported(readings: [u64], is_curved: Bool = false, fault_codes: [u64] = []) -> List<Int> {
  log = stepfinder.encode(readings, is_curved, fault_codes)
  expect stepfinder.decode(log) == readings
  reports_in(log)
}

pub fn reports_in(log: [u8]) -> List<Int> {
  stepfinder.segments(log).filter(each => each.is_recalibration).map(each => Int(each.start))
}

// Whether each change was reported once, within 32 readings, and nothing else was.
pub fn is_on_time(reports: [Int], changes: [Int]) -> Bool {
  reports.size == changes.size and every i, at in reports { (at - changes[i]).abs() <= 32 }
}

// Adds the readings to an empty log, which alone is told of the instrument, and checks the round
// trip.
pub fn grown(
  readings: [u64],
  batch_size: Size,
  is_curved: Bool = false,
  fault_codes: [u64] = [],
) -> List<u8> {
  var log = stepfinder.encode([], is_curved, fault_codes)
  for batch in readings.chunks(batch_size) { stepfinder.add(edit log, batch) }
  expect stepfinder.decode(log) == readings
  log
}

// Whether the log's notes say that its instrument is curved. See FORMAT.md.
pub fn is_marked_curved(log: [u8]) -> Bool { log.starts_with("HSF2") and log[4] == 1 }

// Whether a log is encoded all at once, or grown in batches of some size.
pub type Writing = whole | in_batches(Size)

// At one reading a second, a logger that saves every minute adds batches of 60.
pub const whole_or_by_minutes = [Writing.whole, Writing.in_batches(60)]

// Writes a log in that way, and checks the round trip.
pub fn stored(readings: [u64], writing: Writing) -> List<u8> {
  if writing is :in_batches(size) { return grown(readings, size) }
  log = stepfinder.encode(readings)
  expect stepfinder.decode(log) == readings
  log
}
