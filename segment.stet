// Writes and reads one segment, which is a run of readings that are all coded in the same way.

import cursor { Cursor }
import ./column { Malformed }
import ./grid { Calibration, Grid }
import ./plain
import ./stepped

pub const max_size = 4096

const header_size = 3

// A segment's first byte is its kind's position in this list, and perhaps the flag.
pub type Kind = plain | same_steps | new_steps
const recalibration_flag: u8 = 0x80

pub type ReadingCount = Int where 1 <= it <= max_size
pub data Header { kind: Kind, size: ReadingCount, is_recalibration: Bool }

// Codes the readings in whichever way is smallest: plain, on the steps that the decoder already
// has, or on proposed ones, whose calibration has to be recorded too. A tie goes to the earlier
// way.
pub fn smallest(readings: [u64], recorded: Grid?, proposed: Grid?) -> (Kind, List<u8>) {
  require readings.size <= max_size

  // Steps are used only when they beat the plain fallback.
  claim if result.0 != :plain { result.1.size < plain_size(readings) }

  // A calibration is recorded only when, with its header, it also beats the one that's in force.
  claim if result.0 == :new_steps and recorded is some(steps) {
    result.1.size < with_same_steps(readings, steps).size
  }

  // No other way would have been smaller, so steps that pay are never passed over.
  spec chosen_size = if result.0 == :plain { plain_size(readings) } else { result.1.size }
  claim if recorded is some(steps) { chosen_size <= with_same_steps(readings, steps).size }
  claim if proposed is some(steps) { chosen_size <= with_new_steps(readings, steps).size }

  // The bytes are those of the kind that's named.
  claim match result.0 {
    :plain => result.1 == as_plain(readings)
    :same_steps => recorded is some(steps) and result.1 == with_same_steps(readings, steps)
    :new_steps => proposed is some(steps) and result.1 == with_new_steps(readings, steps)
  }

  var kind = Kind.plain, size = plain_size(readings), bytes = List<u8>()
  if recorded is some(steps) {
    trial = with_same_steps(readings, steps)
    if trial.size < size { (kind, size, bytes) = (:same_steps, trial.size, trial) }
  }

  if proposed is some(steps) {
    trial = with_new_steps(readings, steps)
    if trial.size < size { (kind, bytes) = (:new_steps, trial) }
  }

  (kind, if kind == :plain { as_plain(readings) } else { bytes })
}

pub fn mark_recalibration(edit segment: [u8]) {
  require not segment.is_empty()

  segment[0] |= recalibration_flag
}

// Appends the next segment's readings, and returns its header. `calibration` is the last one that
// was recorded.
pub fn read(
  edit input: Cursor,
  edit calibration: Calibration?,
  edit readings: List<u64>,
) -> Header {
  first_byte = input.u8()
  kind = Kind.all.get(first_byte & ~recalibration_flag) else fail Malformed {}
  size = ReadingCount.of(input.le16()) else fail Malformed {}
  if kind == :new_steps { calibration = read_calibration(edit input) }

  start = readings.size
  readings.grow_by(size, 0)
  if kind == :plain {
    plain.read(edit input, edit readings[start..])
  } else {
    stepped.read(edit input, calibration else fail Malformed {}, edit readings[start..])
  }

  Header { kind, size, is_recalibration: first_byte & recalibration_flag != 0 }
}

// The size of `as_plain(readings)`, which is quicker to work out than its bytes.
fn plain_size(readings: [u64]) -> Int { header_size + plain.size(readings) }

fn as_plain(readings: [u64]) -> List<u8> {
  require readings.size <= max_size

  tested claim result.size == plain_size(readings)

  var out = header(:plain, readings.size)
  plain.write(readings, edit out)
  out
}

fn with_same_steps(readings: [u64], steps: Grid) -> List<u8> {
  require readings.size <= max_size

  var out = header(:same_steps, readings.size)
  stepped.write(readings, steps, edit out)
  out
}

fn with_new_steps(readings: [u64], steps: Grid) -> List<u8> {
  require readings.size <= max_size

  var out = header(:new_steps, readings.size)
  out.put_le64(steps.calibration.scale.bits())
  out.put_le64(steps.calibration.offset.bits())
  out.push(u8(Int(steps.calibration.is_single)))
  stepped.write(readings, steps, edit out)
  out
}

fn header(kind: Kind, size: Size) -> List<u8> {
  require size <= max_size

  var out: List<u8> = [u8(Int(kind))]
  out.put_le16(u16(size))
  out
}

fn read_calibration(edit input: Cursor) -> Calibration {
  scale = F64.from_bits(input.le64())
  offset = F64.from_bits(input.le64())
  precision = input.u8()
  if not (scale.is_finite() and scale > 0.0 and offset.is_finite()) or precision > 1 {
    fail Malformed {}
  }

  Calibration { scale, offset, is_single: precision == 1 }
}
