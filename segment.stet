// Writes and reads one segment, which is a run of readings that are all coded in the same way.

import cursor { Cursor }
import ./column { Malformed }
import ./grid { Calibration, Grid }
import ./plain
import ./stepped { Body }

pub const max_size = 4096

const header_size = 3

// A segment's first byte is its kind's position in this list, and perhaps the flag.
pub type Kind = plain | same_steps | new_steps
const recalibration_flag: u8 = 0x80

pub type ReadingCount = Int where 1 <= it <= max_size
pub data Header { kind: Kind, size: ReadingCount, is_recalibration: Bool }

// Codes the readings in whichever way is smallest: plain, on the steps that the decoder already
// has, or on proposed ones, whose calibration has to be recorded too. A tie goes to the earlier
// way.
pub fn smallest(readings: [u64], recorded: Grid?, proposed: Grid?) -> (Kind, List<u8>) {
  require readings.size <= max_size

  claim never panics
  claim terminates

  spec chosen = Coded.of(readings, result.0, recorded, proposed)

  // The bytes are those of the kind that's named, and the decoder has what it needs to read them.
  claim chosen.kind() == result.0, result.1 == chosen.encoding()
  claim chosen.can_follow(recorded?.calibration)

  claim chosen.beats_plain(), chosen.pays_for_calibration(recorded)

  // No other way would have been smaller, so steps that pay are never passed over.
  claim chosen.does_as_well_as(recorded)
  claim if proposed is some(steps) and steps.calibration.is_valid() {
    result.1.size <= size_as(readings, :new_steps(steps))
  }

  var kind = Kind.plain, size = plain_size(readings), bytes = List<u8>()
  if recorded is some(steps) {
    trial = with_same_steps(readings, steps)
    if trial.size < size { (kind, size, bytes) = (:same_steps, trial.size, trial) }
  }

  // The decoder would refuse the whole log over a calibration that the format doesn't allow.
  if proposed is some(steps) and steps.calibration.is_valid() {
    trial = with_new_steps(readings, steps)
    if trial.size < size { (kind, bytes) = (:new_steps, trial) }
  }

  (kind, if kind == :plain { as_plain(readings) } else { bytes })
}

pub fn mark_recalibration(edit segment: [u8]) {
  require not segment.is_empty()

  claim segment == marked(old segment)

  segment[0] |= recalibration_flag
}

// Appends the next segment's readings, and returns its header. `calibration` is the last one that
// was recorded.
pub fn read(
  edit input: Cursor,
  edit calibration: Calibration?,
  edit readings: List<u64>,
) -> Header {
  spec bytes = old input.rest
  claim every coded: Coded {
    if coded.is_next(bytes, old calibration) {
      succeeds
        and result == coded.header()
        and readings == old readings + coded.readings
        and identical(calibration, coded.calibration_after(old calibration))
        and bytes == coded.encoding() + input.rest
    }
  }

  found = read_header(edit input)
  prove every coded: Coded {
    if coded.is_next(bytes, old calibration) {
      found == coded.header()
        and input.rest == bytes[header_size..]
        and input.rest.starts_with(coded.after_header())
    }
  }

  if found.kind == :new_steps { calibration = read_calibration(edit input) }

  start = readings.size
  readings.grow_by(found.size, 0)
  if found.kind == :plain {
    plain.read(edit input, edit readings[start..])
  } else {
    stepped.read(edit input, calibration else fail Malformed {}, edit readings[start..])
  }

  found
}

// Like `read`, but only checks the readings' bytes, which is many times faster.
pub fn skip(edit input: Cursor, edit calibration: Calibration?) -> Header {
  claim if succeeds { input.remaining() < old input.remaining() }

  spec bytes = old input.rest
  claim every coded: Coded {
    if coded.is_next(bytes, old calibration) {
      succeeds
        and result == coded.header()
        and identical(calibration, coded.calibration_after(old calibration))
        and bytes == coded.encoding() + input.rest
    }
  }

  found = read_header(edit input)
  prove every coded: Coded {
    if coded.is_next(bytes, old calibration) {
      found == coded.header()
        and input.rest == bytes[header_size..]
        and input.rest.starts_with(coded.after_header())
    }
  }

  if found.kind == :new_steps { calibration = read_calibration(edit input) }
  if found.kind == :plain {
    plain.skip(edit input, found.size)
  } else {
    if calibration is none { fail Malformed {} }
    stepped.skip(edit input, found.size)
  }

  found
}

fn read_header(edit input: Cursor) -> Header {
  claim every written: Header {
    if (old input.rest).starts_with(
      header_encoding(written.kind, written.size, written.is_recalibration)
    ) {
      succeeds and result == written and input.rest == (old input.rest)[header_size..]
    }
  }

  first_byte = input.u8()
  kind = Kind.all.get(first_byte & ~recalibration_flag) else fail Malformed {}
  size = ReadingCount.of(input.le16()) else fail Malformed {}
  Header { kind, size, is_recalibration: first_byte & recalibration_flag != 0 }
}

// The size of `as_plain(readings)`, which is quicker to work out than its bytes.
pub fn plain_size(readings: [u64]) -> Int {
  claim result == size_as(readings, :plain)

  header_size + plain.size(readings)
}

fn as_plain(readings: [u64]) -> List<u8> {
  require readings.size <= max_size

  claim result == Coded { readings, coding: :plain }.encoding()

  var out = header(:plain, readings.size)
  plain.write(readings, edit out)
  out
}

fn with_same_steps(readings: [u64], steps: Grid) -> List<u8> {
  require readings.size <= max_size

  claim result == Coded { readings, coding: :same_steps(steps) }.encoding()

  var out = header(:same_steps, readings.size)
  stepped.write(readings, steps, edit out)
  out
}

fn with_new_steps(readings: [u64], steps: Grid) -> List<u8> {
  require readings.size <= max_size

  claim result == Coded { readings, coding: :new_steps(steps) }.encoding()

  var out = header(:new_steps, readings.size)
  out.put_le64(steps.calibration.scale.bits())
  out.put_le64(steps.calibration.offset.bits())
  out.push(u8(Int(steps.calibration.is_single)))
  stepped.write(readings, steps, edit out)
  out
}

fn header(kind: Kind, size: Size) -> List<u8> {
  require size <= max_size

  claim result == header_encoding(kind, size, false)

  var out: List<u8> = [u8(Int(kind))]
  out.put_le16(u16(size))
  out
}

fn read_calibration(edit input: Cursor) -> Calibration {
  claim every written: Calibration {
    if written.is_valid() and (old input.rest).starts_with(calibration_encoding(written)) {
      succeeds
        and identical(result, written)
        and old input.rest == calibration_encoding(written) + input.rest
    }
  }

  scale = F64.from_bits(input.le64())
  offset = F64.from_bits(input.le64())
  precision = input.u8()
  calibration = Calibration { scale, offset, is_single: precision == 1 }
  if not calibration.is_valid() or precision > 1 { fail Malformed {} }
  calibration
}

// ## The rules on paying

// All that decides a segment's bytes.
pub spec data Coded { readings: List<u64>, coding: Coding, is_recalibration: Bool = false }
pub spec type Coding = plain | same_steps(Grid) | new_steps(Grid)

// How many bytes these readings would take as a segment, with its header.
pub spec fn size_as(readings: [u64], coding: Coding) -> Int {
  Coded { readings, coding }.encoding().size
}

pub spec fn Coded.pays(self, in_force: Grid?) -> Bool {
  @beats_plain() and @pays_for_calibration(in_force) and @does_as_well_as(in_force)
}

// Steps are used only when they beat the plain fallback.
pub spec fn Coded.beats_plain(self) -> Bool {
  @coding is :plain or size_as(@readings, @coding) < size_as(@readings, :plain)
}

// A calibration is recorded only when, with its header, it also beats the one that's in force.
pub spec fn Coded.pays_for_calibration(self, in_force: Grid?) -> Bool {
  if @coding is :new_steps(_) and in_force is some(steps) {
    size_as(@readings, @coding) < size_as(@readings, :same_steps(steps))
  }
}

// The steps in force are never passed over when they'd be smaller.
pub spec fn Coded.does_as_well_as(self, in_force: Grid?) -> Bool {
  if in_force is some(steps) {
    size_as(@readings, @coding) <= size_as(@readings, :same_steps(steps))
  }
}

// ## The format

// The segment of this kind, given the steps that `smallest` chose between.
pub spec fn Coded.of(readings: [u64], kind: Kind, recorded: Grid?, proposed: Grid?) -> Coded {
  match (kind, recorded, proposed) {
    (:same_steps, some(steps), _) => Coded { readings, coding: :same_steps(steps) }
    (:new_steps, _, some(steps)) => Coded { readings, coding: :new_steps(steps) }
    else => Coded { readings, coding: :plain }
  }
}

pub spec fn Coded.kind(self) -> Kind {
  match @coding {
    :plain => :plain
    :same_steps(_) => :same_steps
    :new_steps(_) => :new_steps
  }
}

pub spec fn Coded.calibration(self) -> Calibration? {
  match @coding {
    :plain => none
    :same_steps(steps) | :new_steps(steps) => steps.calibration
  }
}

pub spec fn Coded.header(self) -> Header {
  require 1 <= @readings.size <= max_size

  Header { kind: @kind(), size: @readings.size, is_recalibration: @is_recalibration }
}

// Whether a decoder that has this calibration in force gets the one that the segment was coded on.
pub spec fn Coded.can_follow(self, in_force: Calibration?) -> Bool {
  match @coding {
    :plain => true
    :same_steps(steps) => identical(in_force, some(steps.calibration))
    :new_steps(steps) => steps.calibration.is_valid()
  }
}

pub spec fn Coded.calibration_after(self, in_force: Calibration?) -> Calibration? {
  if @coding is :new_steps(steps) { steps.calibration } else { in_force }
}

// Whether the bytes start with this segment, and it can be read there.
pub spec fn Coded.is_next(self, bytes: [u8], in_force: Calibration?) -> Bool {
  bytes.starts_with(@encoding()) and 1 <= @readings.size <= max_size and @can_follow(in_force)
}

pub spec fn Coded.encoding(self) -> List<u8> {
  header_encoding(@kind(), @readings.size, @is_recalibration) + @after_header()
}

spec fn Coded.after_header(self) -> List<u8> {
  if @coding is :new_steps(steps) {
    calibration_encoding(steps.calibration) + @body()
  } else {
    @body()
  }
}

spec fn Coded.body(self) -> List<u8> {
  claim 64 * result.size >= @readings.size

  match @coding {
    :plain => plain.encoding(@readings)
    :same_steps(steps) | :new_steps(steps) => Body { readings: @readings, steps }.encoding()
  }
}

spec fn header_encoding(kind: Kind, size: Int, is_recalibration: Bool) -> List<u8> {
  [u8(Int(kind) + if is_recalibration { 128 } else { 0 }), u8.wrap(size), u8.wrap(size / 256)]
}

spec fn calibration_encoding(calibration: Calibration) -> List<u8> {
  float_encoding(calibration.scale)
    + float_encoding(calibration.offset)
    + [u8(Int(calibration.is_single))]
}

spec fn float_encoding(value: F64) -> List<u8> { value.bits().le_bytes() }

// The bytes from a segment's start on, once it's marked as a recalibration.
pub spec fn marked(bytes: [u8]) -> List<u8> {
  require not bytes.is_empty()

  [bytes[0] | recalibration_flag] + bytes[1..]
}

pub proof fn marking(coded: Coded) {
  claim Coded { ..coded, is_recalibration: true }.encoding() == marked(coded.encoding())
}
