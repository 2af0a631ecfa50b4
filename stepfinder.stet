// Compresses one instrument's floating-point readings without losing a bit, by finding the integer
// steps behind them. FORMAT.md describes the bytes.

pub module

part proofs/stepfinder

import crc
import cursor { Cursor }
import leb128
import system
import ./archive { Archive }
import ./column
import ./copying
import ./encoder
import ./grid
import ./growth
import ./notes { Notes, has_signature }
import ./segment
import ./series { Series }

const checksum_size = 4

// Each group of a column takes two bytes or more.
const max_readings_per_byte = column.group_size / 2

// Has a `scale`, which is the size of one step, and an `offset`, which is a reading on one of them.
pub type Calibration = grid.Calibration

// A run of up to 4096 readings that are all coded in the same way.
pub data Segment {
  start: Size,                // the position of its first reading in the log
  size: Size,                 // how many readings it has
  byte_count: Int,            // what it takes in the log, with its header
  calibration: Calibration?,  // none if it's plain
  is_recalibration: Bool,     // The instrument was recalibrated here. See README.md.
}

pub type DecodeError =
  | unknown_format           // The bytes don't begin as this version's logs do.
  | bad_checksum             // The bytes were damaged or cut short, or more were added.
  | malformed                // The checksum is right, but `encode` can't have written this.
  | too_many_readings(Size)  // The log has this many, which is more than `max_readings`.

DecodeError is Shown {
  fn text(self) -> Text {
    match self {
      :unknown_format => "this isn't a stepfinder log, or it's from a later version"
      :bad_checksum => "the log is damaged or incomplete, since its checksum is wrong"
      :malformed => "the log has the right checksum, but breaks the format's rules"
      :too_many_readings(count) => "the log has {count} readings, which is more than max_readings"
    }
  }
}

// The part that was asked for isn't all in the log, which has this many readings.
pub data OutOfRange { reading_count: Size }

OutOfRange is Shown {
  fn text(self) -> Text {
    "that part isn't all in the log, which has {@reading_count} readings"
  }
}

// Compresses readings that are given as the bit patterns of 64-bit floats. Every pattern is kept,
// including a fault code in a NaN's payload.
//
// Pass `is_curved: true` if the instrument's steps change with its level, as a square-root flow
// meter's do. Its log then reports no recalibrations, not even real ones.
//
// `fault_codes` are what the instrument sends in place of a reading. Readings that have exactly
// those bits are kept too, but play no part in finding steps or recalibrations.
//
// The log remembers both choices.
pub fn encode(readings: [u64], is_curved: Bool = false, fault_codes: [u64] = []) -> List<u8> {
  claim never panics
  claim terminates

  // Each segment beats its plain fallback if it uses steps, and pays for any calibration that it
  // records, as compared with the one that the decoder has in force.
  claim any known: Notes, written: Series {
    result == log_of(known, written)
      and written.stores(readings, none)
      and known.covers(Notes { is_curved, fault_codes })
  }

  var known = Notes {}.told(is_curved, fault_codes)
  var out = head(known, readings.size)
  head_size = out.size
  found = encoder.write_segments(readings, 0, known, none, edit out)
  known.is_curved = found.is_curved
  reports = found.reports()
  prove every written: Series {
    if written.stores(readings, none) {
      written.marked(reports, written.size()).stores(readings, none)
    }
  } by {
    series.marking(written, reports)
  }

  archive.mark(edit out[head_size..], reports) catch _ { never }
  seal(edit out, head_size, known, readings.size)
  out
}

// Adds a batch of readings to the end of a log, which may be the empty one that `encode([])`
// returns. The choices are as for `encode`, and join those that the log remembers. A log that's
// refused is left as it was.
pub fn add(edit log: List<u8>, batch: [u64], is_curved: Bool = false, fault_codes: [u64] = [])
    fails DecodeError {
  claim never panics
  claim terminates
  claim if succeeds { is_sealed(old log) } else { log == old log }
  claim every known: Notes, written: Series {
    if is_log_of(old log, known, written) {
      succeeds and any now_known: Notes, grown: Series {
        log == log_of(now_known, grown)
          and growth.extends(grown, written, batch)
          and now_known.covers(known)
          and now_known.covers(Notes { is_curved, fault_codes })
      }
    }
  }

  reader = Reader.open(log)
  earlier = reader.archive()
  var known = reader.known.told(is_curved, fault_codes)
  if batch.is_empty() and known == reader.known { return }

  count = reader.count + batch.size
  var out = head(known, count)
  head_size = out.size
  known.is_curved = growth.write_segments(earlier, batch, reader.known, known, edit out) catch _ {
    fail DecodeError.malformed
  }

  // Without this step, the last claim takes a long search.
  spec body = out[head_size..]
  prove every was_known: Notes, written: Series {
    if is_log_of(log, was_known, written) {
      known.covers(was_known) and growth.is_grown_from(body, written, batch)
    }
  }

  seal(edit out, head_size, known, count)
  log = out
}

// Returns the bit patterns of all the readings. A byte can stand for up to 64 of them, so pass
// `max_readings` if the log comes from someone that you don't trust.
pub fn decode(log: [u8], max_readings: Size = system.default_decode_limit) -> List<u64>
    fails DecodeError {
  claim never panics
  claim terminates
  claim if succeeds { result.size <= max_readings and result.size <= 64 * log.size }
  claim if succeeds { is_sealed(log) }
  claim every known: Notes, written: Series {
    if is_log_of(log, known, written) and written.readings().size <= max_readings {
      succeeds and result == written.readings()
    }
  }

  var reader = Reader.open(log), readings = List<u64>()
  if reader.count > max_readings { fail :too_many_readings(reader.count) }
  readings.reserve(reader.count)
  spec var index = 0
  while reader.next(edit readings) is not none {
    invariant 0 <= index <= reader.done <= reader.count, readings.size == reader.done
    invariant every known: Notes, written: Series {
      if is_log_of(log, known, written) {
        reader.is_at(written, index) and readings == written.first(index).readings()
      }
    }

    decreases reader.count - reader.done

    spec index += 1
  }

  readings
}

// Returns `count` readings from position `start` on. It checks all of the log, but only decodes the
// segments near that part.
pub fn decode_part(log: [u8], start: Int, count: Int) -> List<u64> fails DecodeError | OutOfRange {
  claim never panics
  claim terminates
  claim if succeeds { is_sealed(log) }
  claim every known: Notes, written: Series {
    if is_log_of(log, known, written) {
      all = written.readings()
      if 0 <= start <= start + count <= all.size {
        succeeds and result == all[start..start + count]
      } else {
        fails OutOfRange(refusal) and refusal.reading_count == all.size
      }
    }
  }

  var reader = Reader.open(log), part = List<u64>()
  if start < 0 or count < 0 or count > reader.count - start {
    fail OutOfRange { reading_count: reading_count(log) }
  }

  end = start + count
  part.reserve(count)
  spec var index = 0
  loop {
    invariant 0 <= index <= reader.done <= reader.count
    invariant every known: Notes, written: Series {
      if is_log_of(log, known, written) {
        reader.is_at(written, index)
          and part == written.readings()[start..reader.done.clamp(start, end)]
      }
    }

    decreases reader.count - reader.done

    first = reader.done
    is_wanted = start - segment.max_size < first < end
    var readings = List<u64>()
    if reader.next(edit readings, is_wanted) is none { return part }
    prove every known: Notes, written: Series {
      if is_log_of(log, known, written) and is_wanted {
        readings == written.readings()[first..reader.done]
      }
    } by {
      series.splits_at(written, index)
    }

    if is_wanted and start < reader.done {
      part.extend(readings[max(start - first, 0)..min(end - first, readings.size)])
    }

    spec index += 1
  }
}

// Returns a new log of the `count` readings from position `start` on. It has the reports that fall
// in that part, lists no calibration but the original's, and remembers all that the original does,
// as well as any curve that the original's readings show.
pub fn copy_part(log: [u8], start: Int, count: Int) -> List<u8> fails DecodeError | OutOfRange {
  claim never panics
  claim terminates
  claim if succeeds { is_sealed(log) }
  claim every known: Notes, written: Series {
    if is_log_of(log, known, written) {
      if 0 <= start <= start + count <= written.readings().size {
        succeeds and any now_known: Notes, part: Series {
          result == log_of(now_known, part)
            and copying.is_part_of(part, written, start, start + count)
            and copying.may_remember(now_known, known, written, start, start + count)
        }
      } else {
        fails OutOfRange(refusal) and refusal.reading_count == written.readings().size
      }
    }
  }

  reader = Reader.open(log)
  original = reader.archive()
  if start < 0 or count < 0 or count > reader.count - start {
    fail OutOfRange { reading_count: reader.count }
  }

  known = copying.notes_for(original, reader.known, start, start + count) catch _ {
    fail DecodeError.malformed
  }

  var out = head(known, count)
  head_size = out.size
  copying.write_segments(original, start, start + count, edit out) catch _ {
    fail DecodeError.malformed
  }

  seal(edit out, head_size, known, count)
  out
}

// Returns how many readings the log has. It checks all of the log, but decodes none of it.
pub fn reading_count(log: [u8]) -> Size fails DecodeError {
  claim never panics
  claim terminates
  claim if succeeds { is_sealed(log) }
  claim every known: Notes, written: Series {
    if is_log_of(log, known, written) { succeeds and result == written.readings().size }
  }

  var reader = Reader.open(log)
  spec var index = 0
  while reader.skip() is not none {
    invariant 0 <= index <= reader.done
    invariant every known: Notes, written: Series {
      if is_log_of(log, known, written) { reader.is_at(written, index) }
    }

    decreases reader.count - reader.done

    spec index += 1
  }

  reader.count
}

// Lists how a log was stored, which shows the steps that were found and where they changed.
pub fn segments(log: [u8]) -> List<Segment> fails DecodeError {
  claim never panics
  claim terminates
  claim if succeeds { is_sealed(log) }
  claim every known: Notes, written: Series {
    if is_log_of(log, known, written) {
      succeeds and result.size == written.size() and describes(result, known, written)
    }
  }

  var reader = Reader.open(log), found = List<Segment>()
  while reader.skip() is some(each) {
    invariant every known: Notes, written: Series {
      if is_log_of(log, known, written) {
        reader.known == known
          and reader.is_at(written, found.size)
          and describes(found, known, written)
      }
    }

    decreases reader.count - reader.done

    found.push(each)
  }

  found
}

// Like `encode`, for readings that are already floats. An F64 has only one NaN, so if faults are
// told apart by their NaNs' payloads, keep the readings as bit patterns and call `encode`.
pub fn encode_floats(
  readings: [F64],
  is_curved: Bool = false,
  fault_codes: [F64] = [],
) -> List<u8> {
  claim never panics
  claim terminates

  encode(readings.map(reading => reading.bits()), is_curved, fault_codes.map(code => code.bits()))
}

// Like `add`, for readings that are already floats.
pub fn add_floats(
  edit log: List<u8>,
  batch: [F64],
  is_curved: Bool = false,
  fault_codes: [F64] = [],
) fails DecodeError {
  claim never panics
  claim terminates

  add(
    edit log,
    batch.map(reading => reading.bits()),
    is_curved,
    fault_codes.map(code => code.bits()),
  )
}

// Returns the floats that `encode_floats` was given. For a log that `encode` wrote, every NaN
// becomes the one that an F64 has, so call `decode` if their payloads matter.
pub fn decode_floats(log: [u8], max_readings: Size = system.default_decode_limit) -> List<F64>
    fails DecodeError {
  claim never panics
  claim terminates

  decode(log, max_readings).map(bits => F64.from_bits(bits))
}

// Like `decode_part`, but returns floats, as `decode_floats` does.
pub fn decode_part_floats(log: [u8], start: Int, count: Int) -> List<F64>
    fails DecodeError | OutOfRange {
  claim never panics
  claim terminates

  decode_part(log, start, count).map(bits => F64.from_bits(bits))
}

// All that comes before a log's segments.
fn head(known: Notes, count: Size) -> List<u8> {
  claim result == known.encoding() + leb128.encoding(count)

  var out = known.bytes()
  leb128.put(edit out, u64(count))
  out
}

// Finishes a log. Its head is written again, since the readings may have shown a curve.
fn seal(edit out: List<u8>, head_size: Size, known: Notes, count: Size) {
  require head_size <= out.size

  claim every written: Series {
    if (old out)[head_size..] == written.encoding() and count == written.readings().size {
      out == log_of(known, written)
    }
  }

  out.replace_range(0, head_size, head(known, count))
  out.put_le32(crc.crc32c(0, out))
}

// Goes through a log's segments. `count` is how many readings they have, and `done` how many were
// read.
type Reader {
  input: Cursor,
  known: Notes,
  count: Size,
  done: Size = 0,
  calibration: Calibration? = none,
}

fn Reader.open(log: [u8]) -> Reader fails DecodeError {
  claim every known: Notes, written: Series {
    if is_log_of(log, known, written) {
      succeeds and result.known == known and result.is_at(written, 0)
    }
  } by {
    parts_of_log(known, written)
  }

  if not has_signature(log) { fail :unknown_format }
  end = log.size - checksum_size
  if not has_signature(log[..end]) or log.load_le32(end) != crc.crc32c(0, log[..end]) {
    fail :bad_checksum
  }

  var input = cursor.new(log[..end])
  known = Notes.read(edit input) catch _ { fail DecodeError.malformed }
  count = input.varint_size() catch _ { fail DecodeError.malformed }

  // Room is reserved for this count, so a false one is refused first.
  if count > max_readings_per_byte * input.remaining() { fail :malformed }
  Reader { input, known, count }
}

// Checks and lists all of the segments, for a reader that was just opened.
fn Reader.archive(self) -> Archive fails DecodeError {
  all = Archive.of(@input.rest) catch _ { fail DecodeError.malformed }
  if all.end.start != @count { fail :malformed }
  all
}

// Checks the next segment and describes it, or returns none after the last.
fn Reader.skip(edit self) -> Segment? fails DecodeError {
  claim @known == old @known
  claim if succeeds and result is not none { old @done < @done <= @count }
  claim every written: Series, index: Int {
    if (old self).is_at(written, index) {
      succeeds and match result {
        none => index == written.size()
        some(found) => @is_at(written, index + 1) and found.describes(@known, written, index)
      }
    }
  }

  var unread = List<u64>()
  @next(edit unread, is_wanted: false)
}

// Like `skip`, but also appends the segment's readings if it's wanted.
fn Reader.next(edit self, edit readings: List<u64>, is_wanted: Bool = true) -> Segment?
    fails DecodeError {
  claim if succeeds and is_wanted { readings.size - old readings.size == @done - old @done }
  claim is_wanted or readings == old readings
  claim @known == old @known
  claim if succeeds and result is not none { old @done < @done <= @count }
  claim every written: Series, index: Int {
    if (old self).is_at(written, index) {
      succeeds and match result {
        none => index == written.size() and readings == old readings
        some(found) => @is_at(written, index + 1)
          and found.describes(@known, written, index)
          and (not is_wanted or readings == old readings + written.segments[index].readings)
      }
    }
  }

  prove every written: Series, index: Int {
    if @is_at(written, index) and index < written.size() { @is_before(written, index) }
  } by {
    series.splits_at(written, index)
  }

  if @done == @count and @input.is_at_end() { return none }

  (start, bytes_before) = (@done, @input.remaining())
  header = {
    if is_wanted {
      segment.read(edit @input, edit @calibration, edit readings)
    } else {
      segment.skip(edit @input, edit @calibration)
    }
  } catch _ {
    fail DecodeError.malformed
  }

  if header.size > @count - start { fail :malformed }
  @done += header.size
  Segment {
    start,
    size: header.size,
    byte_count: bytes_before - @input.remaining(),
    calibration: if header.kind == :plain { none } else { @calibration },
    is_recalibration: header.is_recalibration and not @known.is_curved,
  }
}

// ## The format

// Whether the log ends with the checksum of its other bytes.
internal spec fn is_sealed(log: [u8]) -> Bool {
  end = log.size - checksum_size
  end >= 0 and log.load_le32(end) == crc.crc32c_of(0, log[..end])
}

// These three say that a log is sound, and that its segments keep the rule on paying that has the
// same name in series.stet.
//
// Every log that this package writes has steps that beat plain, even with a calibration's header.
internal spec fn beats_plain(log: [u8]) -> Bool {
  any known: Notes, written: Series { is_log_of(log, known, written) and written.beats_plain() }
}

// One that was only encoded and added to also pays as compared with the calibration in force.
internal spec fn pays_in_full(log: [u8]) -> Bool {
  any known: Notes, written: Series { is_log_of(log, known, written) and written.pays_in_full() }
}

// One that began as `copied` does that too, in all but the segments that are still that copy's.
internal spec fn pays_in_full_apart_from(log: [u8], copied: [u8]) -> Bool {
  any known: Notes, written: Series, was_known: Notes, earlier: Series {
    is_log_of(log, known, written)
      and is_log_of(copied, was_known, earlier)
      and written.pays_in_full_apart_from(earlier)
  }
}

// Whether the log is sound, and says all that these notes do.
internal spec fn remembers(log: [u8], told: Notes) -> Bool {
  any known: Notes, written: Series { is_log_of(log, known, written) and known.covers(told) }
}

spec fn log_of(known: Notes, written: Series) -> List<u8> {
  opaque
  bytes = known.encoding() + leb128.encoding(written.readings().size) + written.encoding()
  bytes + crc.crc32c_of(0, bytes).le_bytes()
}

spec fn is_log_of(log: [u8], known: Notes, written: Series) -> Bool {
  log == log_of(known, written) and written.is_readable(none)
}

// Whether these are the first of the segments that were written.
spec fn describes(found: [Segment], known: Notes, written: Series) -> Bool {
  found.size <= written.size() and every i, each in found { each.describes(known, written, i) }
}

spec fn Segment.describes(self, known: Notes, written: Series, index: Int) -> Bool {
  require 0 <= index < written.size()

  coded = written.segments[index]
  @start == written.first(index).readings().size
    and @size == coded.readings.size
    and @byte_count == coded.encoding().size
    and @is_recalibration == (coded.is_recalibration and not known.is_curved)
    and match coded.coding {
      :plain => @calibration is none
      :same_steps(steps) | :new_steps(steps) => identical(@calibration, some(steps.calibration))
    }
}

// Whether `copied` lists the part of `found` from `start` to `end`. Segments begin where they did,
// apart from the first, and each has the calibration that it had or none.
internal spec fn lists_part(copied: [Segment], found: [Segment], start: Int, end: Int) -> Bool {
  (every each in copied {
    any source in found { each.comes_from(source, start, end) }
  })
    and every source in found {
      if start <= source.start < end {
        any each in copied { each.comes_from(source, start, end) }
      }
    }
}

spec fn Segment.comes_from(self, source: Segment, start: Int, end: Int) -> Bool {
  start + @start == max(source.start, start)
    and start + @start < min(source.start + source.size, end)
    and @is_recalibration == (source.is_recalibration and source.start >= start)
    and (@calibration is none or identical(@calibration, source.calibration))
}
