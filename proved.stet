// The rules that take more than one public call to state. Each is proved for every input, and
// whatever the caller says of the instrument.

import crc
import ./notes { Notes }
import ./segment
import ./stepfinder {
  OutOfRange, Segment, beats_plain, copy_part, decode, decode_floats, decode_part, encode,
  encode_floats, pays_in_full, pays_in_full_apart_from, reading_count, remembers, segments,
}

// Every reading comes back with its original bits.
pub proof fn readings_come_back(readings: [u64], is_curved: Bool, codes: [u64]) {
  claim if encode(readings, is_curved, codes) returns log { decode(log) == readings }
}

pub proof fn floats_come_back(readings: [F64], is_curved: Bool, codes: [F64]) {
  claim if encode_floats(readings, is_curved, codes) returns log {
    identical(decode_floats(log), readings)
  }
}

// A segment that's listed with steps is smaller than its plain fallback, and any other is that
// size.
pub proof fn steps_beat_plain(readings: [u64], is_curved: Bool, codes: [u64]) {
  claim if encode(readings, is_curved, codes) returns log {
    every each in segments(log) {
      each.start + each.size <= readings.size and {
        fallback = segment.size_as(readings[each.start..each.start + each.size], :plain)
        if each.calibration is none {
          each.byte_count == fallback
        } else {
          each.byte_count < fallback
        }
      }
    }
  }
}

// However the readings defeat the search for steps, a segment is hardly larger than they are raw.
pub proof fn segments_hardly_grow(readings: [u64], is_curved: Bool, codes: [u64]) {
  claim if encode(readings, is_curved, codes) returns log {
    every each in segments(log) { each.byte_count <= 8 * each.size + each.size / 64 + 5 }
  }
}

// Floats whose instrument was said to be curved never have a report. For bit patterns, that follows
// from `encoding_starts_a_log` and `a_remembered_curve_is_never_reported`.
pub proof fn a_curve_in_floats_is_never_reported(readings: [F64], codes: [F64]) {
  claim if encode_floats(readings, true, codes) returns log {
    every each in segments(log) { not each.is_recalibration }
  }
}

// Two logs that differ in just one byte are never both accepted, so such damage is always refused.
pub proof fn a_changed_byte_is_refused(log: [u8], damaged: [u8], at: Size) {
  require at < log.size, damaged.size == log.size
  require every i in 0..log.size { (damaged[i] != log[i]) == (i == at) }

  claim if decode(log) succeeds { decode(damaged) fails and segments(damaged) fails }

  // Each of the other calls claims that it only accepts a sealed log.
  claim if stepfinder.is_sealed(log) { not stepfinder.is_sealed(damaged) }

  end = log.size - 4
  if at < end { crc.crc32c_shows_change(0, log[..end], at, damaged[at]) }
}

// ## Grown logs
//
// `encode` gives a log that `beats_plain`, and `add` and `copy_part` preserve that. So the rules
// that require it hold however a log was grown or copied. `add` also preserves `pays_in_full`, and
// for a log that was copied, `pays_in_full_apart_from`.

// A claim can't edit a log, so this adds to a copy.
fn added(log: [u8], batch: [u64], told: Notes) -> List<u8> {
  var grown = copy log
  stepfinder.add(edit grown, batch, told.is_curved, told.fault_codes)
  grown
}

pub proof fn encoding_starts_a_log(readings: [u64], told: Notes) {
  claim if encode(readings, told.is_curved, told.fault_codes) returns log {
    beats_plain(log) and pays_in_full(log) and remembers(log, told)
  }
}

// A batch comes back after the earlier readings.
pub proof fn added_readings_come_back(log: [u8], batch: [u64], told: Notes) {
  require beats_plain(log)

  claim if added(log, batch, told) returns grown {
    beats_plain(grown) and decode(grown) == decode(log) + batch
  }
}

pub proof fn added_segments_pay(log: [u8], batch: [u64], told: Notes) {
  require pays_in_full(log)

  claim beats_plain(log)
  claim if added(log, batch, told) returns grown { pays_in_full(grown) }
}

// A log that was ever copied begins as its latest copy. From then on, only the segments that are
// still that copy's are excepted, however many batches are added.
pub proof fn paying_starts_again(copied: [u8]) {
  require beats_plain(copied)

  claim pays_in_full_apart_from(copied, copied)
}

pub proof fn segments_added_to_a_copy_pay(log: [u8], copied: [u8], batch: [u64], told: Notes) {
  require pays_in_full_apart_from(log, copied)

  claim if added(log, batch, told) returns grown { pays_in_full_apart_from(grown, copied) }

  stepfinder.adding_after(copied)
}

pub proof fn parts_come_back(log: [u8], start: Int, count: Int) {
  require beats_plain(log)

  claim reading_count(log) == decode(log).size
  claim if 0 <= start <= start + count <= decode(log).size {
    decode_part(log, start, count) == decode(log)[start..start + count]
  } else {
    decode_part(log, start, count) fails OutOfRange(refusal)
      and refusal.reading_count == decode(log).size
  }
}

// A log keeps what it was told, and what it's told now.
pub proof fn nothing_is_forgotten(log: [u8], earlier: Notes, batch: [u64], told: Notes) {
  require remembers(log, earlier)

  claim if added(log, batch, told) returns grown {
    remembers(grown, earlier) and remembers(grown, told)
  }
}

pub proof fn a_remembered_curve_is_never_reported(log: [u8]) {
  require remembers(log, Notes { is_curved: true })

  claim every each in segments(log) { not each.is_recalibration }
}

// A report that 10,000 readings follow never moves or goes, except for a curve.
pub proof fn a_settled_report_stays(log: [u8], index: Size, batch: [u64], told: Notes) {
  require beats_plain(log)

  claim if added(log, batch, told) returns grown {
    if segments(log).get(index) is some(report)
        and report.is_recalibration
        and report.start + 10_000 <= reading_count(log) {
      remembers(grown, Notes { is_curved: true })
        or (segments(grown).get(index) is some(same)
          and same.is_recalibration
          and same.start == report.start)
    }
  }
}

// ## Copies

// A copy gives back just the part's readings, and is refused just where reading the part is.
pub proof fn copied_readings_come_back(log: [u8], start: Int, count: Int) {
  require beats_plain(log)

  claim if 0 <= start <= start + count <= decode(log).size {
    part = copy_part(log, start, count)
    beats_plain(part) and decode(part) == decode(log)[start..start + count]
  } else {
    copy_part(log, start, count) fails OutOfRange(refusal)
      and refusal.reading_count == decode(log).size
  }
}

pub proof fn a_copy_lists_its_part(log: [u8], start: Int, count: Int) {
  require beats_plain(log)

  claim if copy_part(log, start, count) returns part {
    stepfinder.lists_part(segments(part), segments(log), start, start + count)
  }

  stepfinder.listing_parts(start, start + count)
}

spec fn has_report_at(found: [Segment], at: Int) -> Bool {
  any each in found { each.is_recalibration and each.start == at }
}

// A copy has the reports that fall in its part, at the same readings, and no others.
pub proof fn a_copy_has_its_own_reports(log: [u8], start: Int, count: Int, at: Int) {
  require beats_plain(log)

  claim if copy_part(log, start, count) returns part {
    has_report_at(segments(part), at)
      == (0 <= at < count and has_report_at(segments(log), start + at))
  }

  a_copy_lists_its_part(log, start, count)
}

// A copy remembers all that the original does, even if it has no readings.
pub proof fn a_copy_forgets_nothing(log: [u8], earlier: Notes, start: Int, count: Int) {
  require remembers(log, earlier)

  claim if copy_part(log, start, count) returns part { remembers(part, earlier) }
}
