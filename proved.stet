// The rules that take more than one public call to state. Each is proved for every input, and
// whatever the caller says of the instrument.

import crc
import ./segment
import ./stepfinder { decode, decode_floats, encode, encode_floats, segments }

// Every reading comes back with its original bits.
pub proof fn readings_come_back(readings: [u64], is_curved: Bool, codes: [u64]) {
  claim if encode(readings, is_curved, codes) returns log { decode(log) == readings }
}

pub proof fn floats_come_back(readings: [F64], is_curved: Bool, codes: [F64]) {
  claim if encode_floats(readings, is_curved, codes) returns log {
    identical(decode_floats(log), readings)
  }
}

// A segment that's listed with steps is smaller than its plain fallback, and any other is that
// size.
pub proof fn steps_beat_plain(readings: [u64], is_curved: Bool, codes: [u64]) {
  claim if encode(readings, is_curved, codes) returns log {
    every each in segments(log) {
      each.start + each.size <= readings.size and {
        fallback = segment.size_as(readings[each.start..each.start + each.size], :plain)
        if each.calibration is none {
          each.byte_count == fallback
        } else {
          each.byte_count < fallback
        }
      }
    }
  }
}

// However the readings defeat the search for steps, a segment is hardly larger than they are raw.
pub proof fn segments_hardly_grow(readings: [u64], is_curved: Bool, codes: [u64]) {
  claim if encode(readings, is_curved, codes) returns log {
    every each in segments(log) { each.byte_count <= 8 * each.size + each.size / 64 + 5 }
  }
}

// A log whose instrument was said to be curved never has a report.
pub proof fn a_curve_is_never_reported(readings: [u64], codes: [u64]) {
  claim if encode(readings, true, codes) returns log {
    every each in segments(log) { not each.is_recalibration }
  }
}

pub proof fn nor_is_a_curve_in_floats(readings: [F64], codes: [F64]) {
  claim if encode_floats(readings, true, codes) returns log {
    every each in segments(log) { not each.is_recalibration }
  }
}

// Two logs that differ in just one byte are never both accepted, so such damage is always refused.
pub proof fn a_changed_byte_is_refused(log: [u8], damaged: [u8], at: Size) {
  require at < log.size, damaged.size == log.size
  require every i in 0..log.size { (damaged[i] != log[i]) == (i == at) }

  claim if decode(log) succeeds { decode(damaged) fails and segments(damaged) fails }

  end = log.size - 4
  if at < end { crc.crc32c_shows_change(0, log[..end], at, damaged[at]) }
}
