// Copies a part of a log's segments, without looking for recalibrations again.
//
// Most segments keep their bytes. One that's cut short, or whose calibration was recorded before
// the part, is coded again on the steps that it had, or as plain if those no longer pay.

part proofs/copying

import ./archive { Archive }
import ./column { Malformed }
import ./context
import ./grid { Calibration }
import ./loose
import ./notes { Notes }
import ./segment { Coded, Kind }
import ./series { Series }

// Returns what a copy of the readings from `start` to `end` remembers. A log only looks for a curve
// when a report depends on it, so it may have yet to notice one in the readings that are left
// behind.
pub fn notes_for(log: Archive, known: Notes, start: Size, end: Size) -> Notes {
  claim never panics
  claim terminates
  claim every written: Series {
    if log.lists(written) {
      succeeds and may_remember(result, known, written, start, end)
    }
  }

  // A curve would take a report out of the copy, and a copy has to keep those.
  has_report =
    log.entries.any(entry => entry.header.is_recalibration and start <= entry.place.start < end)
  is_whole = start == 0 and end == log.end.start
  if known.is_curved or has_report or is_whole { return known }
  codes = Set.of(known.fault_codes)
  Notes {
    ..known,
    is_curved: context.shows_curve(log, log.entries.size, codes, is_last_look: true),
  }
}

// Appends the segments of a log that has just the readings from `start` to `end`.
pub fn write_segments(log: Archive, start: Size, end: Size, edit out: List<u8>) {
  claim never panics
  claim terminates
  claim out.size >= old out.size
  claim every written: Series {
    if log.lists(written) and start <= end <= written.readings().size {
      succeeds and any part: Series {
        out == old out + part.encoding() and is_part_of(part, written, start, end)
      }
    }
  }

  spec var copied = List<u8>()
  prove every written: Series {
    if log.lists(written) and start <= end <= written.readings().size {
      is_under_way(copied, written, start, end, 0, false)
    }
  } by {
    starting(written, start, end)
  }

  // Once the copy has recorded a calibration, the one in force is always the original's.
  var has_steps = false
  for index, entry in log.entries {
    invariant out == old out + copied
    invariant every written: Series {
      if log.lists(written) and start <= end <= written.readings().size {
        is_under_way(copied, written, start, end, index, has_steps)
      }
    }

    from = max(start - entry.place.start, 0)
    to = min(end - entry.place.start, entry.header.size)
    if from >= to {
      prove every written: Series {
        if log.lists(written) and start <= end <= written.readings().size {
          is_under_way(copied, written, start, end, index + 1, has_steps)
        }
      } by {
        skipping(copied, written, start, end, index, has_steps)
      }

      continue
    }

    (kind, bytes) = copy_segment(log, index, from, to, has_steps)
    prove every written: Series {
      if log.lists(written) and start <= end <= written.readings().size {
        is_under_way(
          copied + bytes,
          written,
          start,
          end,
          index + 1,
          has_steps or kind == :new_steps,
        )
      }
    } by {
      one_more(copied, written, start, end, index, has_steps, kind, bytes)
    }

    spec copied = copied + bytes
    out.extend(bytes)
    if kind == :new_steps { has_steps = true }
  }
}

// Returns a segment that has this one's readings from `from` to `to`, which count from its start.
fn copy_segment(
  log: Archive,
  index: Size,
  from: Size,
  to: Size,
  has_steps: Bool,
) -> (Kind, List<u8>) {
  require index < log.entries.size, from < to <= log.entries[index].header.size

  claim never panics
  claim terminates
  claim every written: Series {
    if log.lists(written) {
      succeeds and is_next_copy(result.0, result.1, written, index, from, to, has_steps)
    }
  }

  header = log.entries[index].header
  if to - from == header.size and (has_steps or header.kind != :same_steps) {
    return (header.kind, copy log.bytes(index))
  }

  var readings = List<u64>()
  log.read(index, edit readings)
  run = readings.slice(from, to) else fail Malformed {}
  calibration = if header.kind == :plain { none } else { log.place(index + 1).in_force }
  prove every written: Series {
    if log.lists(written) {
      identical(calibration, written.segments[index].calibration())
    }
  } by {
    series.splits_at(written, index)
  }

  is_in_force = has_steps and header.kind == :same_steps
  recode(run, calibration, is_in_force, header.is_recalibration and from == 0)
}

// Codes the readings on this calibration if that pays, and otherwise as plain. Another one that's
// in force isn't tried, since the copy would then list it for readings that didn't have it.
fn recode(
  readings: [u64],
  calibration: Calibration?,
  is_in_force: Bool,
  is_recalibration: Bool,
) -> (Kind, List<u8>) {
  require readings.size <= segment.max_size

  claim any coded: Coded {
    result.1 == coded.encoding()
      and result.0 == coded.kind()
      and coded.readings == readings
      and coded.is_recalibration == is_recalibration
      and (coded.coding is :plain or identical(coded.calibration(), calibration))
      and coded.can_follow(if is_in_force { calibration } else { none })
      and coded.beats_plain()
  }

  steps = grid.read_back(calibration).map(tight => loose.loosened_for(readings, tight))
  recorded = if is_in_force { steps } else { none }
  proposed = if is_in_force { none } else { steps }
  var smallest = segment.smallest(readings, recorded, proposed)
  spec coded = Coded.of(readings, smallest.0, recorded, proposed)
  proof segment.marking(coded)
  if is_recalibration { segment.mark_recalibration(edit smallest.1) }
  smallest
}

// ## The rules on copying

// Whether a copy's notes are the original's, apart from a curve that withholds none of its reports.
pub spec fn may_remember(
  copied: Notes,
  known: Notes,
  written: Series,
  start: Int,
  end: Int,
) -> Bool {
  copied == known
    or (copied == Notes { ..known, is_curved: true } and every i, coded in written.segments {
      not (coded.is_recalibration and start <= written.start_of(i) < end)
    })
}

// Whether `part` has just the readings from `start` to `end`, in segments that match the
// original's.
pub spec fn is_part_of(part: Series, written: Series, start: Int, end: Int) -> Bool {
  0 <= start <= end <= written.readings().size
    and part.is_readable(none)
    and part.readings() == written.readings()[start..end]
    and any first: Int { lines_up(part, written, start, end, first, written.size()) }
}

// Whether each segment of `part` comes from the next of the original's, from `first` on, and none
// of the first `count` that begins in the part is left out.
pub spec fn lines_up(
  part: Series,
  written: Series,
  start: Int,
  end: Int,
  first: Int,
  count: Int,
) -> Bool {
  0 <= first
    and first + part.size() <= count <= written.size()
    and (every j, coded in part.segments {
      began = written.start_of(first + j)
      start + part.start_of(j) == max(began, start)
        and max(began, start) < min(written.start_of(first + j + 1), end)
        and is_like(coded, written.segments[first + j], began >= start)
    })
    and every i in 0..count {
      if start <= written.start_of(i) < end { first <= i < first + part.size() }
    }
}

// A mark goes with a segment's first reading. Steps are the original's, and still beat plain.
spec fn is_like(coded: Coded, source: Coded, has_first_reading: Bool) -> Bool {
  coded.is_recalibration == (source.is_recalibration and has_first_reading)
    and (coded.coding is :plain or identical(coded.calibration(), source.calibration()))
    and (coded.beats_plain() or not source.beats_plain())
}
