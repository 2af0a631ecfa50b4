// Copies a part of a log's segments, without looking for steps or recalibrations again.
//
// Most segments keep their bytes. One that's cut short, or whose calibration was recorded before
// the part, is coded again on the steps that it had, or as plain if those no longer pay.

import ./archive { Archive, Entry }
import ./grid
import ./loose
import ./segment { Kind }

// Appends the segments of a log that has just the readings from `start` to `end`.
pub fn write_segments(log: Archive, start: Size, end: Size, edit out: List<u8>) {
  // Once the copy has recorded a calibration, the one in force is always the original's.
  var has_steps = false
  for index, entry in log.entries {
    from = max(start - entry.place.start, 0)
    to = min(end - entry.place.start, entry.header.size)
    if from >= to { continue }

    (kind, bytes) = copy_segment(log, index, from, to, has_steps)
    out.extend(bytes)
    if kind == :new_steps { has_steps = true }
  }
}

// Returns a segment that has this one's readings from `from` to `to`, which count from its start.
fn copy_segment(
  log: Archive,
  index: Size,
  from: Size,
  to: Size,
  has_steps: Bool,
) -> (Kind, List<u8>) {
  Entry { place, header } = log.entries[index]
  next = log.place(index + 1)
  if to - from == header.size and (has_steps or header.kind != :same_steps) {
    return (header.kind, copy log.body[place.offset..next.offset])
  }

  var readings = List<u64>()
  log.read(index, edit readings)
  run = readings[from..to]
  calibration = if header.kind == :plain { none } else { next.in_force }
  steps = grid.read_back(calibration).map(tight => loose.loosened_for(run, tight))

  // Other steps that are in force aren't tried, since the copy would then list them.
  var coded = if has_steps and header.kind == :same_steps {
    segment.smallest(run, steps, none)
  } else {
    segment.smallest(run, none, steps)
  }

  if header.is_recalibration and from == 0 { segment.mark_recalibration(edit coded.1) }
  coded
}
