// Adds readings to a log.
//
// A log's last segments are open: each batch decodes them, and plans and writes them again with the
// new readings. So the size of the batches hardly matters. The segments before those are settled,
// and keep their bytes.

import ./archive { Archive }
import ./encoder
import ./notes { Notes }

// A segment is settled once the log has this many readings from its start on.
pub const settling_size = 10_000

// Appends the segments of the longer log, and returns whether its instrument is curved.
pub fn write_segments(log: Archive, batch: [u64], known: Notes, edit out: List<u8>) -> Bool {
  settled = log.entries.partition_point(entry => entry.place.start + settling_size <= log.end.start)
  open = log.place(settled)

  var readings = List<u64>()
  for index in settled..log.entries.size { log.read(index, edit readings) }
  readings.extend(batch)

  body_start = out.size
  out.extend(log.body[..open.offset])
  found = encoder.write_segments(readings, known, open.in_force, edit out)
  if found.is_curved { return true }

  reports = found.changes.map(change => Size(open.start + change))
  archive.mark(edit out[body_start..], Set.of(reports))
  false
}
