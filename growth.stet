// Adds readings to a log.
//
// A log's last segments are open: each batch decodes them, and plans and writes them again with the
// new readings. So the size of the batches hardly matters. The segments before those are settled,
// and keep their bytes.

import ./archive { Archive }
import ./context { Context }
import ./encoder
import ./notes { Notes }
import ./planner
import ./segment

// A segment is settled once the log has this many readings from its start on.
pub const settling_size = 10_000

// A change isn't reported until this much news follows it, or a whole segment's readings. An outage
// could otherwise settle a report of what were only a few strays.
const min_news = 100

// A change among the settled segments is dropped if this much news had already followed it, since
// earlier batches then saw enough to report it, and saw more of what came before.
const max_news = 500

// Appends the segments of the longer log, and returns whether its instrument is curved.
pub fn write_segments(log: Archive, batch: [u64], known: Notes, edit out: List<u8>) -> Bool {
  settled = log.entries.partition_point(entry => entry.place.start + settling_size <= log.end.start)
  open = log.place(settled)

  context = Context.before(log, settled, known)
  var readings = context.readings()
  context_size = readings.size
  for index in settled..log.entries.size { log.read(index, edit readings) }
  old_size = readings.size
  readings.extend(batch)

  body_start = out.size
  out.extend(log.body[..open.offset])
  found = encoder.write_segments(readings, context_size, known, open.in_force, edit out)
  if found.is_curved { return true }

  // A report on the first open segment stays, since nothing before it was recalled.
  codes = Set.of(known.fault_codes)
  old_reports = log.reports()
  var reports = old_reports.filter(at => at == open.start)
  for change in found.changes {
    at = if change > context_size {
      open.start + change - context_size
    } else {
      context.start_near(change) else open.start
    }

    is_stale = at < open.start and has_news(readings[change..old_size], codes, max_news)
    is_ripe = old_reports.has(at) or is_enough(readings[change..], codes)
    if at > 0 and is_ripe and not is_stale { reports.push(at) }
  }

  archive.mark(edit out[body_start..], Set.of(reports))
  false
}

// Whether these readings, which follow a change, are enough to judge it by.
fn is_enough(readings: [u64], codes: Set<u64>) -> Bool {
  measured = first_measured(readings, codes)
  measured.size == segment.max_size or count_news(measured) >= min_news
}

fn has_news(readings: [u64], codes: Set<u64>, count: Size) -> Bool {
  count_news(readings.filter(bits => not codes.has(bits))) >= count
}

// Returns up to a segment's worth of the first readings that aren't codes.
fn first_measured(readings: [u64], codes: Set<u64>) -> List<u64> {
  var measured = List<u64>()
  for bits in readings {
    if measured.size == segment.max_size { break }
    if not codes.has(bits) { measured.push(bits) }
  }

  measured
}

fn count_news(readings: [u64]) -> Size {
  var count = 0
  for i in 0..readings.size { count += Int(planner.is_news(readings, i)) }
  count
}
