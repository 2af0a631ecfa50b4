// Decides which changes are reported, once a batch has been added and the open readings have been
// planned again. A new report waits for enough evidence, and one that earlier batches ruled out
// doesn't come back.

import ./news
import ./reopened { Reopened }
import ./segment

// A change isn't reported until this much news follows it, or a whole segment's readings. An outage
// could otherwise settle a report of what were only a few strays.
pub const news_to_report = 100

// A change among the settled segments, or at their end, is dropped if this much news had already
// followed it. Earlier batches then saw enough to report it, and saw more of what came before.
const news_to_rule_out = 500

// Returns the positions to mark. `changes` are indexes in the open readings, and `old_reports` are
// the positions that were marked before this batch. The settled segments keep their marks anyway.
pub fn reports(open: Reopened, changes: [Size], old_reports: [Size], codes: Set<u64>) -> Set<Size> {
  proved require open.place.start <= 1 << 54
  proved require every change in changes { change <= open.readings.size }

  claim never panics
  claim terminates

  // A report on the first open segment stays, since nothing before it was recalled.
  var kept = Set.of(old_reports.filter(at => at == open.place.start))
  lost = lost_reports(open, changes, old_reports)
  for change in changes {
    at = open.position_of(change)
    is_stale = at <= open.place.start and was_ruled_out(open, change, lost, codes)
    is_ripe = old_reports.has(at) or is_enough_to_report(open.readings[change..], codes)
    if at > 0 and is_ripe and not is_stale { kept.add(at) }
  }

  kept
}

// The indexes of the later open reports, where no change was found this time.
fn lost_reports(open: Reopened, changes: [Size], old_reports: [Size]) -> List<Int> {
  old_reports
    .filter(at => at > open.place.start)
    .map(at => open.index_of(at))
    .filter(report => not changes.any(change => change == report))
}

// Whether earlier batches had enough to report this change by. That doesn't rule it out if it's a
// `lost` report that has moved: once an outage is cut short, a change that was reported at its end
// may be found at its start.
fn was_ruled_out(open: Reopened, change: Size, lost: [Int], codes: Set<u64>) -> Bool {
  require change <= open.batch_index

  is_enough_to_rule_out(open.readings[change..open.batch_index], codes) and not lost.any(report => {
    open.readings.slice(change, report) is some(gap) and not is_enough_to_rule_out(gap, codes)
  })
}

// Whether a change can be reported, once these readings follow it.
fn is_enough_to_report(readings: [u64], codes: Set<u64>) -> Bool {
  measured = first_measured(readings, codes)
  measured.size == segment.max_size or news.count(measured) >= news_to_report
}

// Whether a real change would surely have been reported, once these readings followed it. That
// takes more news than a report does, unless they fill a segment.
fn is_enough_to_rule_out(readings: [u64], codes: Set<u64>) -> Bool {
  measured = readings.filter(bits => not codes.has(bits))
  needed = if measured.size < segment.max_size { news_to_rule_out } else { news_to_report }
  news.count(measured) >= needed
}

// Returns up to a segment's worth of the first readings that aren't codes.
fn first_measured(readings: [u64], codes: Set<u64>) -> List<u64> {
  var measured = List<u64>()
  for bits in readings {
    if measured.size == segment.max_size { break }
    if not codes.has(bits) { measured.push(bits) }
  }

  measured
}
