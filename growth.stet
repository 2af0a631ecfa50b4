// Adds readings to a log.
//
// A log's last segments are open: each batch decodes them, and plans and writes them again with the
// new readings. So the size of the batches hardly matters. The segments before those are settled,
// and keep their bytes.

part proofs/growth

import ./archive { Archive }
import ./context { Context, shows_curve }
import ./encoder
import ./grid
import ./inference
import ./news
import ./notes { Notes }
import ./segment
import ./series { Series }

// A segment is settled once the log has this many readings from its start on.
const settling_size = 10_000

// A change isn't reported until this much news follows it, or a whole segment's readings. An outage
// could otherwise settle a report of what were only a few strays.
const min_news = 100

// A change among the settled segments, or at their end, is dropped if this much news had already
// followed it. Earlier batches then saw enough to report it, and saw more of what came before.
const max_news = 500

// A change that's found again may be this far from its report.
const max_drift = 32

// Appends the segments of the longer log, and returns whether its instrument is curved. `was_known`
// is what the log remembered before this batch.
pub fn write_segments(
  log: Archive,
  batch: [u64],
  was_known: Notes,
  known: Notes,
  edit out: List<u8>,
) -> Bool {
  proved require log.end.start <= 1 << 54

  claim never panics
  claim terminates
  claim if succeeds { result or not known.is_curved }
  claim out.size >= old out.size
  claim every written: Series {
    if log.lists(written) {
      succeeds and is_grown_from(out[old out.size..], written, batch)
    }
  }

  settled = kept_count(log, was_known)
  open = log.place(settled)
  context = Context.before(log, settled, known)
  (recalled, reopened) = (context.readings(), log.read_from(settled))
  readings = recalled[..] + reopened[..] + batch

  body_start = out.size
  out.reserve(log.body.size + segment.max_size)
  out.extend(log.body[..open.offset])
  found = encoder.write_segments(readings, recalled.size, known, open.in_force, edit out)
  spec unmarked = out[body_start..]

  // A report on the first open segment stays, since nothing before it was recalled.
  codes = Set.of(known.fault_codes)
  old_reports = log.reports()
  var reports = Set.of(old_reports.filter(at => at == open.start))

  // Where the other open reports are in `readings`, if no change was found there this time.
  lost = old_reports
    .filter(at => at > open.start)
    .map(at => recalled.size + at - open.start)
    .filter(report => not found.changes.any(change => change == report))
  for change in found.changes {
    at: Size = if change > recalled.size {
      open.start + change - recalled.size
    } else {
      context.start_near(change) else open.start
    }

    // Once an outage is cut short, a change that was reported at its end may be found at its start.
    is_stale = at <= open.start
      and was_judged(readings[change..readings.size - batch.size], codes)
      and not lost.any(
        report => readings.slice(change, report) is some(gap) and not was_judged(gap, codes)
      )
    is_ripe = old_reports.has(at) or is_enough(readings[change..], codes)
    if at > 0 and is_ripe and not is_stale { reports.add(at) }
  }

  prove every written: Series {
    if log.lists(written) { is_grown_from(unmarked, written, batch) }
  } by {
    rewriting(unmarked, log, written, settled, reopened, batch)
  }

  mark(edit out[body_start..], reports)

  // Looking further back is slow, so that waits for a report that a curve would withhold.
  found.is_curved
    or (reports.any(at => not old_reports.has(at)) and shows_curve(log, settled, codes))
}

// How many segments keep their bytes. A copy may have too little of the old steps for its first
// report to be found again, and then the segments before that report count as settled.
fn kept_count(log: Archive, known: Notes) -> Size {
  claim if succeeds { result <= log.entries.size }
  claim every written: Series {
    if log.lists(written) { succeeds and is_open_from(written, result) }
  }

  settled = settled_count(log)
  first = log.entries.find_where(entry => entry.header.is_recalibration) else return settled
  if first <= settled { return settled }

  lead = Context.before(log, first, known).readings()
  if news.count(lead) >= min_news and inference.infer(lead) is not none { return settled }

  // The log is planned again as it stands. If it found the report itself, it finds it now.
  (open, recalled) = (log.place(settled), Context.before(log, settled, known).readings())
  readings = recalled[..] + log.read_from(settled)
  found = encoder.findings(readings, recalled.size, known, open.in_force)
  latest = recalled.size + log.place(first).start - open.start + max_drift
  if found.is_curved or found.changes.any(change => change <= latest) { settled } else { first }
}

fn settled_count(log: Archive) -> Size {
  claim result <= log.entries.size
  claim every written: Series {
    if log.lists(written) { is_open_from(written, result) }
  }

  last = log.entries.find_last_where(entry => entry.place.start + settling_size <= log.end.start)
  (last else return 0) + 1
}

// This is `archive.mark`, with the claim that's needed here.
fn mark(edit body: [u8], reports: Set<Size>) {
  claim every written: Series, batch: List<u64> {
    if is_grown_from(old body, written, batch) { succeeds and is_grown_from(body, written, batch) }
  }

  prove every written: Series, batch: List<u64>, grown: Series {
    if extends(grown, written, batch) {
      extends(grown.marked(reports, grown.size()), written, batch)
    }
  } by {
    series.marking(grown, reports)
    series.paying_again(grown.marked(reports, grown.size()), grown, written)
  }

  archive.mark(edit body, reports)
}

// Whether these readings, which follow a change, are enough to judge it by.
fn is_enough(readings: [u64], codes: Set<u64>) -> Bool {
  measured = first_measured(readings, codes)
  measured.size == segment.max_size or news.count(measured) >= min_news
}

// Whether these readings, which followed a change before this batch, were more than enough.
fn was_judged(readings: [u64], codes: Set<u64>) -> Bool {
  measured = readings.filter(bits => not codes.has(bits))
  news.count(measured) >= if measured.size < segment.max_size { max_news } else { min_news }
}

// Returns up to a segment's worth of the first readings that aren't codes.
fn first_measured(readings: [u64], codes: Set<u64>) -> List<u64> {
  var measured = List<u64>()
  for bits in readings {
    if measured.size == segment.max_size { break }
    if not codes.has(bits) { measured.push(bits) }
  }

  measured
}

// ## The rules on growing

// Whether `grown` has the earlier readings and then the batch, keeps the rules on paying in every
// segment that was written again or anew, and has every settled mark where it was.
pub spec fn extends(grown: Series, earlier: Series, batch: [u64]) -> Bool {
  grown.is_readable(none)
    and grown.readings() == earlier.readings() + batch
    and (grown.pays_as_grown() or not earlier.pays_as_grown())
    and grown.pays_apart_from(earlier)
    and (grown.beats_plain() or not earlier.beats_plain())
    and every i in 0..earlier.size() {
      if is_settled(earlier, i) { grown.keeps_mark(earlier, i) }
    }
}

spec fn is_settled(written: Series, index: Int) -> Bool {
  require 0 <= index < written.size()

  written.first(index).readings().size + 10_000 <= written.readings().size
}

pub spec fn is_grown_from(body: [u8], earlier: Series, batch: [u64]) -> Bool {
  any grown: Series { body == grown.encoding() and extends(grown, earlier, batch) }
}
