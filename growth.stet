// Adds readings to a log.
//
// A log's last segments are open: each batch decodes them, and plans and writes them again with the
// new readings. So the size of the batches hardly matters. The segments before those are settled,
// and keep their bytes.

part proofs/growth

import ./archive { Archive }
import ./context { Context, shows_curve }
import ./encoder
import ./grid
import ./inference
import ./news
import ./notes { Notes }
import ./reopened { Reopened }
import ./ripening
import ./segment
import ./series { Series }

// A segment is settled once the log has this many readings from its start on.
const settling_size = 10_000

// A change that's found again may be this far from its report.
const max_report_shift = 32

// Appends the segments of the longer log, and returns whether its instrument is curved. `was_known`
// is what the log remembered before this batch.
pub fn write_segments(
  log: Archive,
  batch: [u64],
  was_known: Notes,
  known: Notes,
  edit out: List<u8>,
) -> Bool {
  proved require log.end.start <= 1 << 54

  claim never panics
  claim terminates
  claim if succeeds { result or not known.is_curved }
  claim out.size >= old out.size
  claim every written: Series {
    if log.lists(written) {
      succeeds and is_grown_from(out[old out.size..], written, batch)
    }
  }

  settled = kept_count(log, was_known)
  open = Reopened.of(log, settled, batch, known)

  body_start = out.size
  out.reserve(log.body.size + segment.max_size)
  out.extend(log.body[..open.place.offset])
  found =
    encoder.write_segments(open.readings, open.context_size, known, open.place.in_force, edit out)
  spec unmarked = out[body_start..]
  prove every written: Series {
    if log.lists(written) { is_grown_from(unmarked, written, batch) }
  } by {
    rewriting(unmarked, log, written, settled, open.readings[open.context_size..], batch)
  }

  (old_reports, codes) = (log.reports(), Set.of(known.fault_codes))
  reports = ripening.reports(open, found.changes, old_reports, codes)
  mark(edit out[body_start..], reports)

  // Looking further back is slow, so that waits for a report that a curve would withhold.
  found.is_curved
    or (reports.any(at => not old_reports.has(at)) and shows_curve(log, settled, codes))
}

// How many segments keep their bytes. A copy may have too little of the old steps for its first
// report to be found again, and then the segments before that report count as settled.
fn kept_count(log: Archive, known: Notes) -> Size {
  claim if succeeds { result <= log.entries.size }
  claim every written: Series {
    if log.lists(written) { succeeds and is_open_from(written, result) }
  }

  settled = settled_count(log)
  first = log.entries.find_where(entry => entry.header.is_recalibration) else return settled
  if first <= settled { return settled }

  lead = Context.before(log, first, known).readings()
  if news.count(lead) >= ripening.news_to_report and inference.infer(lead) is not none {
    return settled
  }

  // The log is planned again as it stands. If it found the report itself, it finds it now.
  open = Reopened.of(log, settled, [], known)
  found = encoder.findings(open.readings, open.context_size, known, open.place.in_force)
  latest = open.index_of(log.place(first).start) + max_report_shift
  if found.is_curved or found.changes.any(change => change <= latest) { settled } else { first }
}

fn settled_count(log: Archive) -> Size {
  claim result <= log.entries.size
  claim every written: Series {
    if log.lists(written) { is_open_from(written, result) }
  }

  last = log.entries.find_last_where(entry => entry.place.start + settling_size <= log.end.start)
  (last else return 0) + 1
}

// This is `archive.mark`, with the claim that's needed here.
fn mark(edit body: [u8], reports: Set<Size>) {
  claim every written: Series, batch: List<u64> {
    if is_grown_from(old body, written, batch) { succeeds and is_grown_from(body, written, batch) }
  }

  prove every written: Series, batch: List<u64>, grown: Series {
    if extends(grown, written, batch) {
      extends(grown.marked(reports, grown.size()), written, batch)
    }
  } by {
    series.marking(grown, reports)
    series.paying_again(grown.marked(reports, grown.size()), grown, written)
  }

  archive.mark(edit body, reports)
}

// ## The rules on growing

// Whether `grown` has the earlier readings and then the batch, keeps the rules on paying in every
// segment that was written again or anew, and has every settled mark where it was.
pub spec fn extends(grown: Series, earlier: Series, batch: [u64]) -> Bool {
  grown.is_readable(none)
    and grown.readings() == earlier.readings() + batch
    and (grown.pays_in_full() or not earlier.pays_in_full())
    and grown.pays_in_full_apart_from(earlier)
    and (grown.beats_plain() or not earlier.beats_plain())
    and every i in 0..earlier.size() {
      if is_settled(earlier, i) { grown.keeps_mark(earlier, i) }
    }
}

spec fn is_settled(written: Series, index: Int) -> Bool {
  require 0 <= index < written.size()

  written.first(index).readings().size + 10_000 <= written.readings().size
}

pub spec fn is_grown_from(body: [u8], earlier: Series, batch: [u64]) -> Bool {
  any grown: Series { body == grown.encoding() and extends(grown, earlier, batch) }
}
