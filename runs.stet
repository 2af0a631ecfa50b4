// Undoes the planner's cuts where they cost more than its steps save.
//
// Each segment beats its own plain fallback, but that says little of a short one, whose fallback
// has a header and a whole first reading to pay for. So neighbors are weighed together too.

import ./grid
import ./segment
import ./series { Series }
import ./writer { Run, Writer }

// A cut may be where a change will show once more readings come, so it's worth this many bytes.
const max_cut_cost = 32

// `out` ends with the segments that were `planned`, from `first_byte` on. This writes them again
// with fewer cuts, if that's clearly smaller. The cuts at the `reports` stay.
pub fn undo_wasteful_cuts(
  planned: Writer,
  reports: Set<Size>,
  first_byte: Size,
  edit out: List<u8>,
) {
  proved require planned.done == planned.readings.size
  proved require first_byte <= out.size, out[first_byte..] == planned.bytes()

  claim never panics
  claim terminates

  spec head = (old out)[..first_byte]
  claim any written: Series {
    out == head + written.encoding()
      and written.stores(planned.readings[planned.start..], grid.read_back(planned.inherited))
  }

  // Short neighbors may do better as one plain segment.
  fewer = joined(planned.readings, planned.runs, reports)
  if fewer.size < planned.runs.size {
    out.truncate(first_byte)
    var again = planned.restarted()
    for i, run in fewer {
      invariant again.has_task_of(planned), out == head + again.bytes()
      invariant (fewer.get(i - 1)?.end else 0) <= again.done

      _ = again.write_until(run.end, :exactly(run.steps), edit out)
    }
  }

  // On a curve, steps that fit well are found by luck. So as a log grows, the planner may not find
  // the recorded ones again, and full segments on those may do better than all of its cuts.
  if planned.inherited is none or not reports.is_empty() { return }
  var uncut = planned.restarted(), uncut_bytes = List<u8>()
  _ = uncut.write_until(planned.readings.size, :in_force, edit uncut_bytes)
  if is_wasteful(out.size - first_byte, uncut_bytes.size) {
    out.truncate(first_byte)
    out.extend(uncut_bytes)
  }
}

// Whether some segments take clearly more bytes than their readings do without those cuts.
fn is_wasteful(byte_count: Int, uncut_count: Size) -> Bool {
  uncut_count + uncut_count / 32 + max_cut_cost < byte_count
}

// Wherever one plain segment would do clearly better than several runs, puts one run with no steps
// in their place. The cuts at the `kept` positions stay.
fn joined(readings: [u64], runs: [Run], kept: Set<Size>) -> List<Run> {
  proved require every run in runs { run.end <= readings.size }

  claim never panics
  claim terminates
  claim result.last()?.end == runs.last()?.end, every run in result { run.end <= readings.size }

  var out = List<Run>(), first = 0
  while first < runs.size {
    invariant 0 <= first <= runs.size, out.last()?.end == runs.get(first - 1)?.end
    decreases runs.size - first

    start = runs[first].start
    others = runs[first + 1..]
    size = others.find_where(run => kept.has(run.start) or run.end - start > segment.max_size)
    group = runs[first..first + 1 + (size else others.size)]
    if as_one(readings, group) is some(whole) { out.push(whole) } else { out.extend(group) }
    first += group.size
  }

  out
}

// Returns one run in place of these, if they're wasteful.
fn as_one(readings: [u64], group: [Run]) -> Run? {
  claim if result is some(whole) { whole.end == group.last()?.end }

  if group.size < 2 { return none }
  last = group[group.size - 1]
  whole = Run { ..group[0], end: last.end, steps: none, end_byte: last.end_byte }
  plain_size = try Size.of(segment.plain_size(try readings.slice(whole.start, whole.end)))
  if is_wasteful(whole.end_byte - whole.first_byte, plain_size) { whole } else { none }
}
