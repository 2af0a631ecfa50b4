// Cuts readings into segments, and follows the instrument's calibration from one to the next.

import ./faults
import ./grid { Calibration, Grid }
import ./inference
import ./notes { Notes }
import ./planner
import ./runs
import ./segment { Kind }
import ./series { Series }
import ./watch { Watch }
import ./writer { Writer }

type Encoder {
  // The last of the planner's grids that paid. Loose steps may have been recorded in its place, but
  // reports mustn't depend on that.
  paid: Grid? = none,
  // The grid that the instrument is believed to be on. It may not have paid, as steps of 0.5 don't,
  // since plain does as well on those. A change to or from such steps is still a recalibration.
  tracked: Grid? = none,
}

pub data Findings {
  // Where the steps changed, and drift can't explain it. A segment starts at each that isn't in the
  // context.
  changes: List<Size>,
  // The instrument was said or shown to be curved, so those aren't recalibrations.
  is_curved: Bool,
}

pub fn Findings.reports(self) -> Set<Size> {
  if @is_curved { Set() } else { Set.of(@changes) }
}

// The first `context_size` readings are already in the log, so they're only planned and watched.
// They mustn't include fault codes. `in_force` is the log's last calibration.
//
// No segment is marked as a recalibration yet, since a curve may only show after its steps have
// first changed.
pub fn write_segments(
  readings: [u64],
  context_size: Size,
  known: Notes,
  in_force: Calibration?,
  edit out: List<u8>,
) -> Findings {
  require context_size <= readings.size

  claim never panics
  claim terminates
  claim result.is_curved or not known.is_curved
  claim every change in result.changes { change <= readings.size }

  spec inherited = grid.read_back(in_force)
  claim any written: Series {
    out == old out + written.encoding() and written.stores(readings[context_size..], inherited)
  }

  (first_byte, codes) = (out.size, Set.of(known.fault_codes))
  var output = Writer.new(readings, codes, context_size, in_force)
  found = write_as_planned(edit output, known.is_curved, edit out)
  runs.undo_wasteful_cuts(output, found.reports(), first_byte, edit out)
  found
}

// Returns what `write_segments` would, and keeps no bytes.
pub fn findings(
  readings: [u64],
  context_size: Size,
  known: Notes,
  in_force: Calibration?,
) -> Findings {
  require context_size <= readings.size

  codes = Set.of(known.fault_codes)
  var output = Writer.new(readings, codes, context_size, in_force), unused = List<u8>()
  write_as_planned(edit output, known.is_curved, edit unused)
}

// Writes all of the readings, with every cut that the planner makes.
fn write_as_planned(edit output: Writer, is_curved: Bool, edit out: List<u8>) -> Findings {
  proved require output.done == output.start, output.bytes() == []

  claim never panics
  claim terminates
  claim result.is_curved or not is_curved
  claim every change in result.changes { change <= output.readings.size }
  claim output.has_task_of(old output), output.done == output.readings.size
  claim out == old out + output.bytes()

  // The planner and the watch only see `measured`, and `start` is a position in that.
  (readings, context_size) = (output.readings, output.start)
  sifted = faults.sift(readings, output.fault_codes)
  measured = if sifted is some(rest) { rest.readings[..] } else { readings }
  var start = 0, encoder = Encoder {}
  var watcher = Watch.new(measured, is_curved)
  var cuts = Map<Size, Size>()
  while start < measured.size {
    // The watch keeps up, so each change that it has noted is where a segment starts.
    invariant start <= measured.size, watcher.is_at(start)
    invariant every change in watcher.changes { change == start or cuts.has(change) }
    invariant output.done == readings.size or start < measured.size
    invariant every _, cut in cuts { cut <= readings.size }
    invariant output.has_task_of(old output), out == old out + output.bytes()
    invariant watcher.is_curved or not is_curved
    decreases measured.size - start

    if encoder.tracked is some(steps) and planner.has_outlived(measured[start..], steps) {
      (encoder.tracked, encoder.paid) = (none, none)
    }

    plan = planner.next(measured[start..watcher.limit()], encoder.tracked)
    if plan.steps is some(steps) { watcher.look_ahead(start, start + plan.size, steps) }
    var end = min(start + plan.size, watcher.limit())

    // Otherwise the first segment to be written would only be what's left of a planned one.
    if start < context_size { end = min(end, context_size) }

    // With their codes, the planned readings may need several segments.
    cuts[start] = if start < context_size { start } else { output.done }
    is_in_context = end <= context_size and end < measured.size
    stop = if sifted is some(rest) and not is_in_context { rest.cut(end, plan.steps) } else { end }
    trial = output.write_until(stop, :planned(plan.steps), edit out)

    if plan.steps is some(found) {
      planned = measured[start..end]
      kind = if trial is some(done)
          and sifted is none
          and done.proposed == found
          and done.recorded == encoder.paid {
        done.kind
      } else {
        encoder.kind_as_planned(planned, found)
      }

      if kind == :new_steps { encoder.paid = found }
      if encoder.is_convincing(found, kind) and not encoder.is_filled_in(planned, found) {
        if encoder.tracked is some(earlier) { watcher.compare_steps(start, earlier, found) }
        encoder.track(found, kind)
      }
    }

    // The old steps may still seem to fit, and the change mustn't be reported again when they stop.
    if watcher.arrive_at(end) { encoder.tracked = none }
    start = end
  }

  changes =
    watcher.changes.filter(change => not watcher.drifts.has(change)).map(change => cuts[change])
  Findings { changes, is_curved: watcher.has_seen_curve() }
}

// How these readings would be coded in a log that had no fault codes or loose steps.
fn Encoder.kind_as_planned(self, readings: [u64], found: Grid) -> Kind {
  require readings.size <= segment.max_size

  // Steps that have paid once are followed in the same way whether or not plain beats them here.
  if found == @paid { :same_steps } else { segment.smallest(readings, @paid, found).0 }
}

// A few odd values can fit a grid by chance, so one that didn't pay has to be sure. And if the
// steps that last paid beat finer ones, those only took in some strays.
fn Encoder.is_convincing(self, found: Grid, kind: Kind) -> Bool {
  match kind {
    :new_steps => true
    :plain => found.is_sure
    :same_steps => found.is_sure and not (@paid is some(kept) and kept.is_coarser_than(found))
  }
}

// A historian may fill a gap with a straight line, which has steps of its own. They aren't those of
// an instrument that has been irregular so far.
fn Encoder.is_filled_in(self, readings: [u64], found: Grid) -> Bool {
  @tracked is some(earlier)
    and earlier.is_sure
    and earlier != found
    and inference.is_ramp(readings, found)
}

fn Encoder.track(edit self, found: Grid, kind: Kind) {
  // Rounded readings with no steps say nothing about the instrument.
  if @tracked is some(earlier) and found.is_last_digit_of(earlier) { return }

  // Nor do a few readings that keep to every second step. If more do, that's a change from these.
  if @tracked is some(earlier)
      and earlier.is_sure
      and found.is_coarser_than(earlier)
      and found.is_in_ratio_to(earlier)
      and not found.is_recalibration_of(earlier) {
    return
  }

  // If the grid that paid did as well, following the other would only propose it again and again.
  is_known = kind == :same_steps and @paid is some(kept) and not found.is_recalibration_of(kept)
  @tracked = if is_known { @paid } else { found }
}
