// Cuts readings into segments, and follows the instrument's calibration from one to the next.

import ./faults
import ./grid { Calibration, Grid }
import ./inference
import ./loose
import ./notes { Notes }
import ./planner
import ./runs { Run }
import ./segment { Coded, Kind }
import ./series { Series }
import ./watch { Watch }

type Encoder {
  // The last grid in the log.
  recorded: Grid? = none,
  // The last of the planner's grids that paid. Loose steps may have been recorded in its place, but
  // reports mustn't depend on that.
  paid: Grid? = none,
  // The grid that the instrument is believed to be on. It may not have paid, as steps of 0.5 don't,
  // since plain does as well on those. A change to or from such steps is still a recalibration.
  tracked: Grid? = none,
}

pub data Findings {
  // Where the steps changed, and drift can't explain it. A segment starts at each that isn't in the
  // context.
  changes: List<Size>,
  // The instrument was said or shown to be curved, so those aren't recalibrations.
  is_curved: Bool,
}

// The first `context_size` readings are already in the log, so they're only planned and watched.
// They mustn't include fault codes. `in_force` is the log's last calibration.
//
// No segment is marked as a recalibration yet, since a curve may only show after its steps have
// first changed.
pub fn write_segments(
  readings: [u64],
  context_size: Size,
  known: Notes,
  in_force: Calibration?,
  edit out: List<u8>,
) -> Findings {
  require context_size <= readings.size

  claim never panics
  claim terminates
  claim result.is_curved or not known.is_curved
  claim every change in result.changes { change <= readings.size }

  spec inherited = grid.read_back(in_force)
  claim any written: Series {
    out == old out + written.encoding() and written.stores(readings[context_size..], inherited)
  }

  start = out.size
  (found, planned) = write_as_planned(readings, context_size, known, in_force, edit out)
  reports = if found.is_curved { Set<Size>() } else { Set.of(found.changes) }
  fewer = runs.joined(readings, planned, reports)
  if fewer.size < planned.size {
    out.truncate(start)
    write_runs(readings, context_size, fewer, in_force, edit out)
  }

  found
}

// Does that with every cut that the planner makes, and also returns what it wrote.
fn write_as_planned(
  readings: [u64],
  context_size: Size,
  known: Notes,
  in_force: Calibration?,
  edit out: List<u8>,
) -> (Findings, List<Run>) {
  require context_size <= readings.size

  claim never panics
  claim terminates
  claim result.0.is_curved or not known.is_curved
  claim every change in result.0.changes { change <= readings.size }
  claim (result.1.last()?.end else context_size) == readings.size

  spec inherited = grid.read_back(in_force)
  claim any written: Series {
    out == old out + written.encoding() and written.stores(readings[context_size..], inherited)
  }

  // The planner and the watch only see `measured`. `start` is a position in that, and `done` is
  // how many of all the readings have been written.
  codes = Set.of(known.fault_codes)
  sifted = faults.sift(readings, codes)
  measured = if sifted is some(rest) { rest.readings[..] } else { readings }
  var start = 0, done = context_size

  spec var written = Series {}
  var encoder = Encoder { recorded: grid.read_back(in_force) }
  var watcher = Watch.new(measured, known.is_curved)
  var cuts = Map<Size, Size>(), all_runs = List<Run>()
  while start < measured.size {
    // The watch keeps up, so each change that it has noted is where a segment starts.
    invariant start <= measured.size, watcher.is_at(start)
    invariant every change in watcher.changes { change == start or cuts.has(change) }
    invariant context_size <= done <= readings.size, done == readings.size or start < measured.size
    invariant every _, cut in cuts { cut <= readings.size }
    invariant out == old out + written.encoding(),
      written.stores(readings[context_size..done], inherited)
    invariant identical(encoder.recorded, written.in_force(inherited))
    invariant watcher.is_curved or not known.is_curved
    invariant (all_runs.last()?.end else context_size) == done
    decreases measured.size - start

    if encoder.tracked is some(steps) and planner.has_outlived(measured[start..], steps) {
      (encoder.tracked, encoder.paid) = (none, none)
    }

    plan = planner.next(measured[start..watcher.limit()], encoder.tracked)
    if plan.steps is some(steps) { watcher.look_ahead(start, start + plan.size, steps) }
    var end = min(start + plan.size, watcher.limit())

    // Otherwise the first segment to be written would only be what's left of a planned one.
    if start < context_size { end = min(end, context_size) }

    // With their codes, the planned readings may need several segments.
    cuts[start] = if start < context_size { start } else { done }
    is_in_context = end <= context_size and end < measured.size
    stop = if sifted is some(rest) and not is_in_context { rest.cut(end, plan.steps) } else { end }
    var planned_kind: Kind? = none
    while done < stop {
      invariant context_size <= done <= readings.size
      invariant out == old out + written.encoding(),
        written.stores(readings[context_size..done], inherited)
      invariant identical(encoder.recorded, written.in_force(inherited))
      invariant (all_runs.last()?.end else context_size) == done
      decreases stop - done

      run = readings[done..min(stop, done + segment.max_size)]
      chosen = plan.steps.map(found => loose.choose(run, codes, found, encoder.recorded))
      is_as_planned = sifted is none and chosen == plan.steps and encoder.recorded == encoder.paid
      first_byte = out.size
      (kind, used) = encoder.write(run, chosen, edit out)
      spec coded = Coded.of(run, kind, used, chosen)
      proof series.one_more(written, coded, inherited)
      spec written = written.then(coded)

      if is_as_planned { planned_kind = kind }
      all_runs.push(Run {
        start: done,
        end: done + run.size,
        steps: chosen,
        first_byte,
        end_byte: out.size,
      })

      done += run.size
    }

    if plan.steps is some(found) {
      planned = measured[start..end]
      kind = planned_kind else encoder.kind_as_planned(planned, found)
      if kind == :new_steps { encoder.paid = found }
      if encoder.is_convincing(found, kind) and not encoder.is_filled_in(planned, found) {
        if encoder.tracked is some(earlier) { watcher.compare_steps(start, earlier, found) }
        encoder.track(found, kind)
      }
    }

    // The old steps may still seem to fit, and the change mustn't be reported again when they stop.
    if watcher.arrive_at(end) { encoder.tracked = none }
    start = end
  }

  changes =
    watcher.changes.filter(change => not watcher.drifts.has(change)).map(change => cuts[change])
  (Findings { changes, is_curved: watcher.has_seen_curve() }, all_runs)
}

// Writes the readings from `start` on, with these runs' cuts and steps.
fn write_runs(
  readings: [u64],
  start: Size,
  all: [Run],
  in_force: Calibration?,
  edit out: List<u8>,
) {
  proved require start <= readings.size, (all.last()?.end else start) == readings.size

  claim never panics
  claim terminates

  spec inherited = grid.read_back(in_force)
  claim any written: Series {
    out == old out + written.encoding() and written.stores(readings[start..], inherited)
  }

  spec var written = Series {}
  var encoder = Encoder { recorded: grid.read_back(in_force) }, done = start, index = 0
  while done < readings.size {
    invariant out == old out + written.encoding(), written.stores(readings[start..done], inherited)
    invariant identical(encoder.recorded, written.in_force(inherited))
    decreases readings.size - done + all.size - index

    Run { end, steps, .. } = all[index]
    if end <= done {
      index += 1
      continue
    }

    run = readings[done..min(end, readings.size)].first_items(segment.max_size)
    (kind, used) = encoder.write(run, steps, edit out)
    spec coded = Coded.of(run, kind, used, steps)
    proof series.one_more(written, coded, inherited)
    spec written = written.then(coded)
    done += run.size
  }
}

// Returns the readings as full segments that record no calibration.
pub fn without_new_steps(readings: [u64], in_force: Calibration?) -> List<u8> {
  claim never panics
  claim terminates
  claim any written: Series {
    result == written.encoding() and written.stores(readings, grid.read_back(in_force))
  }

  steps = grid.read_back(in_force)
  var out = List<u8>(), done = 0
  spec var written = Series {}
  while done < readings.size {
    invariant 0 <= done <= readings.size, identical(written.in_force(steps), steps)
    invariant out == written.encoding(), written.stores(readings[..done], steps)
    decreases readings.size - done

    run = readings[done..min(readings.size, done + segment.max_size)]
    used = steps.map(tight => loose.loosened_for(run, tight))
    smallest = segment.smallest(run, used, none)
    spec coded = Coded.of(run, smallest.0, used, none)
    proof series.one_more(written, coded, steps)
    spec written = written.then(coded)
    out.extend(smallest.1)
    done += run.size
  }

  out
}

// `steps` are recorded if they pay. Returns the segment's kind, and the steps that it's on if any.
fn Encoder.write(edit self, readings: [u64], steps: Grid?, edit out: List<u8>) -> (Kind, Grid?) {
  require readings.size <= segment.max_size

  spec coded = Coded.of(readings, result.0, result.1, steps)
  claim out == old out + coded.encoding(), coded.can_follow((old @recorded)?.calibration)
  claim coded.beats_plain(), coded.pays_for_calibration(old @recorded)
  claim coded.does_as_well_as(old @recorded)
  claim identical(
    @recorded,
    if coded.coding is :new_steps(new) { some(new) } else { old @recorded },
  )

  proposed = if steps == @recorded { none } else { steps }
  (kind, bytes) = segment.smallest(readings, @recorded, proposed)

  // Steps that were read back may have been loose. So they're also tried with the new ones'
  // tolerance, or the very same calibration could be recorded again.
  if kind == :new_steps
      and @recorded is some(kept)
      and kept == grid.read_back(kept.calibration)
      and proposed is some(new) {
    refitted = Grid { ..new, calibration: kept.calibration }
    (other_kind, other_bytes) = segment.smallest(readings, refitted, none)
    if other_kind == :same_steps and other_bytes.size <= bytes.size {
      out.extend(other_bytes)
      return (:same_steps, refitted)
    }
  }

  if kind == :new_steps { @recorded = proposed }
  out.extend(bytes)
  (kind, @recorded)
}

// How these readings would be coded in a log that had no fault codes or loose steps.
fn Encoder.kind_as_planned(self, readings: [u64], found: Grid) -> Kind {
  require readings.size <= segment.max_size

  // Steps that have paid once are followed in the same way whether or not plain beats them here.
  if found == @paid { :same_steps } else { segment.smallest(readings, @paid, found).0 }
}

// A few odd values can fit a grid by chance, so one that didn't pay has to be sure. And if the
// steps that last paid beat finer ones, those only took in some strays.
fn Encoder.is_convincing(self, found: Grid, kind: Kind) -> Bool {
  match kind {
    :new_steps => true
    :plain => found.is_sure
    :same_steps => found.is_sure and not (@paid is some(kept) and kept.is_coarser_than(found))
  }
}

// A historian may fill a gap with a straight line, which has steps of its own. They aren't those of
// an instrument that has been irregular so far.
fn Encoder.is_filled_in(self, readings: [u64], found: Grid) -> Bool {
  @tracked is some(earlier)
    and earlier.is_sure
    and earlier != found
    and inference.is_ramp(readings, found)
}

fn Encoder.track(edit self, found: Grid, kind: Kind) {
  // Rounded readings with no steps say nothing about the instrument.
  if @tracked is some(earlier) and found.is_last_digit_of(earlier) { return }

  // Nor do a few readings that keep to every second step. If more do, that's a change from these.
  if @tracked is some(earlier)
      and earlier.is_sure
      and found.is_coarser_than(earlier)
      and found.is_in_ratio_to(earlier)
      and not found.is_recalibration_of(earlier) {
    return
  }

  // If the grid that paid did as well, following the other would only propose it again and again.
  is_known = kind == :same_steps and @paid is some(kept) and not found.is_recalibration_of(kept)
  @tracked = if is_known { @paid } else { found }
}
