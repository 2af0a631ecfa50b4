// Cuts readings into segments, and follows the instrument's calibration from one to the next.

import ./grid { Grid }
import ./inference
import ./planner
import ./segment { Coded, Kind }
import ./series { Series }
import ./watch { Watch }

// `recorded` is the last grid in the log, and `tracked` is the one that the instrument is believed
// to be on. They differ when steps were found but didn't pay, as steps of 0.5 don't, since plain
// does as well on those. A change to or from such steps is still a recalibration.
type Encoder { recorded: Grid? = none, tracked: Grid? = none }

pub fn write_segments(readings: [u64], edit out: List<u8>) {
  claim never panics except [inference.decimal_exponent]
  claim terminates
  claim any written: Series {
    out == old out + written.encoding() and written.stores(readings)
  }

  spec var written = Series {}
  var encoder = Encoder {}, watcher = Watch.new(readings), first_bytes = Map<Size, Size>()
  var start = 0
  while start < readings.size {
    // The watch keeps up, so each change that it has noted is where a segment starts.
    invariant start <= readings.size, watcher.is_at(start)
    invariant every change in watcher.changes { change == start or first_bytes.has(change) }
    invariant out == old out + written.encoding(), written.stores(readings[..start])
    invariant identical(encoder.recorded, written.in_force())
    invariant every _, at in first_bytes { written.index_at(at - old out.size) is not none }
    decreases readings.size - start

    window = readings[start..watcher.limit()].first_items(segment.max_size)
    plan = planner.next(window, encoder.tracked)
    if plan.steps is some(steps) { watcher.look_ahead(start, start + plan.size, steps) }
    end = min(start + plan.size, watcher.limit())

    first_bytes[start] = out.size
    kind = encoder.write(readings[start..end], plan.steps, edit out)
    spec coded = Coded.of(readings[start..end], kind, written.in_force(), plan.steps)
    proof series.one_more(written, coded)
    spec written = written.then(coded)

    if plan.steps is some(found)
        and encoder.is_convincing(found, kind)
        and not encoder.is_filled_in(readings[start..end], found) {
      if encoder.tracked is some(earlier) { watcher.compare_steps(start, earlier, found) }
      encoder.track(found, kind)
    }

    // The old steps may still seem to fit, and the change mustn't be reported again when they stop.
    if watcher.arrive_at(end) { encoder.tracked = none }
    start = end
  }

  // This comes last, since a curve may only show after its steps have first changed.
  for change in watcher.recalibrations() {
    invariant out == old out + written.encoding(), written.stores(readings)
    invariant every _, at in first_bytes { written.index_at(at - old out.size) is not none }

    first_byte = first_bytes[change]
    proof series.marking(written, first_byte - old out.size)
    spec written = written.marked_at(first_byte - old out.size)
    segment.mark_recalibration(edit out[first_byte..])
  }
}

// `steps` is the grid that the planner found these readings to be on.
fn Encoder.write(edit self, readings: [u64], steps: Grid?, edit out: List<u8>) -> Kind {
  require readings.size <= segment.max_size

  spec coded = Coded.of(readings, result, old @recorded, steps)
  claim out == old out + coded.encoding(), coded.can_follow((old @recorded)?.calibration)
  claim coded.beats_plain(), coded.pays_for_calibration(old @recorded)
  claim coded.does_as_well_as(old @recorded)
  claim identical(
    @recorded,
    if coded.coding is :new_steps(new) { some(new) } else { old @recorded },
  )

  proposed = if steps == @recorded { none } else { steps }
  (kind, bytes) = segment.smallest(readings, @recorded, proposed)
  if kind == :new_steps { @recorded = proposed }
  out.extend(bytes)
  kind
}

// A few odd values can fit a grid by chance, so one that didn't pay has to be sure. And if the
// recorded steps beat finer ones, those only took in some strays.
fn Encoder.is_convincing(self, found: Grid, kind: Kind) -> Bool {
  match kind {
    :new_steps => true
    :plain => found.is_sure
    :same_steps => found.is_sure and not (@recorded is some(kept) and kept.is_coarser_than(found))
  }
}

// A historian may fill a gap with a straight line, which has steps of its own. They aren't those of
// an instrument that has been irregular so far.
fn Encoder.is_filled_in(self, readings: [u64], found: Grid) -> Bool {
  @tracked is some(earlier)
    and earlier.is_sure
    and earlier != found
    and inference.is_ramp(readings, found)
}

fn Encoder.track(edit self, found: Grid, kind: Kind) {
  // Rounded readings with no steps say nothing about the instrument.
  if @tracked is some(earlier) and found.is_last_digit_of(earlier) { return }

  // If the recorded grid did as well, following the other would only propose it again and again.
  is_recorded =
    kind == :same_steps and @recorded is some(kept) and not found.is_recalibration_of(kept)
  @tracked = if is_recorded { @recorded } else { found }
}
