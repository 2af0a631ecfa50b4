// Cuts readings into segments, and follows the instrument's calibration from one to the next.

import ./grid { Grid }
import ./planner
import ./segment { Kind }

// `recorded` is the last grid in the log, and `tracked` is the one that the instrument is believed
// to be on. They differ when steps were found but didn't pay, as steps of 0.5 don't, since plain
// does as well on those. A change to or from such steps is still a recalibration.
type Encoder { recorded: Grid? = none, tracked: Grid? = none }

pub fn write_segments(readings: [u64], edit out: List<u8>) {
  var encoder = Encoder {}, rest = readings
  while not rest.is_empty() {
    decreases rest.size

    plan = planner.next(rest.first_items(segment.max_size), encoder.tracked)
    encoder.write(rest[..plan.size], plan.steps, edit out)
    rest = rest[plan.size..]
  }
}

// `steps` is the grid that the planner found these readings to be on.
fn Encoder.write(edit self, readings: [u64], steps: Grid?, edit out: List<u8>) {
  require readings.size <= segment.max_size

  proposed = if steps == @recorded { none } else { steps }
  (kind, bytes) = segment.smallest(readings, @recorded, proposed)
  if kind == :new_steps { @recorded = proposed }

  start = out.size
  out.extend(bytes)

  if steps is some(found) and @is_convincing(found, kind) {
    if @tracked is some(earlier) and found.is_recalibration_of(earlier) {
      segment.mark_recalibration(edit out[start..])
    }

    @track(found, kind)
  }
}

// A few odd values can fit a grid by chance, so one that didn't pay has to be sure. And if the
// recorded steps beat finer ones, those only took in some strays.
fn Encoder.is_convincing(self, found: Grid, kind: Kind) -> Bool {
  match kind {
    :new_steps => true
    :plain => found.is_sure
    :same_steps => found.is_sure and not (@recorded is some(kept) and kept.is_coarser_than(found))
  }
}

fn Encoder.track(edit self, found: Grid, kind: Kind) {
  // Rounded readings with no steps say nothing about the instrument.
  if @tracked is some(earlier) and found.is_last_digit_of(earlier) { return }

  // If the recorded grid did as well, following the other would only propose it again and again.
  is_recorded =
    kind == :same_steps and @recorded is some(kept) and not found.is_recalibration_of(kept)
  @tracked = if is_recorded { @recorded } else { found }
}
