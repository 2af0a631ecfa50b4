// Decides where each segment ends, and which steps to propose for it. It only proposes:
// `segment.smallest` decides whether they pay.

import ./grid { Count, Grid }
import ./inference

// A stray adds this to a debt, and a reading on a step pays off 1, so steps last for as long as
// under a third of the readings are strays.
const stray_debt = 2

// Steps have ended once the debt is above this. A shorter run of strays costs less than the headers
// that a cut would add.
const max_debt = 64

// How far into readings that have no steps the first look for new ones is. Each look goes twice as
// far.
const first_probe = 64

// How many readings are tested at once, in the hope that none is a stray.
const scan_size = 32

// `steps` is the grid that the segment's readings are on, if they're on one.
pub data Plan { size: Size, steps: Grid? = none }

// Plans a segment that starts where `window` does. `current` is the grid that was last in use.
pub fn next(window: [u64], current: Grid?) -> Plan {
  require not window.is_empty()

  claim never panics except [inference.decimal_exponent]
  claim terminates
  claim 0 < result.size <= window.size

  steps = current else return search(window, current)
  size = segment_size(window, steps)
  if size == 0 { return search(window, current) }

  // Steps that are too fine go on fitting, so nothing else would ever replace them.
  if inference.infer(window[..size]) is some(found)
      and found.is_sure
      and found.is_coarser_than(steps) {
    coarse_size = segment_size(window, found)
    if coarse_size > 0 { return Plan { size: coarse_size, steps: found } }
  }

  Plan { size, steps: inference.sharpen(steps, window[..size]) }
}

// Looks for new steps. If they only start further on, the readings before them get a segment.
fn search(window: [u64], current: Grid?) -> Plan {
  require not window.is_empty()

  claim 0 < result.size <= window.size

  last_probe = max(window.size - first_probe, 0)
  var probe = 0, last_digit: Grid? = none
  loop {
    match inference.infer(window[probe..]) {
      none => {}

      // Every rounded reading is on such a grid, so it would hide any real steps that follow.
      some(steps) if current is some(earlier) and steps.is_last_digit_of(earlier) =>
        last_digit = steps
      some(steps) => {
        size = segment_size(window, steps)
        if size > probe {
          return Plan { size, steps: inference.sharpen(steps, window[..size]) }
        }

        start = probe - reach(window[..probe].reversed(), steps)
        if start > 0 { return Plan { size: start, steps: last_digit } }
      }
    }

    if probe == last_probe { return Plan { size: window.size, steps: last_digit } }
    probe = min(max(2 * probe, first_probe), last_probe)
  }
}

fn segment_size(window: [u64], steps: Grid) -> Size {
  claim result <= window.size

  fitting = reach(window, steps)
  size = end_of_round_steps(window, fitting, steps) else fitting
  start_of_coarser_steps(window[..size], steps) else size
}

// Round steps allow for rounding that may never have happened, so other steps can pass for them.
// Returns where the first `size` readings go over to such steps, if they do.
fn end_of_round_steps(window: [u64], size: Size, steps: Grid) -> Size? {
  require size <= window.size

  claim if result is some(end) { end <= size }

  if not steps.overstates(steps.scatter) { return none }
  end = reach(window[..size], Grid { ..steps, noise: steps.scatter })
  if end == size { return none }

  next = try inference.infer(window[end..])
  was_unrounded = steps.rounded_like(next).noise < steps.noise
  if was_unrounded and next.is_recalibration_of(steps) { end } else { none }
}

// If a new scale is a multiple of the old one, its readings can all be on the old steps. Returns
// where the last readings begin to keep to every second step, every third or the like, if they do.
fn start_of_coarser_steps(readings: [u64], steps: Grid) -> Size? {
  claim if result is some(start) { 0 < start < readings.size }

  var divisor = 0, variations = 0, later_change = 0, later: (Size, Count)? = none
  for i, bits in reverse readings {
    invariant if later is some((later_at, _)) { i <= later_at < readings.size }

    count = steps.count_of(bits) else continue
    if later is some((later_at, later_count)) {
      change = (later_count - count).abs()
      if change != 0 and change != later_change {
        divisor = divisor.gcd(change)
        if divisor == 1 {
          return if variations >= grid.min_variations { later_at } else { none }
        }

        variations += 1
        later_change = change
      }
    }

    later = (i, count)
  }

  none
}

// Returns how many of the first readings belong to these steps. They end with one that's on a step.
pub fn reach(readings: [u64], steps: Grid) -> Size {
  claim result <= readings.size

  var end = 0, debt = 0
  for start in 0..readings.size by scan_size {
    stop = min(start + scan_size, readings.size)
    if debt == 0 and steps.has_all(readings[start..stop]) {
      end = stop
      continue
    }

    for i in start..stop {
      if steps.count_of(readings[i]) is not none {
        if debt > 0 and is_news(readings, i) { debt -= 1 }
        if debt == 0 { end = i + 1 }
      } else if is_news(readings, i) {
        debt += stray_debt
        if debt > max_debt { return end }
      }
    }
  }

  end
}

// A repeat or a NaN says nothing about the calibration, and is cheap even as a stray.
pub inline fn is_news(readings: [u64], i: Size) -> Bool {
  require i < readings.size

  (i == 0 or readings[i] != readings[i - 1]) and F64.from_bits(readings[i]).is_finite()
}

pub fn count_news(readings: [u64]) -> Size {
  var count = 0
  for i in 0..readings.size { count += Int(is_news(readings, i)) }
  count
}
