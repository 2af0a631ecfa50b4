// Decides where each segment ends, and which steps to propose for it. It only proposes:
// `segment.smallest` decides whether they pay.

import ./grid { Count, Grid }
import ./inference
import ./news { is_news }
import ./segment

// A stray adds this to a debt, and a reading on a step pays off 1, so steps last for as long as
// under a third of the readings are strays.
const stray_debt = 2

// Steps have ended once the debt is above this. A shorter run of strays costs less than the headers
// that a cut would add.
const max_debt = 64

// How far into readings that have no steps the first look for new ones is. Each look goes twice as
// far.
const first_probe = 64

// How many readings are tested at once, in the hope that none is a stray.
const scan_size = 32

// How far past the end of a segment the next steps are looked for.
const lookahead = 512

// Where two grids share steps, this much news in a row is hardly ever all on both by chance.
pub const telling_run = 16

// Where steps are less certain than this share of one, a quiet signal's few levels can be on them
// by chance.
const max_vagueness = 1.0 / 256.0

// `steps` is the grid that the segment's readings are on, if they're on one.
pub data Plan { size: Size, steps: Grid? = none }

// Plans a segment that starts where the readings do. `current` is the grid that was last in use.
pub fn next(readings: [u64], current: Grid?) -> Plan {
  require not readings.is_empty()

  claim never panics
  claim terminates
  claim 0 < result.size <= min(readings.size, segment.max_size)

  steps = current else return search(readings, current)
  size = segment_size(readings, steps, is_current: true)
  if size == 0 { return search(readings, current) }

  // Steps that are too fine go on fitting, so nothing else would ever replace them.
  if inference.infer(readings[..size]) is some(found)
      and found.is_sure
      and found.is_coarser_than(steps) {
    coarse_size = segment_size(readings, found)
    if coarse_size > 0 { return Plan { size: coarse_size, steps: found } }
  }

  Plan { size, steps: inference.sharpen(steps, readings[..size]) }
}

// Whether the level has settled where these steps can't show a change, though they may go on
// fitting. They're then best forgotten, as if the log began with these readings.
pub fn has_outlived(readings: [u64], steps: Grid) -> Bool {
  require not readings.is_empty()

  claim never panics
  claim terminates

  window = readings.first_items(segment.max_size)
  may_hide_finer = steps.is_pace or (steps.noise > steps.visible_noise and blurs(window, steps))
  if not (may_hide_finer or is_vague_at(readings[0], steps)) or inference.seldom_turns(window) {
    return false
  }

  found = inference.infer(window) else return false
  is_far_finer = found.calibration.scale <= grid.max_tolerance_in_steps * steps.calibration.scale
  (may_hide_finer and is_far_finer)
    or (is_vague_at(found.calibration.offset.bits(), steps)
      and not found.is_coarser_than(steps)
      and not found.is_recalibration_of(steps))
}

// Whether the first readings mostly change without changing their count, as they can't on the
// instrument's own steps.
pub fn blurs(readings: [u64], steps: Grid) -> Bool {
  counts = inference.first_changes(readings).map(value => steps.nearest_count(value))
  var same = 0
  for i in 1..counts.size { same += Int(counts[i] == counts[i - 1]) }
  2 * same > counts.size
}

// Whether these steps are of unrounded readings, but were measured so far from this one that other
// steps could pass for them there.
fn is_vague_at(bits: u64, steps: Grid) -> Bool {
  count = steps.nearest_count(F64.from_bits(bits))
  inference.is_unrounded(steps)
    and steps.uncertainty(count) > max_vagueness * steps.calibration.scale
}

// Looks for new steps. If they only start further on, the readings before them get a segment.
fn search(readings: [u64], current: Grid?) -> Plan {
  require not readings.is_empty()

  claim 0 < result.size <= min(readings.size, segment.max_size)

  window = readings.first_items(segment.max_size)
  last_probe = max(window.size - first_probe, 0)
  var probe = 0, last_digit: Grid? = none
  loop {
    match inference.infer(window[probe..]) {
      none => {}

      // Every rounded reading is on such a grid, so it would hide any real steps that follow.
      some(steps) if current is some(earlier) and steps.is_last_digit_of(earlier) =>
        last_digit = steps
      some(steps) => {
        size = segment_size(readings, steps)
        if size > probe {
          return Plan { size, steps: inference.sharpen(steps, window[..size]) }
        }

        start = probe - reach(window[..probe].reversed(), steps)
        if start > 0 { return Plan { size: start, steps: last_digit } }
      }
    }

    if probe == last_probe { return Plan { size: window.size, steps: last_digit } }
    probe = min(max(2 * probe, first_probe), last_probe)
  }
}

// `is_current` says that the readings before these were on the same steps.
fn segment_size(readings: [u64], steps: Grid, is_current: Bool = false) -> Size {
  claim never panics
  claim terminates
  claim result <= min(readings.size, segment.max_size)

  window = readings.first_items(segment.max_size)
  fitting = reach(window, steps)
  size = end_of_round_steps(window, fitting, steps)
    else end_of_exact_steps(window, fitting, steps)
    else fitting

  // Coarser steps that begin just before the end only show in the readings after it, and a stray
  // among the last that are looked at can hide them. So there are several looks.
  furthest = min(size + lookahead, readings.size)
  for end in [size, furthest, max(furthest - lookahead / 4, 0)] {
    start = start_of_coarser_steps(readings[..end], steps) else continue
    if start < size { return start }
  }

  start_of_shared_steps(readings, size, steps, is_current) else size
}

// If a span is halved, half of the new readings are still on the old steps, which can carry those
// well past the change. Returns where the readings before `end` begin to be on the next steps
// alone.
fn start_of_shared_steps(readings: [u64], end: Size, steps: Grid, is_current: Bool) -> Size? {
  require end <= readings.size

  claim if result is some(start) { start < end }

  if not ends_among_strays(readings[..end].last_items(lookahead), steps) { return none }
  later = try inference.infer(readings[end..].first_items(lookahead))
  if not (later.is_sure and later.is_in_ratio_to(steps) and later.is_recalibration_of(steps)) {
    return none
  }

  var start: Size? = none, run = 0
  for each in news.backward(readings[..end]) {
    is_new = not each.is_on(steps) and each.is_on(later)
    if is_new { (start, run) = (each.at, 0) } else { run += 1 }
    if run == telling_run { return start }
  }

  // Steps that were only just found, and that never had a run of their own, didn't change.
  if is_current { start } else { none }
}

// Whether the last run of news has a stray in it.
fn ends_among_strays(readings: [u64], steps: Grid) -> Bool {
  news.last(readings, telling_run).any(each => not each.is_on(steps))
}

// Round steps allow for rounding that may never have happened, so other steps can pass for them.
// Returns where the first `size` readings go over to such steps, if they do.
fn end_of_round_steps(window: [u64], size: Size, steps: Grid) -> Size? {
  require size <= window.size

  claim if result is some(end) { end <= size }

  if not steps.overstates(steps.scatter) { return none }
  end = reach(window[..size], Grid { ..steps, noise: steps.scatter })
  if end == size { return none }

  next = try inference.infer(window[end..])
  was_unrounded = steps.rounded_like(next).noise < steps.noise
  if was_unrounded and next.is_recalibration_of(steps) { end } else { none }
}

// A change of span can take a fine sensor so many steps away that the old ones are vague there.
// Returns where the first `size` readings jump to other steps in that way, if they do.
fn end_of_exact_steps(window: [u64], size: Size, steps: Grid) -> Size? {
  require size <= window.size

  claim if result is some(end) { end <= size }

  if size == 0 or not is_vague_at(window[size - 1], steps) { return none }
  last = window[..size].find_last_where(
    bits => steps.count_of(bits) is not none and not is_vague_at(bits, steps)
  )
  end = (last else -1) + 1
  next = try inference.infer(window[end..])
  if next.is_recalibration_of(steps) { end } else { none }
}

// If a new scale is a multiple of the old one, its readings can all be on the old steps. Returns
// where the last readings begin to keep to every second step, every third or the like, if they do.
fn start_of_coarser_steps(readings: [u64], steps: Grid) -> Size? {
  claim if result is some(start) { 0 < start < readings.size }

  var divisor = 0, variations = 0, later_change = 0, later: (Size, Count)? = none
  for i, bits in reverse readings {
    invariant if later is some((later_at, _)) { i <= later_at < readings.size }

    count = steps.count_of(bits) else continue
    if later is some((later_at, later_count)) {
      change = (later_count - count).abs()
      if change != 0 and change != later_change {
        if divisor.gcd(change) == 1 {
          if variations < grid.min_variations { return none }

          // A stray can be on a step in between by chance.
          if keeps_to_multiples(readings[..i], steps, later_count, divisor) { continue }
          return later_at
        }

        divisor = divisor.gcd(change)
        variations += 1
        later_change = change
      }
    }

    later = (i, count)
  }

  none
}

// Whether nearly all of the last counts are a multiple of `divisor` away from `base`.
fn keeps_to_multiples(readings: [u64], steps: Grid, base: Count, divisor: Int) -> Bool {
  require divisor > 0

  var run = 0, others = 0
  for each in news.backward(readings) {
    count = steps.count_of(each.value.bits()) else continue
    others += Int((count - base) % divisor != 0)
    run += 1
    if run == telling_run { return 8 * others <= run }
  }

  false
}

// Returns how many of the first readings belong to these steps. They end with one that's on a step.
pub fn reach(readings: [u64], steps: Grid) -> Size {
  claim result <= readings.size

  var end = 0, debt = 0
  for start in 0..readings.size by scan_size {
    stop = min(start + scan_size, readings.size)
    if debt == 0 and steps.has_all(readings[start..stop]) {
      end = stop
      continue
    }

    for i in start..stop {
      if steps.count_of(readings[i]) is not none {
        if debt > 0 and is_news(readings, i) { debt -= 1 }
        if debt == 0 { end = i + 1 }
      } else if is_news(readings, i) {
        debt += stray_debt
        if debt > max_debt { return end }
      }
    }
  }

  end
}
