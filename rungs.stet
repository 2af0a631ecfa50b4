// Checks an arc that curve.stet has found against the readings, in the order that they came.
//
// An arc's rungs are only a sample of levels, whose counts were guessed, and a straight instrument
// can leave some that bend. They may be where a fast level happened to be at each reading, or a few
// scattered levels from the two sides of a recalibration, or have been miscounted.

import ./fit
import ./grid { Point }
import ./inference { Finite }
import ./segment

// The readings are followed both ways from this many of the rungs.
const probe_count = 4

// A level that passes by just once can leave fewer rungs than this in any shape.
const min_passing_rungs = 16

// Jitter is judged by differences of this order. Most of those that rounding gives are under
// `rounding_gain` times its own size.
const jitter_order = 6
const rounding_gain = 32.0

// How many readings are looked at, to tell whether the rungs are only the level's pace.
const pace_size = 64

// Whether the rungs are a curve's own steps. They're sorted, and were sampled from the readings
// from `start` on.
pub fn are_borne_out(rungs: [Point], readings: [u64], start: Size) -> Bool {
  require start <= readings.size

  claim never panics
  claim terminates

  if rungs.size < 2 { return false }
  if rungs.size < min_passing_rungs and not goes_back_and_forth(readings[start..], rungs) {
    return false
  }

  if is_only_rounding(rungs) { return false }

  var doubts = 0
  for probe in 0..probe_count {
    i = (rungs.size - 1) * (2 * probe + 1) / (2 * probe_count)
    at = start + (readings[start..].find(rungs[i].value.bits()) else continue)
    before = readings[..at + 1].last_items(segment.max_size).reversed()
    sides = [before[..], readings[at..].first_items(segment.max_size)]
    step = step_after(rungs, i)
    if sides.any(side => is_exactly_straight(side, rungs, step)) { return false }

    // Faults can raise a doubt, so one isn't enough.
    doubts += Int(sides.any(side => {
      is_mostly_between(side, rungs) or is_gliding(side, step) or may_be_pace(side, step)
    }))
  }

  2 * doubts < probe_count
}

// Whether rounding alone could have moved the rungs off one line.
fn is_only_rounding(rungs: [Point]) -> Bool {
  rounding = rounding_error(rungs.filter_map(rung => Finite.of(rung.value)))
  fit.line_misses(rungs).all(miss => miss.abs() <= 1.25 * rounding)
}

// How far rounding may have moved these values. Some of them end in zeros by chance.
fn rounding_error(values: [Finite]) -> F64 {
  places = values.map(value => inference.last_place_of(value)).sorted_by(place => place)
  places.get(places.size / 4) else 0.0
}

// Whether each of the two middle rungs follows the other at some time.
fn goes_back_and_forth(readings: [u64], rungs: [Point]) -> Bool {
  require rungs.size >= 2

  (low, high) = (rungs[rungs.size / 2 - 1].value.bits(), rungs[rungs.size / 2].value.bits())
  readings.find(low) is some(low_at)
    and readings.find(high) is some(high_at)
    and readings[low_at..].has(high)
    and readings[high_at..].has(low)
}

// Whether the first readings are exactly on a line that takes in a good share of the rungs. Where
// they are, the arc has steps of size `step`.
fn is_exactly_straight(readings: [u64], rungs: [Point], step: F64) -> Bool {
  line = inference.infer(readings, is_exact: true) else return false
  counts = first_levels(readings).filter_map(value => line.count_of(value.bits()))
  var neighbors = 0
  for i in 1..counts.size { neighbors += Int(counts[i] == counts[i - 1] + 1) }

  // Far finer steps fit a curve too, by chance or as a rounding that's hidden. But its noise then
  // takes it back and forth over the rungs, and never to a neighboring one of those steps.
  line.rounding is none
    and counts.size >= 3
    and (line.calibration.scale > step / 2.0 or neighbors >= 2 or inference.seldom_turns(readings))
    and 5 * rungs.count(rung => line.count_of(rung.value.bits()) is not none) >= 2 * rungs.size
}

// Whether more of the first readings' levels are off the arc's steps than on them, within its
// range.
fn is_mostly_between(readings: [u64], rungs: [Point]) -> Bool {
  var lead = 0
  for value in first_levels(readings) {
    above = rungs.partition_point(rung => rung.value <= value)
    if above == 0 or above == rungs.size { continue }
    count = (value - rungs[above - 1].value) / step_after(rungs, above - 1)
    lead += if count.is_near(count.round(), grid.max_tolerance_in_steps) { -1 } else { 1 }
  }

  lead > 0
}

// Whether the first readings move at a steady pace, but with more jitter than rounding explains.
// That comes of steps that the arc has missed. A curve's own levels are smooth, so their
// differences get smaller with each order, where jitter's get larger.
fn is_gliding(readings: [u64], step: F64) -> Bool {
  values = inference.first_changes(readings)
  if values.size < jitter_order + 2 { return false }

  // A curve's pace can vary by whole steps too, but then no one line has steps of that size.
  swerves = differences(values, 2)
  swerve = swerves[swerves.size * 7 / 8]
  is_steady = swerve < step / 2.0
    or (swerve < usual_difference(values, 1) / 8.0
      and inference.infer(readings) is some(line)
      and line.calibration.scale > step / 2.0)

  jitter = usual_difference(values, jitter_order)
  is_steady
    and jitter > usual_difference(values, jitter_order - 1)
    and jitter > rounding_gain * rounding_error(values)
}

// Whether the first readings are rounded, and go on to the next rung each time. A straight sensor
// whose steps the rounding hides does just that, while its level slows down or speeds up.
fn may_be_pace(readings: [u64], step: F64) -> Bool {
  first = readings.first_items(pace_size)
  values = inference.first_changes(first)
  8 * values.size > 7 * pace_size
    and inference.keeps_pace(first, step)
    and usual_difference(values, 1) < 1.5 * step
    and rounding_error(values) > values[0].abs() * inference.usual_rounding
}

fn usual_difference(values: [Finite], order: Size) -> F64 {
  require order < values.size

  sizes = differences(values, order)
  sizes[sizes.size / 2]
}

// The sizes of the values' differences of this order, smallest first.
fn differences(values: [Finite], order: Size) -> List<F64> {
  require order < values.size

  claim result.size == values.size - order

  var rest = values.map(value => F64(value))
  for done in 0..order {
    invariant rest.size == values.size - done

    rest = List.filled_by(rest.size - 1, i => rest[i + 1] - rest[i])
  }

  rest.map(change => change.abs()).sorted_by(size => size)
}

// The first readings' different values, lowest first.
fn first_levels(readings: [u64]) -> List<Finite> {
  var levels = inference.first_changes(readings).sorted_by(value => value)
  levels.dedup()
  levels
}

fn step_after(rungs: [Point], i: Size) -> F64 {
  require i + 1 < rungs.size

  (rungs[i + 1].value - rungs[i].value) / (rungs[i + 1].count - rungs[i].count)
}
