// Checks an arc that curve.stet has found against the readings, in the order that they came.
//
// An arc's points are only a sample, whose counts were guessed, and a straight instrument can leave
// some that bend. They may be where a fast level happened to be at each reading, or a few scattered
// values from the two sides of a recalibration, or have been miscounted.

import ./fit
import ./grid { Point }
import ./inference { Finite }
import ./segment

// The readings are followed both ways from this many of the points.
const probe_count = 4

// A level that passes by just once can leave fewer points than this in any shape.
const min_passing_points = 16

// Jitter is judged by differences of this order. Most of those that rounding gives are under
// `rounding_gain` times its own size.
const jitter_order = 6
const rounding_gain = 32.0

// How many readings are looked at, to tell whether the points are only the level's pace.
const pace_size = 64

// Whether the arc is on a curve's own steps. It was sampled from the readings from `start` on.
pub fn is_borne_out(arc: [Point], readings: [u64], start: Size) -> Bool {
  require start <= readings.size

  claim never panics
  claim terminates

  if arc.size < 2 { return false }
  if arc.size < min_passing_points and not goes_back_and_forth(readings[start..], arc) {
    return false
  }

  if is_only_rounding(arc) { return false }

  var doubts = 0
  for probe in 0..probe_count {
    i = (arc.size - 1) * (2 * probe + 1) / (2 * probe_count)
    at = start + (readings[start..].find(arc[i].value.bits()) else continue)
    before = readings[..at + 1].last_items(segment.max_size).reversed()
    sides = [before[..], readings[at..].first_items(segment.max_size)]
    step = step_after(arc, i)
    if sides.any(side => is_exactly_straight(side, arc, step)) { return false }

    // Faults can raise a doubt, so one isn't enough.
    doubts += Int(sides.any(side => {
      is_mostly_between(side, arc) or is_gliding(side, step) or may_be_pace(side, step)
    }))
  }

  2 * doubts < probe_count
}

// Whether rounding alone could have moved the points off one line.
fn is_only_rounding(arc: [Point]) -> Bool {
  rounding = rounding_error(arc.filter_map(point => Finite.of(point.value)))
  fit.line_misses(arc).all(miss => miss.abs() <= 1.25 * rounding)
}

// How far rounding may have moved these values. Some of them end in zeros by chance.
fn rounding_error(values: [Finite]) -> F64 {
  places = values.map(value => inference.last_place_of(value)).sorted_by(place => place)
  places.get(places.size / 4) else 0.0
}

// Whether each of the two middle points follows the other at some time.
fn goes_back_and_forth(readings: [u64], arc: [Point]) -> Bool {
  require arc.size >= 2

  (low, high) = (arc[arc.size / 2 - 1].value.bits(), arc[arc.size / 2].value.bits())
  readings.find(low) is some(low_at)
    and readings.find(high) is some(high_at)
    and readings[low_at..].has(high)
    and readings[high_at..].has(low)
}

// Whether the first readings are exactly on a line that takes in a good share of the arc. Where
// they are, it has steps of size `step`.
fn is_exactly_straight(readings: [u64], arc: [Point], step: F64) -> Bool {
  line = inference.infer(readings, is_exact: true) else return false
  counts = first_values(readings).filter_map(value => line.count_of(value.bits()))
  var neighbors = 0
  for i in 1..counts.size { neighbors += Int(counts[i] == counts[i - 1] + 1) }

  // Far finer steps fit a curve too, by chance or as a rounding that's hidden. But its noise then
  // takes it back and forth over the points, and never to a neighboring one of those steps.
  line.rounding is none
    and counts.size >= 3
    and (line.calibration.scale > step / 2.0 or neighbors >= 2 or inference.seldom_turns(readings))
    and 5 * arc.count(point => line.count_of(point.value.bits()) is not none) >= 2 * arc.size
}

// Whether more of the first readings' values are off the arc's steps than on them, within its
// range.
fn is_mostly_between(readings: [u64], arc: [Point]) -> Bool {
  var lead = 0
  for value in first_values(readings) {
    above = arc.partition_point(point => point.value <= value)
    if above == 0 or above == arc.size { continue }
    count = (value - arc[above - 1].value) / step_after(arc, above - 1)
    lead += if count.is_near(count.round(), grid.max_tolerance_in_steps) { -1 } else { 1 }
  }

  lead > 0
}

// Whether the first readings move at a steady pace, but with more jitter than rounding explains.
// That comes of steps that the arc has missed. A curve's own values are smooth, so their
// differences get smaller with each order, where jitter's get larger.
fn is_gliding(readings: [u64], step: F64) -> Bool {
  values = inference.first_changes(readings)
  if values.size < jitter_order + 2 { return false }

  // A curve's pace can vary by whole steps too, but then no one line has steps of that size.
  swerves = differences(values, 2)
  swerve = swerves[swerves.size * 7 / 8]
  is_steady = swerve < step / 2.0
    or (swerve < usual_difference(values, 1) / 8.0
      and inference.infer(readings) is some(line)
      and line.calibration.scale > step / 2.0)

  jitter = usual_difference(values, jitter_order)
  is_steady
    and jitter > usual_difference(values, jitter_order - 1)
    and jitter > rounding_gain * rounding_error(values)
}

// Whether the first readings are rounded, and go on to the next point each time. A straight sensor
// whose steps the rounding hides does just that, while its level slows down or speeds up.
fn may_be_pace(readings: [u64], step: F64) -> Bool {
  first = readings.first_items(pace_size)
  values = inference.first_changes(first)
  8 * values.size > 7 * pace_size
    and inference.keeps_pace(first, step)
    and usual_difference(values, 1) < 1.5 * step
    and rounding_error(values) > values[0].abs() * inference.usual_rounding
}

fn usual_difference(values: [Finite], order: Size) -> F64 {
  require order < values.size

  sizes = differences(values, order)
  sizes[sizes.size / 2]
}

// The sizes of the values' differences of this order, smallest first.
fn differences(values: [Finite], order: Size) -> List<F64> {
  require order < values.size

  claim result.size == values.size - order

  var rest = values.map(value => F64(value))
  for done in 0..order {
    invariant rest.size == values.size - done

    rest = List.filled_by(rest.size - 1, i => rest[i + 1] - rest[i])
  }

  rest.map(change => change.abs()).sorted_by(size => size)
}

// The first readings' different values, lowest first.
fn first_values(readings: [u64]) -> List<Finite> {
  var values = inference.first_changes(readings).sorted_by(value => value)
  values.dedup()
  values
}

fn step_after(arc: [Point], i: Size) -> F64 {
  require i + 1 < arc.size

  (arc[i + 1].value - arc[i].value) / (arc[i + 1].count - arc[i].count)
}
