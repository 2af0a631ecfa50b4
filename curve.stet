// Tells whether an instrument turns counts into readings by a curve, as a flow meter does.
//
// Steps that were found on a curve only fit nearby, and others replace them whenever the level
// moves. That says nothing about the calibration. A curve shows as a bend that's much the same all
// along a run of values, whereas a recalibration is a break or a corner at one place.
//
// A point is a value with the count that it's taken to have. An arc is a run of points, lowest
// first, that may or may not turn out to bend.

import ./arc_check
import ./fit { median }
import ./grid { Grid, Point }
import ./inference { Finite }
import ./segment

// A curve is looked for around this many changes at most, however long the log is.
const max_places = 4

// Short windows suit a sharp curve or a fast drift, and long ones a slight curve or a slow drift.
const first_window = 64
const window_growth = 4

// How many of a window's readings are looked at.
const sample_size = 256

// Rounding errors don't bend this many points by chance.
const many_points = 48

// The most parts that an arc is cut into, to compare their bends.
const max_parts = 4

// `count_away` measures the step over this many points, and stops at this many strays in a row.
const points_per_measure = 8
const max_strays_in_row = 5

// Whether the readings show a curve. `changes` are the positions where their steps changed, in
// order.
pub fn shows_near(readings: [u64], changes: [Size]) -> Bool {
  proved require are_positions(changes, readings.size)

  claim never panics
  claim terminates

  places = min(changes.size, max_places)
  for place in 0..places {
    i = (2 * place + 1) * changes.size / (2 * places)
    (previous, next) = (changes.get(i - 1) else 0, changes.get(i + 1) else readings.size)
    if shows_around(readings, previous, changes[i], next) { return true }
  }

  false
}

// Whether these are in order, and none is after `end`.
pub spec fn are_positions(changes: [Size], end: Int) -> Bool {
  every i, change in changes { change <= end and (i == 0 or changes[i - 1] <= change) }
}

// Looks in ever longer windows before `at`, after it and across it. Those on one side stop at the
// `previous` or the `next` change. In a last look, which `context.shows_curve` explains, a faint
// bend doesn't count if its points are in far clusters.
pub fn shows_around(
  readings: [u64],
  previous: Size,
  at: Size,
  next: Size,
  is_last_look: Bool = false,
) -> Bool {
  require previous <= at <= next, at <= readings.size

  claim never panics
  claim terminates

  earlier = inference.infer(readings[..at].last_items(segment.max_size).reversed())
  later = inference.infer(readings[at..].first_items(segment.max_size))
  var size = first_window, last_size = 0
  while last_size < max(at, readings.size - at) {
    (start, end) = (max(at - size, 0), min(at + size, readings.size))
    (side_start, side_end) = (max(start, previous), min(end, next))
    if shows_clearly(readings, start, end, later)
        or (at - side_start > last_size
          and shows_faintly(readings, side_start, at, earlier, is_last_look))
        or (side_end - at > last_size
          and shows_faintly(readings, at, side_end, later, is_last_look)) {
      return true
    }

    (size, last_size) = (window_growth * size, size)
  }

  false
}

// Looks from `start` to `end`, where there may be a recalibration. The ends of the arc are tried
// alone too, since an S-shaped curve bends one way at each.
fn shows_clearly(readings: [u64], start: Size, end: Size, steps: Grid?) -> Bool {
  require start <= end <= readings.size
  require if steps is some(found) { found.calibration.offset.is_finite() }

  claim never panics
  claim terminates

  arc = arc_in(readings[start..end], steps)
  (gaps_grow_evenly(arc) and arc_check.is_borne_out(arc, readings, start))
    or [arc[..], part(arc, 0, 3), part(arc, 2, 3)].any(each => {
      bends_clearly(each) and arc_check.is_borne_out(each, readings, start)
    })
}

// Looks from `start` to `end`, where the steps weren't seen to change.
fn shows_faintly(
  readings: [u64],
  start: Size,
  end: Size,
  steps: Grid?,
  is_last_look: Bool,
) -> Bool {
  require start <= end <= readings.size
  require if steps is some(found) { found.calibration.offset.is_finite() }

  claim never panics
  claim terminates

  arc = arc_in(readings[start..end], steps)
  bends_faintly(arc)
    and not (is_last_look and has_wide_gap(arc))
    and arc_check.is_borne_out(arc, readings, start)
}

// Returns an arc of the window's values. `steps` fit some of them.
fn arc_in(window: [u64], steps: Grid?) -> List<Point> {
  require if steps is some(found) { found.calibration.offset.is_finite() }

  claim are_finite(result)

  sample = inference.sample_of(window, sample_size).sorted_by(value => value)
  groups = sample.chunks_by(value => value)
  repeated = groups.filter(group => group.size > 1).map(group => group[0])

  // Where most readings repeat, neighboring values tend to be a step apart. That's safer to go by,
  // since a grid can fit a curve by having far finer steps than the instrument.
  if 2 * (groups.size - repeated.size) < sample.size {
    arc = arc_of_neighbors(repeated)
    if 2 * arc.size > repeated.size or repeated.size <= points_per_measure { return arc }
  }

  calibration = (steps else return []).calibration
  arc_from(groups.map(group => group[0]), calibration.offset, calibration.scale)
}

spec fn are_finite(arc: [Point]) -> Bool {
  every point in arc { point.value.is_finite() }
}

// Takes the step from the smaller gaps in the middle of these sorted values.
fn arc_of_neighbors(values: [Finite]) -> List<Point> {
  if values.size < 2 { return [] }
  middle = values.size / 2
  near = values[max(middle - points_per_measure / 2, 0)..].first_items(points_per_measure + 1)
  gaps = List.filled_by(near.size - 1, i => near[i + 1] - near[i]).sorted_by(gap => gap)
  arc_from(values, values[middle], gaps[gaps.size / 4])
}

// `values` are sorted, and the steps have this `scale` at the value `start`.
fn arc_from(values: [Finite], start: Finite, scale: F64) -> List<Point> {
  claim are_finite(result)

  below = count_away(values.filter(value => value < start).reversed(), start, scale)
  below[1..].reversed() + count_away(values.filter(value => value > start), start, scale)
}

// Gives counts to `start` and the values that lead away from it, letting the step change slowly.
// Strays are left out.
fn count_away(values: [Finite], start: Finite, first_scale: F64) -> List<Point> {
  claim not result.is_empty(), are_finite(result)

  var arc: List<Point> = [Point { count: 0.0, value: start }]
  var scale = first_scale, strays_in_row = 0
  for value in values {
    last = arc[arc.size - 1]
    steps = (value - last.value) / scale
    if steps.round() != 0.0 and steps.is_near(steps.round(), grid.max_tolerance_in_steps) {
      point = Point { count: last.count + steps.round(), value }
      base = arc[max(arc.size - points_per_measure, 0)]
      if arc.size >= points_per_measure / 2 { scale = slope(base, point) }
      arc.push(point)
      strays_in_row = 0
    } else {
      strays_in_row += 1
      if strays_in_row == max_strays_in_row { break }
    }
  }

  arc
}

// Whether the points bend steadily, and so do both of their halves on average. That finds a curve
// that rounding nearly hides, but a recalibration among the points could pass for one.
fn bends_faintly(arc: [Point]) -> Bool { parts_bend_alike(arc, 2, 1.4) }

// Looks for more than a corner or a break among the points can fake.
fn bends_clearly(arc: [Point]) -> Bool {
  (parts_bend_alike(arc, max_parts, 2.0) or (arc.size >= many_points and bends_faintly(arc)))
    and not has_wide_gap(arc)
    and every i in 0..2 { steady_bend(part(arc, i, 2)) is not none }
}

// Whether a quiet signal's few points have gaps that grow evenly, and by more than rounding can.
fn gaps_grow_evenly(arc: [Point]) -> Bool {
  proved require are_finite(arc)

  claim never panics

  if arc.size < 4 or span(arc) >= F64(arc.size) { return false }
  all = List.filled_by(arc.size - 2, i => bend(arc[i], arc[i + 1], arc[i + 2]))
  all.all(each => (each / all[0]).is_near(1.0, 0.25))
    and arc.any(point => all[0].abs() > 2.0 * inference.last_place_of(point.value))
}

// Whether the points are in clusters, as recalibrations leave them.
fn has_wide_gap(arc: [Point]) -> Bool {
  widest = max(8.0, span(arc) / 8.0)
  any i in 1..arc.size { arc[i].count - arc[i - 1].count > widest }
}

// Whether the points bend steadily, by more than their rounding, and each part's usual bend is
// within this factor of theirs.
fn parts_bend_alike(arc: [Point], parts: Int, factor: F64) -> Bool {
  require parts <= max_parts

  whole = steady_bend(arc) else return false
  height = whole.abs() * (span(arc) / 2.0).powi(2)

  // Lines that meet in corners are smoother between those than any curve is.
  if not (whole.abs() / 2.0 < roughness(arc) < height / 2.0) { return false }
  every i in 0..parts {
    1.0 / factor <= median(bends(part(arc, i, parts))) / whole <= factor
  }
}

// How far most points are from the line between their neighbors.
fn roughness(arc: [Point]) -> F64 {
  misses = List.filled_by(arc.size - 2, i => {
    (low, middle, high) = (arc[i], arc[i + 1], arc[i + 2])
    (slope(low, middle) - slope(low, high)).abs() * (middle.count - low.count)
  })

  misses.sorted_by(miss => miss)[misses.size * 3 / 4]
}

// Neighboring parts share a point.
fn part(arc: [Point], index: Int, parts: Int) -> [Point] {
  require 0 <= index < parts <= max_parts

  if arc.is_empty() { return arc }
  last = arc.size - 1
  arc[last * index / parts..last * (index + 1) / parts + 1]
}

// Returns the usual bend, if three quarters of the bends are near it.
fn steady_bend(arc: [Point]) -> F64? {
  all = bends(arc)
  if all.is_empty() { return none }
  usual = median(all)
  if 4 * all.count(bend => 0.5 <= bend / usual <= 1.5) >= 3 * all.size { usual } else { none }
}

// Returns the bends of several triples of widely spaced points.
fn bends(arc: [Point]) -> List<F64> {
  apart = arc.size / 3
  if apart == 0 { return [] }
  List.filled_by(arc.size - 2 * apart, i => bend(arc[i], arc[i + apart], arc[i + 2 * apart]))
}

// The x² coefficient of the parabola through three points.
pub fn bend(low: Point, middle: Point, high: Point) -> F64 {
  (slope(middle, high) - slope(low, middle)) / (high.count - low.count)
}

fn span(arc: [Point]) -> F64 { arc[arc.size - 1].count - arc[0].count }

fn slope(from: Point, to: Point) -> F64 { (to.value - from.value) / (to.count - from.count) }
