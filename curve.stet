// Tells whether an instrument turns counts into readings by a curve, as a flow meter does.
//
// Steps that were found on a curve only fit nearby, and others replace them whenever the level
// moves. That says nothing about the calibration. A curve shows as a bend that's much the same all
// along a run of levels, whereas a recalibration is a break or a corner at one place.

import ./fit { median }
import ./grid { Grid, Point }
import ./inference { Finite }
import ./rungs
import ./segment

// A curve is looked for around this many changes at most, however long the log is.
const max_places = 4

// Short windows suit a sharp curve or a fast drift, and long ones a slight curve or a slow drift.
const first_window = 64
const window_growth = 4

// How many of a window's readings are looked at.
const sample_size = 256

// Rounding errors don't bend this many levels by chance.
const many_levels = 48

// The most parts that an arc is cut into, to compare their bends.
const max_parts = 4

// `climb` measures the step over this many levels, and stops at this many strays in a row.
const levels_per_measure = 8
const max_strays_in_row = 5

// Whether the readings show a curve. `changes` are the positions where their steps changed, in
// order.
pub fn shows_near(readings: [u64], changes: [Size]) -> Bool {
  proved require are_positions(changes, readings.size)

  claim never panics
  claim terminates

  places = min(changes.size, max_places)
  for place in 0..places {
    i = (2 * place + 1) * changes.size / (2 * places)
    (previous, next) = (changes.get(i - 1) else 0, changes.get(i + 1) else readings.size)
    if shows_around(readings, previous, changes[i], next) { return true }
  }

  false
}

// Whether these are in order, and none is after `end`.
pub spec fn are_positions(changes: [Size], end: Int) -> Bool {
  every i, change in changes { change <= end and (i == 0 or changes[i - 1] <= change) }
}

// Looks in ever longer windows before `at`, after it and across it. Those on one side stop at the
// `previous` or the `next` change. If it `is_wary`, levels that are in far clusters show nothing.
pub fn shows_around(
  readings: [u64],
  previous: Size,
  at: Size,
  next: Size,
  is_wary: Bool = false,
) -> Bool {
  require previous <= at <= next, at <= readings.size

  claim never panics
  claim terminates

  earlier = inference.infer(readings[..at].last_items(segment.max_size).reversed())
  later = inference.infer(readings[at..].first_items(segment.max_size))
  var size = first_window, last_size = 0
  while last_size < max(at, readings.size - at) {
    (start, end) = (max(at - size, 0), min(at + size, readings.size))
    (side_start, side_end) = (max(start, previous), min(end, next))
    if shows_clearly(readings, start, end, later)
        or (at - side_start > last_size
          and shows_faintly(readings, side_start, at, earlier, is_wary))
        or (side_end - at > last_size and shows_faintly(readings, at, side_end, later, is_wary)) {
      return true
    }

    (size, last_size) = (window_growth * size, size)
  }

  false
}

// Looks from `start` to `end`, where there may be a recalibration. The ends of the ladder are tried
// alone too, since an S-shaped curve bends one way at each.
fn shows_clearly(readings: [u64], start: Size, end: Size, steps: Grid?) -> Bool {
  require start <= end <= readings.size
  require if steps is some(found) { found.calibration.offset.is_finite() }

  claim never panics
  claim terminates

  points = ladder(readings[start..end], steps)
  (is_short_arc(points) and rungs.are_borne_out(points, readings, start))
    or [points[..], part(points, 0, 3), part(points, 2, 3)].any(arc => {
      is_clear_arc(arc) and rungs.are_borne_out(arc, readings, start)
    })
}

// Looks from `start` to `end`, where the steps weren't seen to change.
fn shows_faintly(readings: [u64], start: Size, end: Size, steps: Grid?, is_wary: Bool) -> Bool {
  require start <= end <= readings.size
  require if steps is some(found) { found.calibration.offset.is_finite() }

  claim never panics
  claim terminates

  points = ladder(readings[start..end], steps)
  is_faint_arc(points)
    and not (is_wary and has_wide_gap(points))
    and rungs.are_borne_out(points, readings, start)
}

// Returns a run of the window's levels, lowest first, with their counts. `steps` fit some of them.
fn ladder(window: [u64], steps: Grid?) -> List<Point> {
  require if steps is some(found) { found.calibration.offset.is_finite() }

  claim are_finite(result)

  sample = inference.sample_of(window, sample_size).sorted_by(value => value)
  levels = sample.chunks_by(value => value)
  repeated = levels.filter(level => level.size > 1).map(level => level[0])

  // Where most readings repeat, neighboring levels tend to be a step apart. That's safer to go by,
  // since a grid can fit a curve by having far finer steps than the instrument.
  if 2 * (levels.size - repeated.size) < sample.size {
    points = ladder_of_neighbors(repeated)
    if 2 * points.size > repeated.size or repeated.size <= levels_per_measure { return points }
  }

  calibration = (steps else return []).calibration
  ladder_from(levels.map(level => level[0]), calibration.offset, calibration.scale)
}

spec fn are_finite(points: [Point]) -> Bool {
  every point in points { point.value.is_finite() }
}

// Takes the step from the smaller gaps in the middle of these sorted levels.
fn ladder_of_neighbors(levels: [Finite]) -> List<Point> {
  if levels.size < 2 { return [] }
  middle = levels.size / 2
  near = levels[max(middle - levels_per_measure / 2, 0)..].first_items(levels_per_measure + 1)
  gaps = List.filled_by(near.size - 1, i => near[i + 1] - near[i]).sorted_by(gap => gap)
  ladder_from(levels, levels[middle], gaps[gaps.size / 4])
}

// `levels` are sorted, and the steps have this `scale` at the level `start`.
fn ladder_from(levels: [Finite], start: Finite, scale: F64) -> List<Point> {
  claim are_finite(result)

  below = climb(levels.filter(value => value < start).reversed(), start, scale)
  below[1..].reversed() + climb(levels.filter(value => value > start), start, scale)
}

// Gives counts to `start` and the levels that lead away from it, letting the step change slowly.
// Strays are left out.
fn climb(levels: [Finite], start: Finite, first_scale: F64) -> List<Point> {
  claim not result.is_empty(), are_finite(result)

  var points: List<Point> = [Point { count: 0.0, value: start }]
  var scale = first_scale, strays_in_row = 0
  for value in levels {
    last = points[points.size - 1]
    steps = (value - last.value) / scale
    if steps.round() != 0.0 and steps.is_near(steps.round(), grid.max_tolerance_in_steps) {
      point = Point { count: last.count + steps.round(), value }
      base = points[max(points.size - levels_per_measure, 0)]
      if points.size >= levels_per_measure / 2 { scale = slope(base, point) }
      points.push(point)
      strays_in_row = 0
    } else {
      strays_in_row += 1
      if strays_in_row == max_strays_in_row { break }
    }
  }

  points
}

// Whether the points bend steadily, and so do both of their halves on average. That finds a curve
// that rounding nearly hides, but a recalibration among the points could pass for one.
fn is_faint_arc(points: [Point]) -> Bool { parts_bend_alike(points, 2, 1.4) }

// Looks for more than a corner or a break among the points can fake.
fn is_clear_arc(arc: [Point]) -> Bool {
  (parts_bend_alike(arc, max_parts, 2.0) or (arc.size >= many_levels and is_faint_arc(arc)))
    and not has_wide_gap(arc)
    and every i in 0..2 { steady_bend(part(arc, i, 2)) is not none }
}

// Whether a quiet signal's few levels have gaps that grow evenly, and by more than rounding can.
fn is_short_arc(points: [Point]) -> Bool {
  proved require are_finite(points)

  claim never panics

  if points.size < 4 or span(points) >= F64(points.size) { return false }
  all = List.filled_by(points.size - 2, i => bend(points[i], points[i + 1], points[i + 2]))
  all.all(each => (each / all[0]).is_near(1.0, 0.25))
    and points.any(point => all[0].abs() > 2.0 * inference.last_place_of(point.value))
}

// Whether the points are in clusters, as recalibrations leave them.
fn has_wide_gap(points: [Point]) -> Bool {
  widest = max(8.0, span(points) / 8.0)
  any i in 1..points.size { points[i].count - points[i - 1].count > widest }
}

// Whether the points bend steadily, by more than their rounding, and each part's usual bend is
// within this factor of theirs.
fn parts_bend_alike(points: [Point], parts: Int, factor: F64) -> Bool {
  require parts <= max_parts

  whole = steady_bend(points) else return false
  height = whole.abs() * (span(points) / 2.0).powi(2)

  // Lines that meet in corners are smoother between those than any curve is.
  if not (whole.abs() / 2.0 < roughness(points) < height / 2.0) { return false }
  every i in 0..parts {
    1.0 / factor <= median(bends(part(points, i, parts))) / whole <= factor
  }
}

// How far most points are from the line between their neighbors.
fn roughness(points: [Point]) -> F64 {
  misses = List.filled_by(points.size - 2, i => {
    (low, middle, high) = (points[i], points[i + 1], points[i + 2])
    (slope(low, middle) - slope(low, high)).abs() * (middle.count - low.count)
  })

  misses.sorted_by(miss => miss)[misses.size * 3 / 4]
}

// Neighboring parts share a point.
fn part(points: [Point], index: Int, parts: Int) -> [Point] {
  require 0 <= index < parts <= max_parts

  if points.is_empty() { return points }
  last = points.size - 1
  points[last * index / parts..last * (index + 1) / parts + 1]
}

// Returns the usual bend, if three quarters of the bends are near it.
fn steady_bend(points: [Point]) -> F64? {
  all = bends(points)
  if all.is_empty() { return none }
  usual = median(all)
  if 4 * all.count(bend => 0.5 <= bend / usual <= 1.5) >= 3 * all.size { usual } else { none }
}

// Returns the bends of several triples of widely spaced points.
fn bends(points: [Point]) -> List<F64> {
  apart = points.size / 3
  if apart == 0 { return [] }
  List.filled_by(
    points.size - 2 * apart,
    i => bend(points[i], points[i + apart], points[i + 2 * apart]),
  )
}

// The x² coefficient of the parabola through three points.
pub fn bend(low: Point, middle: Point, high: Point) -> F64 {
  (slope(middle, high) - slope(low, middle)) / (high.count - low.count)
}

fn span(points: [Point]) -> F64 { points[points.size - 1].count - points[0].count }

fn slope(from: Point, to: Point) -> F64 { (to.value - from.value) / (to.count - from.count) }
