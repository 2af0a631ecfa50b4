// Measures the line that rounded readings are on, on one side of a moment.
//
// A grid is measured between two readings, which is enough to code by. But with three decimals its
// uncertainty can be as large as a recalibration. A line that's fitted to many points is far
// closer.

import ./fit { Line }
import ./grid { Calibration, Decimals, Grid, Point }
import ./inference

// A stretch is followed over this many readings at most.
const max_size = 8192

// Fewer points than this are on some line by chance.
const min_points = 4

// Strays or rounding can spoil the first readings, so there's a second try this far on.
const retry_distance = 64

// How many readings are sampled each time that the stretch doubles in length.
const round_size = 48

// A reading that's further from the line than this, as a multiple of the noise, is a stray.
const max_miss = 1.5

// `points` has each value once. `rough` is the grid that gave the first of them their counts, and
// its noise is half of the last decimal.
pub type Stretch { points: List<Point>, line: Line, rough: Grid }

// The stretch that these readings end with.
pub fn Stretch.ending(readings: [u64], decimals: Decimals) -> Stretch? {
  Stretch.starting(readings.last_items(max_size).reversed(), decimals)
}

// The stretch that these readings start with. There's none unless they're on steps, and have at
// most this many decimals.
pub fn Stretch.starting(readings: [u64], decimals: Decimals) -> Stretch? {
  claim never panics
  claim terminates

  near = readings.first_items(max_size)
  follow(near, decimals) else follow(near[min(near.size, retry_distance)..], decimals)
}

// Fits a line to the first readings, and then to twice as many for as long as they keep to it.
fn follow(readings: [u64], decimals: Decimals) -> Stretch? {
  steps = try rough_steps(readings, decimals)
  first = inference.first_changes(readings)
  var points = first.filter_map(value => {
    Point { count: F64(try steps.count_of(value.bits())), value }
  })

  var line = try trim(edit points, steps.noise)
  if 2 * points.size < first.size or is_split(points) { return none }

  var from = first.size
  while from < readings.size {
    decreases readings.size - from

    sample = inference.sample_of(readings[from..].first_items(from), round_size)
    var more = points + sample.filter_map(value => place(value, line, steps.noise))
    longer = trim(edit more, steps.noise) else break
    if 3 * (more.size - points.size) < 2 * sample.size { break }
    (points, line, from) = (more, longer, 2 * from)
  }

  points.sort_by(point => point.value)
  points.dedup_by(point => point.value)
  if points.size < min_points { none } else { Stretch { points, line, rough: steps } }
}

// The readings may seem to have fewer decimals than they do, as on steps of 0.050 or 0.05002.
fn rough_steps(readings: [u64], decimals: Decimals) -> Grid? {
  steps = try inference.infer(readings)
  if try steps.decimals() > decimals or not steps.shows_in(decimals) { return none }
  Grid { ..steps, noise: F64.from_decimal(5, -decimals - 1) }
}

// Whether the points are in far clusters, so that the steps between them may have been miscounted.
fn is_split(points: [Point]) -> Bool {
  require not points.is_empty()

  counts = points.map(point => point.count).sorted_by(count => count)
  widest = max(8.0, (counts[counts.size - 1] - counts[0]) / 2.0)
  any i in 1..counts.size { counts[i] - counts[i - 1] > widest }
}

// Gives a value its count, if it may be on the line. The line is less sure the further it's taken
// beyond its points.
fn place(value: F64, line: Line, noise: F64) -> Point? {
  distance = (value - line.center.value) / line.scale
  point = Point { count: (line.center.count + distance).round(), value }
  uncertainty = noise * (max_miss + 0.5 * distance.abs() / line.deviation)
  if line.miss(point).abs() <= uncertainty < line.scale / 4.0 { point } else { none }
}

// Drops the strays, worst first, and returns the line through the rest.
fn trim(edit points: List<Point>, noise: F64) -> Line? {
  claim points.size <= old points.size, result is none or not points.is_empty()

  loop {
    if points.all(point => point.count == points[0].count) { return none }
    (line, size) = (fit.line(points), points.size)
    worst = try points.max_by(point => line.miss(point).abs())
    limit = max(max_miss * noise, 0.6 * line.miss(worst).abs())

    // A lone point that's far from the rest would pull the line to itself.
    reach = 3.5 * line.deviation
    points.retain(point => {
      line.miss(point).abs() <= limit and (point.count - line.center.count).abs() <= reach
    })

    if points.size == size { return line }
  }
}

// The line's steps, which take in little more than rounding explains.
pub fn Stretch.grid(self) -> Grid {
  offset = @line.value_at(@line.center.count.round())
  Grid {
    calibration: Calibration { scale: @line.scale, offset },
    noise: 0.6 * @rough.noise,
    span: F64.infinity(),
    is_pace: @rough.is_pace,
  }
}

pub fn Stretch.scale(self) -> F64 { @line.scale }

// Whether the two were rounded to as many decimals, as comparing their lines takes for granted.
pub fn Stretch.is_rounded_like(self, other: Stretch) -> Bool {
  not @rough.is_cut_short_from(other.rough) and not other.rough.is_cut_short_from(@rough)
}

// Whether one line could have given both. The steps between them may be miscounted by one.
pub fn Stretch.is_in_line_with(self, other: Stretch) -> Bool {
  [0.0, -1.0, 1.0].any(slip => @fits_with(other, fit.line_misses(@points_with(other, slip))))
}

// Whether one parabola could have given both.
pub fn Stretch.bends_into(self, other: Stretch) -> Bool {
  @fits_with(other, fit.parabola_misses(@points_with(other)))
}

// Returns the points of both, counted from the same zero.
fn Stretch.points_with(self, other: Stretch, slip: F64 = 0.0) -> List<Point> {
  (a, b) = (@line, other.line)
  scale = (a.scale * a.deviation.powi(2) + b.scale * b.deviation.powi(2))
    / (a.deviation.powi(2) + b.deviation.powi(2))
  shift = ((b.center.value - a.center.value) / scale + a.center.count - b.center.count).round()
  @points + other.points.map(point => Point { ..point, count: point.count + shift + slip })
}

// Whether a shape that misses the points of both by this much fits about as well as their own
// lines.
fn Stretch.fits_with(self, other: Stretch, misses: [F64]) -> Bool {
  // Rounding alone can't give an error above 1, but some instruments add an error of their own.
  apart = @error(fit.line_misses(@points) + fit.line_misses(other.points))
  @error(misses) <= max(1.0, 2.5 * apart)
}

// The mean square of the misses, in units of the noise. It's capped so that no one point decides.
fn Stretch.error(self, misses: [F64]) -> F64 {
  misses.sum(miss => min((miss / @rough.noise).abs(), 3.0).powi(2)) / F64(misses.size)
}
