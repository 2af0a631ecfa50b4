// Fits lines and parabolas to an instrument's points by least squares, and finds a usual value.

import ./grid { Point }

// `center` is the mean of the points, and `deviation` is the standard deviation of their counts.
pub data Line { center: Point, scale: F64, deviation: F64 }

// The points need at least two different counts.
pub fn line(points: [Point]) -> Line {
  size = F64(points.size)
  center = Point {
    count: points.sum(point => point.count) / size,
    value: points.sum(point => point.value) / size,
  }

  spread = points.sum(point => (point.count - center.count).powi(2))
  rise = points.sum(point => (point.count - center.count) * (point.value - center.value))
  Line { center, scale: rise / spread, deviation: (spread / size).sqrt() }
}

pub fn Line.value_at(self, count: F64) -> F64 { @center.value + (count - @center.count) * @scale }

pub fn Line.miss(self, point: Point) -> F64 { point.value - @value_at(point.count) }

// Returns how far each point is above the best line.
pub fn line_misses(points: [Point]) -> List<F64> {
  best = line(points)
  points.map(point => best.miss(point))
}

// Returns how far each point is above the best parabola. They need at least three different counts.
pub fn parabola_misses(points: [Point]) -> List<F64> {
  // What a line can't fit of the squared counts is the one shape that a parabola adds to it.
  bow = line_misses(points.map(point => Point { ..point, value: point.count.powi(2) }))
  misses = line_misses(points)
  size = bow.sum(height => height * height)

  var depth = 0.0
  for i, miss in misses { depth += bow[i] * miss / size }
  List.filled_by(misses.size, i => misses[i] - depth * bow[i])
}

// No values give a NaN, with which every comparison is false.
pub fn median(values: [F64]) -> F64 {
  values.sorted_by(value => value).get(values.size / 2) else F64.nan()
}
