fn points(shape: fn(F64) -> F64) -> List<Point> {
  [-3.0, 0.0, 1.0, 4.0, 9.0].map(count => Point { count, value: shape(count) })
}

test "a line is recovered from its points" {
  found = line(points(count => 40.0 + 0.5 * count))
  expect found.scale.is_near(0.5, 1e-12) and found.value_at(100.0).is_near(90.0, 1e-10)
}

test "a parabola fits what a line can't, but not a corner" {
  bowed = points(count => 40.0 + count + 0.1 * count * count)
  expect line_misses(bowed).any(miss => miss.abs() > 1.0)
  expect parabola_misses(bowed).all(miss => miss.abs() < 1e-10)
  expect parabola_misses(points(count => count.abs())).any(miss => miss.abs() > 0.5)
}

test "the median is the middle value or the higher of two, and no values have none" {
  expect median([9.0, 1.0, 2.0]) == 2.0 and median([9.0, 1.0]) == 9.0
  expect median([]).is_nan()
}
