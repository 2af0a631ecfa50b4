// A span that's halved, doubled or the like is reported as any other is, though the two
// calibrations share steps.

import ./reports { is_on_time, reports_in, stored }

test "a span that's halved, doubled or cut to a third is reported once" {
  set_time_limit(120s)
  (span, change) = (each(105.0, 70.0, 420.0), each(6000, 7000))
  readings = List.filled_by(30_000, i => {
    (40.0 + F64(2700 + i * i % 13) / 4095.0 * if i < change { 210.0 } else { span }).bits()
  })

  expect is_on_time(reports_in(stored(readings, each(0, 60))), [change])
}
