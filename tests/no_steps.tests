// Where steps can't be made out, a log takes about what it would without them.

import ./reports { reports_in, stored }

test "a large running total takes about what it would with no steps, and has no report" {
  (base, max_size) = each((400_000_000_000.0, 7000), (40_000_000_000.0, 1999))
  log = stored(List.filled_by(4000, i => (base + 0.1 * F64(i)).bits()), each(0, 60))
  expect log.size <= max_size and reports_in(log) == []
}
