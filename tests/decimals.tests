// A recalibration is reported on time, even where the readings were rounded to a few decimals.

import ../signals
import ./reports { is_on_time, reported }

// A 12-bit transmitter's readings, as a historian exports them.
fn exported(counts: [Int], low: F64, span: F64, decimals: Int = 3) -> List<u64> {
  counts.map(count => (low + F64(count) / 4095.0 * span).round_to(decimals).bits())
}

test "a new span under a creeping level is reported on time, and an old one isn't" {
  counts = signals.creeping()
  expect reported(exported(counts, 40.0, 210.0)) == []

  (low, span) = each((39.6, 211.5), (40.5, 208.0))
  found = reported(exported(counts[..10_000], 40.0, 210.0) + exported(counts[10_000..], low, span))
  expect is_on_time(found, [10_000])
}
