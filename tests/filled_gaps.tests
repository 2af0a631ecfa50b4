// A historian may fill a gap in a log with a straight line, and that isn't a recalibration.

import ../signals { thermometer }
import ./reports { reported }

// Replaces the readings between `start` and `end` with a line from one to the other.
fn with_filled_gap(take readings: List<u64>, start: Size, end: Size) -> List<u64> {
  (from, to) = (F64.from_bits(readings[start]), F64.from_bits(readings[end]))
  var filled = readings
  for i in start + 1..end {
    filled[i] = (from + (to - from) * F64(i - start) / F64(end - start)).bits()
  }

  filled
}

test "five minutes that were filled in aren't reported" {
  readings = thermometer.read(signals.swinging(3000, 4.0, 40.0))
  expect reported(with_filled_gap(readings, 1000, 1300)) == []
}
