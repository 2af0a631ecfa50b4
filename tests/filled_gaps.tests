// A historian may fill a gap in a log with a straight line, and that isn't a recalibration.

import random
import ../signals { Instrument, Storage, thermometer }
import ./helpers { is_on_time, reported }

// Replaces the readings between `start` and `end` with a line from one to the other.
fn with_filled_gap(take readings: List<u64>, start: Size, end: Size) -> List<u64> {
  (from, to) = (F64.from_bits(readings[start]), F64.from_bits(readings[end]))
  var filled = readings
  for i in start + 1..end {
    filled[i] = (from + (to - from) * F64(i - start) / F64(end - start)).bits()
  }

  filled
}

test "five minutes that were filled in aren't reported" {
  readings = thermometer.read(signals.swinging(3000, 4.0, 40.0))
  expect reported(with_filled_gap(readings, 1000, 1300)) == []
}

test "a filled gap of any length isn't reported, unless the instrument was recalibrated in it" {
  set_time_limit(120s)
  storage = each(Storage.full, Storage.single, Storage.decimals(6))
  wider = Instrument { ..thermometer, scale: 1.01 * thermometer.scale }
  for seed in 0..40 {
    var rng = random.new(seed)
    counts = signals.drawn(7000, seed)
    start = rng.between(200, 1500)
    end = start + (20.0 * (250.0).pow(rng.float())).to_int_clamped()
    untouched = with_filled_gap(thermometer.read(counts), start, end)
    expect (seed, reported(storage.keep_all(untouched))) == (seed, [])

    changed = thermometer.read(counts[..end]) + wider.read(counts[end..])
    found = reported(storage.keep_all(with_filled_gap(changed, start, end)))
    expect (seed, found.size == 1 and start - 32 <= found[0] <= end + 32) == (seed, true)
  }
}

test "a smooth signal with no noise isn't taken for a filled gap" {
  wider = Instrument { ..thermometer, scale: 1.02 * thermometer.scale }
  (counts, change) =
    (signals.swinging(8000, 0.0, each(700.0, 1300.0, 1900.0), 2000), each(500, 4000, 7000))
  readings = thermometer.read(counts[..change]) + wider.read(counts[change..])
  expect is_on_time(reported(readings), [change])
}
