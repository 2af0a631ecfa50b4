// Readings that were rounded twice, so that their last digits don't show how coarse they are.

import stepfinder
import ../signals { Instrument, Storage, thermometer }
import ./reports { is_on_time, reported }

fn three_decimals_in_single(readings: [u64]) -> List<u64> {
  Storage.single.keep_all(Storage.decimals(3).keep_all(readings))
}

test "three decimals in a 32-bit float take about a byte, and only a real change is reported" {
  counts = signals.swinging(10_000, 4.0, 100.0)
  wider = Instrument { ..thermometer, scale: 1.01 * thermometer.scale }
  untouched = three_decimals_in_single(thermometer.read(counts))
  expect reported(untouched) == []
  expect stepfinder.encode(untouched).size < 11_000

  changed = untouched[..5000] + three_decimals_in_single(wider.read(counts[5000..]))
  expect is_on_time(reported(changed), [5000])
}
