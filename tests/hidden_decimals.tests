// Readings that were rounded twice, so that their last digits don't show how coarse they are.

import random
import stepfinder
import ../signals { Instrument, Storage, thermometer }
import ./helpers { is_on_time, reported }

fn three_decimals_in_single(readings: [u64]) -> List<u64> {
  Storage.single.keep_all(Storage.decimals(3).keep_all(readings))
}

test "three decimals in a 32-bit float take about a byte, and only a real change is reported" {
  counts = signals.swinging(10_000, 4.0, 100.0)
  wider = Instrument { ..thermometer, scale: 1.01 * thermometer.scale }
  untouched = three_decimals_in_single(thermometer.read(counts))
  expect reported(untouched) == []
  expect stepfinder.encode(untouched).size < 11_000

  changed = untouched[..5000] + three_decimals_in_single(wider.read(counts[5000..]))
  expect is_on_time(reported(changed), [5000])
}

type Rounding = in_single | in_kelvins | in_thousandths | printed_single

fn Rounding.keep_all(self, readings: [u64]) -> List<u64> {
  readings.map(bits => {
    reading = F64.from_bits(bits)
    kept = match self {
      :in_single => F64(F32(reading.round_to(3)))
      :in_kelvins => reading.round_to(3) + 273.15
      :in_thousandths => (reading * 1000.0).round() * 0.001
      :printed_single => F32(reading).shortest_f64()
    }

    kept.bits()
  })
}

test "however they were rounded twice, readings stay small and only their change is reported" {
  set_time_limit(120s)
  rounding = each(Rounding.all)
  for seed in 0..50 {
    var rng = random.new(seed)
    before = Instrument { ..thermometer, scale: 0.064 + 0.2 * rng.float() }
    after = Instrument { ..before, scale: before.scale * (1.01 + 0.1 * rng.float()) }
    (counts, change) = (signals.drawn(8000, seed), rng.between(200, 7800))
    readings = rounding.keep_all(before.read(counts[..change]) + after.read(counts[change..]))
    found = reported(readings)
    expect (seed, found, is_on_time(found, [change])) == (seed, found, true)
    expect (seed, stepfinder.encode(readings).size < 2 * readings.size) == (seed, true)
  }
}

// These have just the bits that they'd have with two decimals, where such changes aren't reported.
test "round steps in a 32-bit float aren't taken for hidden decimals" {
  before = Instrument { scale: each(0.05, 0.1, 0.15), offset: 40.0 }
  after =
    each(Instrument { ..before, scale: 1.2 * before.scale }, Instrument { ..before, offset: 40.03 })
  counts = signals.steady(2000)
  readings = Storage.single.keep_all(before.read(counts[..1000]) + after.read(counts[1000..]))
  expect is_on_time(reported(readings), [1000])
}
