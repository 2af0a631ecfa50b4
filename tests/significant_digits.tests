// With a fixed number of significant digits, readings lose a decimal at each power of ten.

import random
import ../signals { Instrument }
import ./helpers { is_on_time, reported }

// As C's %g prints them. The readings have to be from 1 to 1,000,000.
fn six_digits(readings: [u64]) -> List<u64> {
  readings.map(bits => {
    reading = F64.from_bits(bits)
    reading.round_to(5 - reading.log10().floor().to_int_clamped()).bits()
  })
}

test "a jump from 160 to 75 isn't a recalibration" {
  counts = signals.steady(1000, level: 20_540) + signals.steady(1000, level: 9348)
  expect reported(six_digits(Instrument { scale: 0.007595, offset: 4.0 }.read(counts))) == []
}

test "jumps across a power of ten aren't reported, and a change of span after them is" {
  set_time_limit(120s)
  for seed in 0..200 {
    var rng = random.new(seed), counts = List<Int>()
    before = Instrument { scale: 0.005 * (20.0).pow(rng.float()), offset: 4.0 }
    for part, around in [60.0, 150.0, 60.0] {
      level = ((around + 20.0 * rng.float()) / before.scale).to_int_clamped()
      counts.append(signals.steady(700, 3.0 + 5.0 * rng.float(), level, seed + part))
    }

    after = Instrument { ..before, scale: 1.02 * before.scale }
    found = reported(six_digits(before.read(counts) + after.read(counts[1400..])))

    // README.md's limits go by the fewest decimals in the log, and finer steps are often missed.
    may_be_missed = before.scale < 0.032 and found.is_empty()
    expect (seed, found, may_be_missed or is_on_time(found, [2100])) == (seed, found, true)
  }
}
