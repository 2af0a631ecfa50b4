// A steady signal with fixed decimals takes about what it would as whole numbers, or less.

import random
import stepfinder
import ../signals
import ./helpers { reported }

fn two_decimals(counts: [Int], span: F64) -> List<u64> {
  counts.map(count => (F64(count) / 4095.0 * span).round_to(2).bits())
}

test "a thermometer for 250 °C in two decimals takes at most a byte a reading" {
  readings = two_decimals(List.filled_by(10_000, i => 500 + signals.pattern(i)), 250.0)
  expect readings[..4].map(bits => F64.from_bits(bits)) == [30.53, 30.59, 30.77, 31.07]
  expect reported(readings) == []
  expect stepfinder.encode(readings).size <= 10_000
}

test "a thermometer for 400 °C in two decimals takes at most 1.2 bytes a reading" {
  readings = two_decimals(List.filled_by(10_000, i => 2400 + i * i % 10_007 % 17), 400.0)
  expect readings[..4].map(bits => F64.from_bits(bits)) == [234.43, 234.53, 234.82, 235.31]
  expect reported(readings) == []
  expect stepfinder.encode(readings).size <= 12_000
}

type Shape = noisy | held | around_zero | with_markers | failing | in_single

test "whatever its step and decimals, a steady signal takes about what whole numbers would" {
  set_time_limit(120s)
  (shape, decimals) = (each(Shape.all), each(1..=4))
  per_unit = (10.0).powi(decimals)
  for seed in 0..50 {
    var rng = random.stream(seed, 10 * Int(shape) + decimals)

    // A step is from 1 to 100 last decimals, and the noise is from 0.5 to 10 counts.
    (step, noise) = ((100.0).pow(rng.float()) / per_unit, 0.5 * (20.0).pow(rng.float()))
    level = if shape == :around_zero { 0 } else { rng.between(300, 3800) }
    counts = signals.steady(10_000, noise, level, seed)
    readings = List.filled_by(counts.size, i => {
      if shape == :with_markers and rng.chance(0.01) { return -9999.0 }
      if shape == :failing and i > 4000 and rng.chance(0.2) { return -9999.0 }
      (F64(counts[if shape == :held { i / 5 } else { i }]) * step).round_to(decimals)
    })

    stored = if shape == :in_single { readings.map(reading => F64(F32(reading))) } else { readings }
    log = stepfinder.encode_floats(stored)
    expect stepfinder.decode(log) == stored.map(reading => reading.bits())

    // Whole numbers can be plain, and so do without the headers of a column of corrections.
    whole = stepfinder.encode_floats(readings.map(reading => (reading * per_unit).round())).size
    is_about_as_small = log.size <= whole + whole / 5 + 300
    expect (seed, log.size, whole, is_about_as_small) == (seed, log.size, whole, true)
  }
}

test "a new set point in the middle of a segment costs little" {
  for seed in 0..40 {
    var rng = random.new(seed)
    (span, jump) = (100.0 + 200.0 * rng.float(), rng.between(4500, 7800))
    counts = signals.steady(jump, seed: seed) + signals.steady(10_000 - jump, level: 1500)
    size = stepfinder.encode(two_decimals(counts, span)).size
    expect (seed, size, size <= 11_000) == (seed, size, true)
  }
}
