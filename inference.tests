import ./signals { Formula, Instrument, thermometer }

// Whether the instrument's scale is found, and each reading is then given its true count.
fn recovers(instrument: Instrument, counts: [Int], fault_share: F64 = 0.0) -> Bool {
  readings = instrument.read(counts)
  found = infer(signals.with_faults(readings, fault_share, counts[0])) else return false
  first = found.count_of(readings[0]) else return false
  (found.calibration.scale / instrument.scale).is_near(1.0, 1e-3)
    and readings.map(bits => found.count_of(bits))
      == counts.map(count => some(grid.Count(count - counts[0] + first)))
}

test "the counts are recovered, whatever the formula, the noise and the faults" {
  instrument = Instrument { ..thermometer, formula: each(Formula.all) }
  noise = each(0.5, 4.0, 40.0)
  fault_share = each(0.0, 0.1)
  for seed in 0..10 {
    expect recovers(instrument, signals.steady(200, noise, 2700 + seed, seed), fault_share)
  }
}

test "the counts are recovered for scales and offsets of any size" {
  (scale, offset) = each(
    (0.1, 0.0),
    (0.05, -135.0),  // The readings are around zero.
    (1.0, 0.0),
    (0.0625, -55.0),
    (3.0, 5_000_000.0),
    (1.7e-9, 1.0e-3),
    (0.37, -1.0e7),
    (1.3e200, 7.7e202),
    (1.3e-200, -7.7e-198),
  )

  expect recovers(Instrument { scale, offset }, signals.steady(200))
}

test "a step is found even when no two readings are one step apart" {
  counts = List.filled_by(100, i => 1000 * i + 6 * (i % 5) + 31 * (i % 3))
  expect recovers(thermometer, counts)

  // A 24-bit converter, with a thousand counts of noise.
  load_cell = Instrument { scale: 500.0 / 16_777_215.0, offset: -3.2 }
  for seed in 0..10 {
    expect recovers(load_cell, signals.steady(200, 1000.0, 9_000_000, seed))
  }
}

test "two far clusters aren't taken for two steps" {
  counts = signals.steady(100, 1.0)
  expect recovers(thermometer, List.filled_by(100, i => counts[i] + 1000 * (i / 20 % 2)))
}

test "a slow signal is sampled by its changes" {
  expect recovers(thermometer, List.filled_by(4000, i => 100 + i / 300))
}

test "readings from a 32-bit float are noticed" {
  formula = each(Formula.all)
  found = infer(Instrument { ..thermometer, formula }.read(signals.steady(100)))
  expect found?.calibration.is_single == (formula == :single)
}

test "nothing is found where there are no steps" {
  for seed in 0..50 { expect infer(signals.stepless(100, seed)) is none }
  expect infer([]) is none
  expect infer(List.filled(100, (1.5).bits())) is none
  expect infer(signals.fault_markers) is none
}

test "whatever is found has a positive scale" (readings: List<F64>) {
  if infer(readings.map(reading => reading.bits())) is some(found) {
    expect found.calibration.scale > 0.0 and found.calibration.scale.is_finite()
  }
}

test "a scale is measured again once the readings go far, and a stray doesn't spoil it" {
  instrument = Instrument { ..thermometer, formula: :single }
  near = instrument.read(signals.steady(100, 2.0, 3000))
  rough = infer(near) else panic("the signal is steady")
  expect sharpen(rough, near) == rough

  var far = instrument.read(signals.steady(9, 2.0, 1000))
  far[4] = (F64.from_bits(far[4]) + 0.002).bits()
  expect rough.count_of(far[4]) is not none
  sharp = sharpen(rough, far)
  expect sharp.calibration.scale.is_near(thermometer.scale, 2e-8) and sharp.span > 1900.0
  expect not sharp.is_recalibration_of(rough)
}

// std doesn't claim this, and rounding to decimals would go unseen in a value that had none.
test "any finite float has a last digit" (value: Finite) {
  expect decimal_exponent(value) is some(last) and -324 <= last <= 308
}

test "the floats on both sides of every power of two have a last digit" {
  for exponent in 0..2047 {
    for fraction in [0, 1, (1 << 52) - 1] {
      value = F64.from_bits(u64((exponent << 52) + fraction))
      expect decimal_exponent(value) is some(last) and -324 <= last <= 308
      expect decimal_exponent(-value) == decimal_exponent(value)
    }
  }
}

test "a fine sensor's steps are found while its level moves at a steady pace" {
  load_cell = Instrument { scale: 500.0 / 16_777_215.0, offset: -3.2 }
  (pace, noise) = (each(100, 200, 1000), signals.steady(200, 4.0, 9_000_000))
  expect recovers(load_cell, List.filled_by(200, i => noise[i] + pace * i))
}
