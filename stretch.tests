import ./signals { Instrument, thermometer }

fn rounded(instrument: Instrument, level: Int = 2700, decimals: Int = 3) -> List<u64> {
  readings = instrument.read(signals.steady(2000, level: level))
  readings.map(bits => F64.from_bits(bits).round_to(decimals).bits())
}

fn measured(readings: [u64]) -> Stretch {
  Stretch.starting(readings, 3) else panic("the readings are on steps")
}

const wider = Instrument { ..thermometer, scale: 1.005 * thermometer.scale }

test "the scale is measured to a tenth of a percent, despite faults and what follows" {
  readings = signals.with_faults(rounded(thermometer)[..500] + rounded(wider), each(0.0, 0.05))
  expect (measured(readings).scale() / thermometer.scale).is_near(1.0, 0.001)
  expect ((Stretch.ending(readings, 3)?.scale() else 0.0) / wider.scale).is_near(1.0, 0.001)
}

test "another level is in line, and another calibration isn't" {
  first = measured(rounded(thermometer))
  expect first.is_in_line_with(measured(rounded(thermometer, each(2700, 2720, 300))))
  expect not first.is_in_line_with(measured(rounded(wider)))
}

test "there's no stretch without steps that show in the last decimal" {
  expect Stretch.starting([], 3) is none
  expect Stretch.starting(signals.stepless(500), 3) is none
  expect Stretch.starting(rounded(thermometer, decimals: 4), 3) is none
  expect Stretch.starting(rounded(thermometer, decimals: 2), 2) is none
}
