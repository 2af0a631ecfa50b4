import ./signals { Curve, Formula, Instrument, Storage, thermometer }

test "a curve shows through rounding and faults" {
  storage = each(Storage.full, Storage.single, Storage.decimals(4))
  readings = each(Curve.all).read(signals.swinging(8000, 4.0, 400.0), storage)
  expect shows_near(signals.with_faults(readings, each(0.0, 0.02)), [4000])
}

test "a straight line shows none, whatever its rounding" {
  instrument = Instrument { ..thermometer, formula: each(Formula.all) }
  readings = instrument.read(signals.swinging(8000, each(0.0, 1.0, 20.0), each(10.0, 400.0)))
  expect not shows_near(readings, [1000, 3000, 4000, 7000])
}

test "two lines that meet in a corner aren't a curve" {
  counts = signals.creeping()
  steeper = Instrument { scale: 1.01 * thermometer.scale, offset: 40.0 - 28.0 * thermometer.scale }
  readings = thermometer.read(counts[..10_000]) + steeper.read(counts[10_000..])
  expect not shows_near(readings, [each(10_000, 15_000)])
}

test "a curve shows with no noise, though its level passes each step just once" {
  hold = each(4, 20)
  storage = each(Storage.full, Storage.single, Storage.decimals(4))
  counts = List.filled_by(2000, i => 1000 + i / hold)
  expect shows_near(each(Curve.flow_meter, Curve.thermistor).read(counts, storage), [1000])
}

test "the pattern of a straight line's rounding isn't a curve" {
  rounded =
    List.filled_by(40, i => Point { count: F64(i), value: (100.0 + 0.05126 * F64(i)).round_to(3) })
  expect not arc_check.is_borne_out(
    rounded,
    (rounded + rounded).map(point => point.value.bits()),
    0,
  )
}
