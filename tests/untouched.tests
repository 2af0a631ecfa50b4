// An instrument that nobody touched is never reported as recalibrated.

import random
import ../signals { Curve, Instrument, Storage, thermometer }
import ./helpers { reported }

test "a flow meter's or a platinum thermometer's creeping level isn't a recalibration" {
  (curve, storage) = each(
    (Curve.flow_meter, Storage.single),
    (Curve.flow_meter, Storage.decimals(4)),
    (Curve.platinum, Storage.full),
  )

  expect reported(curve.read(signals.creeping(), storage)) == []
}

test "a day in which a flow meter's or a platinum thermometer's level swings isn't reported" {
  curve = each(Curve.flow_meter, Curve.platinum)
  storage = each(Storage.full, Storage.single, Storage.decimals(4))
  expect reported(curve.read(signals.swinging(86_400, 4.0, each(40.0, 400.0)), storage)) == []
}

test "no curve is reported, however it's stored, and whatever its level, drift and noise" {
  set_time_limit(120s)
  curve = each(Curve.all)
  places = each(0..=8)
  storage: Storage = match places {
    7 => :single
    8 => :full
    else => :decimals(places)
  }

  for seed in 0..8 {
    var rng = random.stream(seed, 10 * Int(curve) + places)
    (noise, swing) = ((30.0).pow(rng.float()), (700.0).pow(rng.float().sqrt()))
    counts = signals.swinging(10_000, noise, swing, rng.between(900, 3200), seed)
    readings = signals.with_faults(curve.read(counts, storage), if seed < 6 { 0.0 } else { 0.02 })
    expect (seed, reported(readings)) == (seed, [])
  }
}

// Where no real steps fit, the float's own last place is found instead, and that doubles
// at each power of two.
test "a 32-bit float's last place isn't taken for the instrument's steps" {
  curve = each(Curve.flow_meter, Curve.exponential, Curve.logarithmic)
  counts = signals.swinging(6000, 4.0, 1500.0, 2000, each(0..10))
  expect reported(curve.read(counts, :single)) == []
}

// Three or four levels are too few to show a curve, and some finer steps always fit them.
test "steps that fit a quiet curve by chance aren't a recalibration" {
  curve = each(Curve.all)
  for seed in 0..40 {
    counts = signals.swinging(3000, 0.5, 1.0, 700 + 70 * seed, seed)
    expect (seed, reported(curve.read(counts, :full))) == (seed, [])
  }
}

test "a quiet thermometer isn't reported as it drifts, once its 32-bit floats are turned into °F" {
  celsius = Storage.single.keep_all(thermometer.read(signals.swinging(10_000, 0.5, 20.0)))
  expect reported(celsius.map(bits => (F64.from_bits(bits) * 1.8 + 32.0).bits())) == []
}

// Each count always gives the same value, whatever was done to it on its way to the log.
test "a level that wanders slowly isn't reported, however its values were rounded and converted" {
  set_time_limit(120s)
  storage = each(Storage.full, Storage.single, Storage.decimals(3), Storage.decimals(4))
  (gain, shift) = each((1.0, 0.0), (1.8, 32.0), (1.0 / 3.6, 0.0))
  for seed in 0..20 {
    var rng = random.new(seed)
    instrument = Instrument { ..thermometer, scale: 0.03 + 0.2 * rng.float() }
    (noise, swing) = (0.5 * (8.0).pow(rng.float()), 20.0 * rng.float())
    counts = signals.swinging(8000, noise, swing, rng.between(800, 3300), seed)
    stored = storage.keep_all(instrument.read(counts))
    readings = stored.map(bits => (F64.from_bits(bits) * gain + shift).bits())
    expect (seed, reported(readings)) == (seed, [])
  }
}
