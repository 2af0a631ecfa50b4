// Round steps give readings with few digits, which mustn't be taken for a sign of rounding.

import random
import stepfinder
import ../signals { Instrument, Storage }
import ./helpers { is_on_time, reported }

test "a new span is reported on a transmitter for 100 °C with 4096 counts" {
  nominal = Instrument { scale: 100.0 / 4096.0, offset: 4.0 }
  trimmed = Instrument { ..nominal, scale: 100.6 / 4096.0 }
  counts = signals.steady(6000, 11.0, 2838, each(0..10))
  expect reported(nominal.read(counts[..3000]) + trimmed.read(counts[3000..])) == [3000]
}

test "a change of span from round steps, and back to them, is reported once and on time" {
  set_time_limit(120s)
  storage = each(Storage.full, Storage.single, Storage.decimals(6))
  nominal = Instrument {
    scale: each(100.0, 200.0, 320.0, 600.0) / each(4000.0, 4096.0),
    offset: 4.0,
  }

  for seed in 0..12 {
    var rng = random.new(seed)
    change = (0.005 * (30.0).pow(rng.float())).copysign(rng.normal())
    trimmed = Instrument { ..nominal, scale: nominal.scale * (1.0 + change) }
    counts = signals.drawn(6000, seed)
    (start, end) = (rng.between(200, 2900), rng.between(3100, 5800))
    readings =
      nominal.read(counts[..start]) + trimmed.read(counts[start..end]) + nominal.read(counts[end..])
    found = reported(storage.keep_all(readings))
    expect (seed, found, is_on_time(found, [start, end])) == (seed, found, true)
  }
}

// Every other reading is a short binary fraction, such as 653.125.
test "steps of 0.1875 in three decimals aren't reported" {
  readings =
    Instrument { scale: 0.1875, offset: 40.0 }.read(signals.steady(600, 20.0, seed: each(0..300)))
  expect reported(Storage.decimals(3).keep_all(readings)) == []
}

test "binary steps with more digits than are kept are found, and only their change is reported" {
  set_time_limit(120s)
  (scale, decimals) = each((0.0625, 3), (0.1875, 3), (0.3125, 3), (0.09375, 4), (0.375, 2))
  nominal = Instrument { scale, offset: 40.0 }
  for seed in 0..40 {
    var rng = random.new(seed)
    wider = Instrument { ..nominal, scale: scale * (1.2 + 0.3 * rng.float()) }
    counts = signals.drawn(6000, seed)
    readings =
      Storage.decimals(decimals).keep_all(nominal.read(counts[..5000]) + wider.read(counts[5000..]))
    first = stepfinder.segments(stepfinder.encode(readings))[0]
    expect (seed, (first.calibration?.scale else 0.0).is_near(scale, 0.01 * scale)) == (seed, true)
    expect (seed, is_on_time(reported(readings), [5000])) == (seed, true)
  }
}
