// A span that's halved, doubled or the like is reported as any other is, though the two
// calibrations share steps.

import random
import ../signals { Instrument, Storage, thermometer }
import ./helpers { is_on_time, reported, reports_in, stored, whole_or_by_minutes }

test "a span that's halved, doubled or cut to a third is reported once" {
  set_time_limit(120s)
  (span, change) = (each(105.0, 70.0, 420.0), each(6000, 7000))
  readings = signals.temperatures(30_000, change, new_span: span)
  expect is_on_time(reports_in(stored(readings, each(whole_or_by_minutes))), [change])
}

const ratios = [0.5, 2.0, 1.0 / 3.0, 3.0, 0.25, 1.5]

// Half of the time, the temperature stays the same and the counts jump.
fn respanned(ratio: F64, change: Size, seed: Int) -> List<u64> {
  var rng = random.new(seed)
  (level, noise) = (rng.between(600, 1000), [1.0, 2.0, 4.0, 12.0][seed % 4])
  new_level = if rng.chance(0.5) { level } else { (F64(level) / ratio).to_int_clamped() }
  after = Instrument { ..thermometer, scale: ratio * thermometer.scale }
  thermometer.read(signals.steady(change, noise, level, seed))
    + after.read(signals.steady(700, noise, new_level, seed + 1))
}

test "a span that changes in any simple ratio is reported once, within 32 readings" {
  set_time_limit(120s)
  ratio = ratios[each(0..ratios.size)]
  for seed in 0..150 {
    storage = [Storage.full, Storage.single, Storage.decimals(4)][seed % 3]
    found = reported(storage.keep_all(respanned(ratio, 300 + seed, seed)))
    expect (seed, found, is_on_time(found, [300 + seed])) == (seed, found, true)
  }
}

test "a span that changes in a simple ratio near the end of a full segment is reported on time" {
  set_time_limit(120s)
  ratio = each(0.5, 2.0, 3.0)
  for change in 4020..4120 {
    found = reported(respanned(ratio, change, change))
    expect (change, found, is_on_time(found, [change])) == (change, found, true)
  }
}

test "a span that changes in a simple ratio is reported, though rounded faults fall on its steps" {
  set_time_limit(120s)
  ratio = each(0.5, 2.0, 3.0)
  for seed in 0..60 {
    faulty = signals.with_faults(respanned(ratio, 500, seed), 0.02, seed)
    found = reported(Storage.decimals(4).keep_all(faulty))
    expect (seed, found, is_on_time(found, [500])) == (seed, found, true)
  }
}
