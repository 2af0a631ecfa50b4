// A recalibration is reported on time, even where the readings were rounded to a few decimals.

import random
import ../signals
import ./helpers { is_on_time, reported }

// A 12-bit transmitter's readings, as a historian exports them.
fn exported(counts: [Int], low: F64, span: F64, decimals: Int = 3) -> List<u64> {
  counts.map(count => (low + F64(count) / 4095.0 * span).round_to(decimals).bits())
}

test "a new span under a creeping level is reported on time, and an old one isn't" {
  counts = signals.creeping()
  expect reported(exported(counts, 40.0, 210.0)) == []

  (low, span) = each((39.6, 211.5), (40.5, 208.0))
  found = reported(exported(counts[..10_000], 40.0, 210.0) + exported(counts[10_000..], low, span))
  expect is_on_time(found, [10_000])
}

test "drawn changes of span by half a percent or more are reported once, and on time" {
  set_time_limit(120s)

  // These steps are 37, 51, 122 and 513 of the last decimal.
  (first_span, decimals) = each((1500.0, 2), (210.0, 3), (500.0, 3), (210.0, 4))
  for seed in 0..50 {
    var rng = random.new(seed), low = 40.0, span = first_span
    (noise, swing) = (3.0 * (8.0).pow(rng.float()), (400.0).pow(rng.float()))
    counts = signals.swinging(12_000, noise, swing, rng.between(600, 3500), seed)
    changes = [rng.between(200, 5900), rng.between(6100, 11_800)]
    var readings = List<u64>()
    for end in [changes[0], changes[1], counts.size] {
      readings.append(exported(counts[readings.size..end], low, span, decimals))
      low += rng.normal() / 2.0
      span *= 1.0 + (0.005 * (6.0).pow(rng.float())).copysign(rng.normal())
    }

    found = reported(signals.with_faults(readings, if seed < 40 { 0.0 } else { 0.02 }, seed))
    expect (seed, found, is_on_time(found, changes)) == (seed, found, true)
  }
}

fn before(size: Size, level: Int = 2700) -> List<u64> {
  exported(signals.steady(size, level: level), 40.0, 210.0)
}

fn after(size: Size) -> List<u64> { exported(signals.steady(size, seed: 2), 39.6, 211.5) }

test "a new span near the end of a full segment is reported where it begins" {
  size = each(4030, 4090, 4096, 4099, 4160, 4161)
  expect reported(before(size) + after(500)) == [size]
}

test "a new span is reported once, after an outage or soon after a jump in the level" {
  outage = List.filled(20_000, each(signals.fault_markers[0], (-9999.0).bits()))
  expect reported(outage + before(500) + after(500)) == [20_500]
  expect reported(before(500) + outage + after(500)) == [500]
  expect reported(before(500, 1000) + before(70) + after(500)) == [570]
}

test "a few readings on another span aren't a recalibration" {
  expect reported(before(500) + after(each(5, 20, 31)) + before(500)) == []
}

// Such readings look as if they had two decimals.
test "a span whose steps are exactly 0.05 is told from one that's a percent wider" {
  nominal = exported(signals.steady(1000), 40.0, 204.75)
  wider = exported(signals.steady(1000, seed: 2), 40.02, 206.8)
  expect is_on_time(reported(nominal + wider + nominal), [1000, 2000])
}

test "nothing is reported where a step is under 16 of the last decimal" {
  span = each(8.0, 20.0, 40.0, 60.0)
  counts = signals.swinging(8000, each(2.0, 20.0), 400.0)
  readings = exported(counts[..3000], 40.0, span) + exported(counts[3000..], 40.0, 1.02 * span)
  expect reported(readings) == []
}
