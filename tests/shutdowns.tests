// A recalibration around a long outage of one value that wasn't named is reported once.

import random
import ../signals { Instrument, Storage, temperatures, thermometer }
import ./helpers { Writing, reports_in, stored, whole_or_by_minutes }

fn is_one_within(reports: [Int], first: Int, last: Int) -> Bool {
  reports is [at] and first <= at <= last
}

test "a change just before a shutdown is reported, and the shutdown alone isn't" {
  set_time_limit(120s)
  (has_changed, value) = (each(true, false), each(F64.nan(), -999.0, 0.0))
  var readings = temperatures(30_000, if has_changed { 5995 } else { none })
  for edit bits in readings[6000..13_200] { bits = value.bits() }
  found = reports_in(stored(readings, each(whole_or_by_minutes)))
  expect if has_changed { is_one_within(found, 5995, 13_232) } else { found == [] }
}

test "a change that first shows in a trial run inside a shutdown is reported" {
  set_time_limit(120s)
  has_changed = each(true, false)
  var readings = temperatures(30_000, if has_changed { 5000 } else { none })
  for edit bits in readings[5000..8600] { bits = F64.nan().bits() }
  for edit bits in readings[8620..12_220] { bits = F64.nan().bits() }
  found = reports_in(stored(readings, each(whole_or_by_minutes)))
  expect if has_changed { is_one_within(found, 5000, 12_252) } else { found == [] }
}

// The change is at `start`, and the last outage ends at `end`.
data Shutdown { readings: List<u64>, start: Size, end: Size }

// One to three outages, each after a run of 1 to 100 readings whose span is wider by `gain`. Half
// of the time, the first run is left out, so that the change is made while the instrument is off.
fn Shutdown.drawn(gain: F64, seed: Int) -> Shutdown {
  var rng = random.new(seed)
  (level, noise) = (rng.between(600, 3300), 2.0 * (6.0).pow(rng.float()))
  after = Instrument { ..thermometer, scale: gain * thermometer.scale }
  var readings = thermometer.read(signals.steady(rng.between(2000, 6000), noise, level, seed))
  start = readings.size
  for outage in 0..rng.between(1, 3) {
    size = if outage == 0 and rng.chance(0.5) {
      0
    } else {
      (100.0).pow(rng.float()).to_int_clamped()
    }

    readings.append(after.read(signals.steady(size, noise, level, seed + outage + 1)))

    // 0.0 is on the old steps, and the last is a reading that has stuck.
    values = [F64.nan().bits(), (-999.0).bits(), (0.0).bits(), readings[readings.size - 1]]
    readings.grow_by(rng.between(1000, 9000), values[seed % 4])
  }

  end = readings.size
  readings.append(after.read(signals.steady(6000, noise, level, seed + 9)))
  storage = [Storage.full, Storage.single, Storage.decimals(6)][seed % 3]
  Shutdown { readings: storage.keep_all(readings), start, end }
}

test "whatever runs and outages follow a change, it's reported once, and with none nothing is" {
  set_time_limit(120s)
  (gain, writing) = (each(1.0, 1.007, 1.1, 0.5, 2.0), each(Writing.whole, Writing.in_batches(1500)))
  for seed in 0..if writing == :whole { 60 } else { 12 } {
    Shutdown { readings, start, end } = Shutdown.drawn(gain, seed)
    found = reports_in(stored(readings, writing))
    is_right = if gain == 1.0 { found == [] } else { is_one_within(found, start - 32, end + 32) }
    expect (seed, found, is_right) == (seed, found, true)
  }
}
