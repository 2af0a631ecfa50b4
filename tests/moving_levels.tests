// A level that moves fast, on a sensor whose steps are fine.

import math { tau }
import random { Rng }
import ../signals { Curve, Instrument, Storage, long_pattern }
import ./helpers { Writing, is_marked_curved, is_on_time, reports_in, stored, whole_or_by_minutes }
import ./movements { Course, Movement, drawn_recalibration }

const top = 16_777_215.0

fn rising(i: Int) -> F64 { F64(8_000_000 + 200 * i + long_pattern(i)) }

fn zigzagging(i: Int) -> F64 {
  F64(8_000_000 + 300 * min(i % 4000, 4000 - i % 4000) + long_pattern(i))
}

fn flow(count: F64) -> F64 { 250.0 * (count / top).sqrt() }

fn log_of(reading: fn(Int) -> F64) -> List<u64> { List.filled_by(20_000, i => reading(i).bits()) }

test "a 24-bit flow meter that rises steadily isn't reported" {
  set_time_limit(120s)
  readings = log_of(i => flow(rising(i)))
  expect readings[0] == (172.63349664550114).bits()
  expect readings[19_999] == (211.43026294534178).bits()
  expect reports_in(stored(readings, each(whole_or_by_minutes))) == []
}

test "a 24-bit flow meter that rises steadily in 32-bit floats isn't reported" {
  set_time_limit(120s)
  readings = log_of(i => F64(F32(flow(rising(i)))))
  expect reports_in(stored(readings, each(whole_or_by_minutes))) == []
}

test "a 24-bit flow meter that rises and falls isn't reported" {
  set_time_limit(120s)
  readings = log_of(i => flow(zigzagging(i)))
  expect readings[19_999] == (172.63677665077768).bits()
  expect reports_in(stored(readings, each(whole_or_by_minutes))) == []
}

test "a 24-bit platinum thermometer that warms isn't reported" {
  set_time_limit(120s)
  readings = log_of(i => {
    (0.0039083 - (0.0039083 * 0.0039083 - 0.00000231 * rising(i) / top).sqrt()) / 0.000001155
  })

  expect readings[0] == (124.28888491607242).bits()
  expect readings[19_999] == (188.24244177182325).bits()
  expect reports_in(stored(readings, each(whole_or_by_minutes))) == []
}

test "a rising 16-bit flow meter whose 32-bit floats were converted isn't reported" {
  set_time_limit(120s)
  readings = log_of(i => {
    count = F64(20_000 + i + i * i % 10_007 % 2)
    F64(F32(250.0 * (count / 65_535.0).sqrt())) * 1.8 + 32.0
  })

  expect readings[0] == (280.59412841796876).bits()
  expect reports_in(stored(readings, each(whole_or_by_minutes))) == []
}

test "a straight thermometer that rises or zigzags is neither reported nor marked as curved" {
  set_time_limit(120s)
  is_rising = each(true, false)
  readings = log_of(i => 40.0 + (if is_rising { rising(i) } else { zigzagging(i) }) / top * 210.0)
  log = stored(readings, each(whole_or_by_minutes))
  expect reports_in(log) == [] and not is_marked_curved(log)
}

const courses = [Course.ramp, Course.zigzag, Course.swing, Course.rise, Course.warm_up]

// Goes over 1% to 30% of the range, up or down. A rise or a warm-up ends within 3,000 readings.
fn drawn_movement(course: Course, edit rng: Rng) -> Movement {
  reach = 0.01 * (30.0).pow(rng.float()) * if rng.chance(0.5) { 1.0 } else { -1.0 }
  (base, start, length) = (0.4 + 0.2 * rng.float(), rng.below(500), F64(rng.between(800, 2500)))
  duration = match course {
    :swing => 10.0 * length / tau
    :warm_up => length / 20.0
    else => length
  }

  Movement { course, base, reach, start, duration }
}

// An untouched sensor of 16 to 24 bits, with noise of 0.5 to 8 counts. It's straight with no
// `curve`.
fn untouched(course: Course, size: Size, curve: Curve?, storage: Storage, seed: Int) -> List<u64> {
  var rng = random.stream(seed, Int(course))
  highest = F64((1 << [24, 20, 24, 16][seed % 4]) - 1)
  noise = 0.5 * (16.0).pow(rng.float())
  counts = drawn_movement(course, edit rng).counts(size, highest, noise, edit rng)
  if curve is some(bent) { return bent.read_fine(counts, highest, storage) }
  storage.keep_all(Instrument { scale: 210.0 / highest, offset: 40.0 }.read(counts))
}

const shapes: List<Curve?> = [none, Curve.flow_meter, Curve.platinum, Curve.thermistor]

test "drift isn't reported, however fine the sensor, however it moves, and straight or curved" {
  set_time_limit(120s)
  (course, shape) = (each(courses), each(0..shapes.size))
  storage = each(Storage.full, Storage.single, Storage.decimals(4), Storage.decimals(6))
  for seed in 0..8 {
    readings = untouched(course, 5000, shapes[shape], storage, seed)
    faulty = signals.with_faults(readings, if seed < 6 { 0.0 } else { 0.02 })
    expect (seed, reports_in(stored(faulty, :whole))) == (seed, [])
  }
}

test "a fine sensor's drift isn't reported as its log grows, and its first readings settle" {
  set_time_limit(120s)
  (course, shape) = (each(courses), each(0..shapes.size))
  for seed in 0..3 {
    storage = [Storage.full, Storage.decimals(6), Storage.single][seed]
    readings = untouched(course, 24_000, shapes[shape], storage, seed)
    expect (seed, reports_in(stored(readings, :in_batches(1900)))) == (seed, [])
  }
}

// Rounding hides this sensor's steps, and what's left is just what a coarse curve would give.
test "a straight sensor whose level swings smoothly isn't marked as curved by its pace" {
  set_time_limit(120s)
  storage = each(Storage.single, Storage.decimals(3), Storage.decimals(4))
  for seed in 0..40 {
    log = stored(untouched(:swing, 5000, none, storage, seed), :whole)
    expect (seed, is_marked_curved(log)) == (seed, false)
  }
}

// A 24-bit thermometer that rises for 5,000 readings, and may have a wider span from 15,000 on.
fn risen(has_changed: Bool) -> List<u64> {
  log_of(i => {
    count = F64(8_000_000 + 200 * min(i, 5000) + long_pattern(i))
    40.0 + count / top * if has_changed and i >= 15_000 { 211.5 } else { 210.0 }
  })
}

test "a 24-bit thermometer that rose long ago has its change reported, and nothing else" {
  set_time_limit(120s)
  (has_changed, writing) = (each(true, false), each(whole_or_by_minutes))
  readings = risen(has_changed)
  found = reports_in(stored(readings, writing))
  expect not has_changed or readings[19_999] == (153.45749851807943).bits()
  expect if has_changed { is_on_time(found, [15_000]) } else { found == [] }
}

test "a 24-bit thermometer that rose, rested and then changed takes under a byte a reading" {
  set_time_limit(120s)
  readings = risen(has_changed: true)
  expect stored(readings, each(whole_or_by_minutes)).size < readings.size
  expect stored(readings, :whole).size <= 16_699
}

test "a noiseless ramp's new pace is neither reported nor marked as curved" {
  counts = List.filled_by(1200, i => if i < 600 { 500 + 2 * i } else { 1700 + 3 * (i - 600) })
  log = stored(signals.temperatures_of(counts), each(whole_or_by_minutes))
  expect reports_in(log) == [] and not is_marked_curved(log)
}

test "a noiseless ramp's new span is reported" {
  readings = signals.temperatures_of(List.filled_by(1200, i => 500 + 2 * i), 600)
  expect reports_in(stored(readings, each(whole_or_by_minutes))) == [600]
}

test "a 16-bit thermometer has its change reported while it rises" {
  set_time_limit(120s)
  readings = log_of(i => {
    40.0 + F64(10_000 + 2 * i + long_pattern(i)) / 65_535.0 * if i < 10_000 { 210.0 } else { 211.5 }
  })

  expect is_on_time(reports_in(stored(readings, each(whole_or_by_minutes))), [10_000])
}

// An unrounded 24-bit thermometer that takes this course, and is then steady for 10,000 readings or
// more. Its span changes at 13,000.
fn changed_at_rest(course: Course, noise: F64, seed: Int) -> List<u64> {
  var rng = random.stream(seed, Int(course))
  counts = drawn_movement(course, edit rng).counts(13_600, top, noise, edit rng)
  (before, after) = drawn_recalibration(top, 0.002, edit rng)
  before.read(counts[..13_000]) + after.read(counts[13_000..])
}

test "however a level came to rest, a change that's 10,000 readings later is reported once" {
  set_time_limit(120s)
  (course, noise) = (each(Course.rise, Course.warm_up), each(0.5, 1.0, 4.0, 30.0))
  writing = each(Writing.whole, Writing.in_batches(1500))
  for seed in 0..if writing == :whole { 60 } else { 8 } {
    found = reports_in(stored(changed_at_rest(course, noise, seed), writing))
    expect (seed, found, is_on_time(found, [13_000])) == (seed, found, true)
  }
}

test "an unrounded curve that has come to rest isn't reported at its next set point" {
  curve = each(Curve.flow_meter, Curve.platinum)
  for seed in 0..10 {
    var rng = random.new(seed)
    counts = drawn_movement(:rise, edit rng).counts(6000, top, 4.0, edit rng)
    set_points = counts + signals.steady(1000, 4.0, counts[5999] + 800_000, seed)
    expect (seed, reports_in(stored(curve.read_fine(set_points, top, :full), :whole))) == (seed, [])
  }
}
