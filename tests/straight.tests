// An exactly straight instrument is never taken to be curved.

import random
import stepfinder
import ../signals { Storage }
import ./helpers {
  Writing, is_marked_curved, is_on_time, reported, reports_in, stored, whole_or_by_minutes,
}
import ./movements { Course, Movement, drawn_recalibration }

fn warming_up() -> List<u64> {
  var level = 1_000_000.0
  List.filled_by(60_000, i => {
    count = (F64(signals.long_pattern(i)) + level).floor()
    if i >= 4000 { level += (11_000_000.0 - level) / 2000.0 }
    span = match i {
      0..=1999 => 205.0
      2000..=33_999 => 210.0
      34_000..=49_999 => 211.5
      else => 215.0
    }

    (40.0 + count / 16_777_215.0 * span).bits()
  })
}

test "a 24-bit thermometer that warms up keeps all of its reports" {
  set_time_limit(120s)
  readings = warming_up()
  expect readings[0] == (52.218952907261425).bits()
  expect readings[59_999] == (180.96501892596595).bits()
  writing = each(Writing.whole, Writing.in_batches(60), Writing.in_batches(600))
  expect is_on_time(reports_in(stored(readings, writing)), [2000, 34_000, 50_000])
}

fn saturating() -> List<u64> {
  List.filled_by(30_000, i => {
    count = if 2000 <= i < 20_000 {
      min(4095, 4050 + i * i % 10_007 % 401)
    } else {
      2700 + signals.pattern(i)
    }

    span = match i {
      0..=999 => 205.0
      1000..=11_999 => 210.0
      12_000..=24_999 => 211.5
      else => 215.0
    }

    signals.temperature(count, span)
  })
}

test "a 12-bit thermometer that saturates keeps all of its reports" {
  set_time_limit(120s)
  log = stored(saturating(), each(whole_or_by_minutes))
  expect is_on_time(reports_in(log), [1000, 12_000, 25_000])
}

test "a thermometer that saturates keeps its reports, if its log ends soon after a change" {
  expect is_on_time(reported(saturating()[..12_840]), [1000, 12_000])
}

const courses = [Course.warm_up, Course.swing, Course.saturation]

// A sensor of 12 to 24 bits that's recalibrated once. Half of the time, its values are held.
fn changed_on_the_move(course: Course, size: Size, seed: Int) -> List<u64> {
  var rng = random.stream(seed, courses.find(course) else panic("it's one of those"))
  top = F64((1 << (12 + 4 * (seed % 4))) - 1)
  (duration, noise) = (200.0 * (20.0).pow(rng.float()), 0.3 * (30.0).pow(rng.float()))
  (share, start) = (0.3 + 0.3 * rng.float(), rng.below(size / 3))
  (base, reach) = if course == :swing { (0.5, share / 8.0) } else { (0.1, share) }
  counts = Movement { course, base, reach, start, duration }.counts(size, top, noise, edit rng)
  hold = max(rng.between(-30, 30), 1)
  held = List.filled_by(size, i => counts[i - i % hold])
  (before, after) = drawn_recalibration(top, 0.0005, edit rng)
  change = rng.between(100, size - 100)
  before.read(held[..change]) + after.read(held[change..])
}

test "one recalibration never marks a straight instrument as curved, however its level moves" {
  set_time_limit(120s)
  course = each(courses)
  for seed in 0..60 {
    log = stepfinder.encode(changed_on_the_move(course, 4000, seed))
    expect (seed, is_marked_curved(log)) == (seed, false)
  }
}

test "one recalibration never marks a straight instrument as curved as its log grows" {
  set_time_limit(120s)
  course = each(courses)
  for seed in 0..8 {
    log = stored(changed_on_the_move(course, 20_000, seed), :in_batches(1500 + 100 * seed))
    expect (seed, is_marked_curved(log)) == (seed, false)
  }
}

test "one recalibration doesn't mark rounded readings as curved, if they still show their steps" {
  set_time_limit(120s)
  (course, storage) = (each(courses), each(Storage.single, Storage.decimals(4)))

  // These are the sensors of 12 and 16 bits.
  for seed in List.filled_by(30, i => i / 2 * 4 + i % 2) {
    log = stepfinder.encode(storage.keep_all(changed_on_the_move(course, 4000, seed)))
    expect (seed, is_marked_curved(log)) == (seed, false)
  }
}
