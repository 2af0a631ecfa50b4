// Checks what's too slow for an ordinary test: adding one reading at a time, and each call on a
// year's log. slow/long_logs.sh passes `timed` to check their times too, which needs an idle
// machine.

import random
import stepfinder

const readings_per_year = 365 * 86_400

fn temperature(count: F64) -> u64 { (40.0 + count / 4095.0 * 210.0).bits() }

fn grows_one_at_a_time() -> Bool {
  readings = List.filled_by(12_000, i => temperature(F64(2700 + i * i % 13)))
  var log = stepfinder.encode([]), reports = 0
  for reading in readings {
    stepfinder.add(edit log, [reading])
    reports += stepfinder.segments(log).count(each => each.is_recalibration)
  }

  Console.print("one at a time: {log.size} bytes, and {reports} reports on the way")
  log.size <= 8787 and reports == 0 and stepfinder.decode(log) == readings
}

// The best of several tries.
fn time_of<T, E>(tries: Size, call: fn() -> T fails E) -> Duration fails E {
  var best = 24h
  for _ in 0..tries {
    start = Clock.monotonic()
    _ = call()
    best = min(best, Clock.monotonic() - start)
  }

  best
}

// Whether twelve copies have the log's readings, in hardly more bytes.
fn files_by_months(log: [u8]) -> Bool {
  count = stepfinder.reading_count(log)
  var size = 0
  for month in 0..12 {
    (start, end) = (count * month / 12, count * (month + 1) / 12)
    part = stepfinder.copy_part(log, start, end - start)
    if stepfinder.decode(part) != stepfinder.decode_part(log, start, end - start) { return false }
    size += part.size
  }

  size <= log.size + 12 * 500 and stepfinder.copy_part(log, 0, count) == log
}

fn handles_a_year(noise: F64, is_timed: Bool) -> Bool {
  var rng = random.new(1)
  var log = stepfinder.encode(
    List.filled_by(readings_per_year, _ => temperature((2700.0 + noise * rng.normal()).round()))
  )

  minute = stepfinder.decode_part(log, 0, 60)
  whole = time_of(3, () => stepfinder.decode(log))
  times = [
    time_of(20, () => stepfinder.add(edit log, minute)),
    time_of(20, () => stepfinder.decode_part(log, readings_per_year / 2, 3600)),
    time_of(20, () => stepfinder.copy_part(log, readings_per_year / 2, 3600)),
    time_of(20, () => stepfinder.reading_count(log)),
  ]

  Console.print("noise of {noise}: {whole} to decode, and {times} to add, read, copy and count")
  count = stepfinder.reading_count(log)
  count == readings_per_year + 20 * 60
    and stepfinder.decode_part(log, count - 60, 60) == minute
    and files_by_months(log)
    and (not is_timed or times.all(time => time < whole / 5))
}

fn main() -> u8 {
  var has_passed = grows_one_at_a_time()
  for noise in [0.0, 4.0, 20.0] {
    if not handles_a_year(noise, Env.args() is ["timed"]) { has_passed = false }
  }

  if has_passed { 0 } else { 1 }
}
