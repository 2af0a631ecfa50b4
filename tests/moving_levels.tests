// A level that moves fast, on a sensor whose steps are fine.

import ./reports { is_marked_curved, reports_in, stored }

const top = 16_777_215.0

fn jitter(i: Int) -> Int { i * i % 10_007 % 13 }

fn rising(i: Int) -> F64 { F64(8_000_000 + 200 * i + jitter(i)) }

fn zigzagging(i: Int) -> F64 {
  F64(8_000_000 + 300 * min(i % 4000, 4000 - i % 4000) + jitter(i))
}

fn flow(count: F64) -> F64 { 250.0 * (count / top).sqrt() }

fn log_of(reading: fn(Int) -> F64) -> List<u64> { List.filled_by(20_000, i => reading(i).bits()) }

test "a 24-bit flow meter that rises steadily isn't reported" {
  set_time_limit(120s)
  readings = log_of(i => flow(rising(i)))
  expect readings[0] == (172.63349664550114).bits()
  expect readings[19_999] == (211.43026294534178).bits()
  expect reports_in(stored(readings, each(0, 60))) == []
}

test "nor is it in 32-bit floats" {
  set_time_limit(120s)
  expect reports_in(stored(log_of(i => F64(F32(flow(rising(i))))), each(0, 60))) == []
}

test "nor is one that rises and falls" {
  set_time_limit(120s)
  readings = log_of(i => flow(zigzagging(i)))
  expect readings[19_999] == (172.63677665077768).bits()
  expect reports_in(stored(readings, each(0, 60))) == []
}

test "nor is a 24-bit platinum thermometer that warms" {
  set_time_limit(120s)
  readings = log_of(i => {
    (0.0039083 - (0.0039083 * 0.0039083 - 0.00000231 * rising(i) / top).sqrt()) / 0.000001155
  })

  expect readings[0] == (124.28888491607242).bits()
  expect readings[19_999] == (188.24244177182325).bits()
  expect reports_in(stored(readings, each(0, 60))) == []
}

test "nor is a 16-bit flow meter whose 32-bit floats were converted" {
  set_time_limit(120s)
  readings = log_of(i => {
    count = F64(20_000 + i + i * i % 10_007 % 2)
    F64(F32(250.0 * (count / 65_535.0).sqrt())) * 1.8 + 32.0
  })

  expect readings[0] == (280.59412841796876).bits()
  expect reports_in(stored(readings, each(0, 60))) == []
}

test "a straight thermometer that moves in those ways is neither reported nor marked as curved" {
  set_time_limit(120s)
  is_rising = each(true, false)
  readings = log_of(i => 40.0 + (if is_rising { rising(i) } else { zigzagging(i) }) / top * 210.0)
  log = stored(readings, each(0, 60))
  expect reports_in(log) == [] and not is_marked_curved(log)
}
