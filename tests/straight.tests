// An exactly straight instrument is never taken to be curved.

import ./reports { is_on_time, reported, reports_in, stored }

fn warming_up() -> List<u64> {
  var level = 1_000_000.0
  List.filled_by(60_000, i => {
    count = (F64(i * i % 10_007 % 13) + level).floor()
    if i >= 4000 { level += (11_000_000.0 - level) / 2000.0 }
    span = match i {
      0..=1999 => 205.0
      2000..=33_999 => 210.0
      34_000..=49_999 => 211.5
      else => 215.0
    }

    (40.0 + count / 16_777_215.0 * span).bits()
  })
}

test "a 24-bit thermometer that warms up keeps all of its reports" {
  set_time_limit(120s)
  readings = warming_up()
  expect readings[0] == (52.218952907261425).bits()
  expect readings[59_999] == (180.96501892596595).bits()
  expect is_on_time(reports_in(stored(readings, each(0, 60, 600))), [2000, 34_000, 50_000])
}

fn saturating() -> List<u64> {
  List.filled_by(30_000, i => {
    count = if 2000 <= i < 20_000 {
      min(4095, 4050 + i * i % 10_007 % 401)
    } else {
      2700 + i * i % 13
    }

    span = match i {
      0..=999 => 205.0
      1000..=11_999 => 210.0
      12_000..=24_999 => 211.5
      else => 215.0
    }

    (40.0 + F64(count) / 4095.0 * span).bits()
  })
}

test "so does a 12-bit one that saturates" {
  set_time_limit(120s)
  expect is_on_time(reports_in(stored(saturating(), each(0, 60))), [1000, 12_000, 25_000])
}

test "and so does the start of its log, which ends soon after a change" {
  expect is_on_time(reported(saturating()[..12_840]), [1000, 12_000])
}
