// Named fault codes are never mistaken for a recalibration, and don't hide a real one.

import stepfinder
import ./reports { is_on_time, reported }

const codes = [-9999.0, -9998.0, -9997.0, -9996.0].map(code => code.bits())

// 10,000 readings, of which those from `change` on have a wider span.
fn temperatures(change: Size = 10_000) -> List<u64> {
  List.filled_by(10_000, i => {
    (40.0 + F64(2700 + i * i % 13) / 4095.0 * if i < change { 210.0 } else { 211.5 }).bits()
  })
}

fn with_short_outage(take readings: List<u64>) -> List<u64> {
  for i in 5000..5300 { readings[i] = codes[i % 4] }
  readings
}

test "five minutes of switching among four codes aren't reported" {
  readings = with_short_outage(temperatures())
  expect reported(readings, fault_codes: codes) == []
  expect stepfinder.encode(readings, fault_codes: codes).size <= 10_000
}

test "a new span in those five minutes is reported once" {
  expect reported(with_short_outage(temperatures(5300)), fault_codes: codes) == [5000]
}

test "an outage that fills most of the log, or begins it, isn't reported" {
  (start, end) = each((500, 9500), (0, 5000))
  var readings = temperatures()
  for i in start..end { readings[i] = codes[i * i % 13 % 4] }
  expect reported(readings, fault_codes: codes) == []
}

test "a code that never occurs changes nothing" {
  readings = temperatures(5000)
  expect reported(readings, fault_codes: codes[..1]) == [5000]
  expect stepfinder.encode(readings, fault_codes: codes[..1]) == stepfinder.encode(readings)
}

test "a real reading that's named by mistake comes back, and doesn't hide a new span" {
  readings = temperatures(5000)
  expect is_on_time(reported(readings, fault_codes: readings[..1]), [5000])
}
