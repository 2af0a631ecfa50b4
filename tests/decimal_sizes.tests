// A steady signal with fixed decimals takes about what it would as whole numbers, or less.

import stepfinder
import ./reports { reported }

fn two_decimals(counts: [Int], span: F64) -> List<u64> {
  counts.map(count => (F64(count) / 4095.0 * span).round_to(2).bits())
}

test "a thermometer for 250 °C in two decimals takes at most a byte a reading" {
  readings = two_decimals(List.filled_by(10_000, i => 500 + i * i % 13), 250.0)
  expect readings[..4].map(bits => F64.from_bits(bits)) == [30.53, 30.59, 30.77, 31.07]
  expect reported(readings) == []
  expect stepfinder.encode(readings).size <= 10_000
}

test "one for 400 °C takes at most 1.2" {
  readings = two_decimals(List.filled_by(10_000, i => 2400 + i * i % 10_007 % 17), 400.0)
  expect readings[..4].map(bits => F64.from_bits(bits)) == [234.43, 234.53, 234.82, 235.31]
  expect reported(readings) == []
  expect stepfinder.encode(readings).size <= 12_000
}
