// Round steps give readings with few digits, which mustn't be taken for a sign of rounding.

import ../signals { Instrument }
import ./reports { reported }

test "a new span is reported on a transmitter for 100 °C with 4096 counts" {
  nominal = Instrument { scale: 100.0 / 4096.0, offset: 4.0 }
  trimmed = Instrument { ..nominal, scale: 100.6 / 4096.0 }
  counts = signals.steady(6000, 11.0, 2838, each(0..10))
  expect reported(nominal.read(counts[..3000]) + trimmed.read(counts[3000..])) == [3000]
}
