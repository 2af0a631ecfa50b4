// With a fixed number of significant digits, readings lose a decimal at each power of ten.

import ../signals { Instrument }
import ./reports { reported }

// As C's %g prints them. The readings have to be from 1 to 1,000,000.
fn six_digits(readings: [u64]) -> List<u64> {
  readings.map(bits => {
    reading = F64.from_bits(bits)
    reading.round_to(5 - reading.log10().floor().to_int_clamped()).bits()
  })
}

test "a jump from 160 to 75 isn't a recalibration" {
  counts = signals.steady(1000, level: 20_540) + signals.steady(1000, level: 9348)
  expect reported(six_digits(Instrument { scale: 0.007595, offset: 4.0 }.read(counts))) == []
}
