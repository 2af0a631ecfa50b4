import random
import ./signals { Formula, Instrument, thermometer }

// Makes a log with the right checksum, so that a test can reach the checks behind it.
fn sealed(body: [u8], signature: Str = "HSF1") -> List<u8> {
  var log = concat([signature, body])
  log.put_le32(crc.crc32c(0, log))
  log
}

test "a plain log, worked by hand" {
  expect encode([]) == sealed([0])
  expect encode([3, 2, 4]) == sealed([3, 0, 3, 0, 3, 0, 0b00_001_110, 0b1])
}

test "a log that remembers what it was told, worked by hand" {
  expect encode([], is_curved: true) == sealed([1, 0, 0], "HSF2")
  expect encode([], fault_codes: [0x0201, 7, 0x0201])
    == sealed([0, 2, 7, 0, 0, 0, 0, 0, 0, 0, 1, 2, 0, 0, 0, 0, 0, 0, 0], "HSF2")
  expect decode(sealed([2, 0, 0], "HSF2")) fails :malformed
  expect decode(sealed([0, 0xff, 0xff, 0xff, 0xff, 0x7f, 0], "HSF2")) fails :malformed
  expect decode(sealed([0], "HSF3")) fails :unknown_format
}

test "a log remembers that it showed a curve" {
  log = encode(signals.Curve.flow_meter.read(signals.creeping(), :decimals(4)))
  expect Reader.open(log).known.is_curved
}

test "any bit patterns come back" (readings: List<u64>) {
  expect decode(encode(readings)) == readings
}

test "any floats come back" (readings: List<F64>) {
  expect decode_floats(encode_floats(readings)).map(x => x.bits()) == readings.map(x => x.bits())
}

test "random bits come back and hardly grow, at the edges of a segment" {
  var rng = random.new(3)
  count = each(1, 4095, 4096, 4097, 9000)
  readings = List.filled_by(count, _ => rng.next())
  log = encode(readings)
  expect decode(log) == readings
  expect log.size <= 8 * count + count / 50 + 16
}

test "a wrong count, kind or size is refused" {
  expect decode(sealed([2, 0, 2, 0, 0, 0])) == [0, 0]
  expect decode(sealed([])) fails :malformed
  expect decode(sealed([1, 0, 2, 0, 0, 0])) fails :malformed
  expect decode(sealed([3, 0, 2, 0, 0, 0])) fails :malformed
  expect decode(sealed([2, 9, 2, 0, 0, 0])) fails :malformed
  expect decode(sealed([0, 0, 0, 0])) fails :malformed
  expect decode(sealed([2, 0, 2, 0, 0])) fails :malformed
  expect decode(sealed([2, 0, 2, 0, 0, 0, 0])) fails :malformed
  expect decode(sealed([0xff, 0xff, 0xff, 0xff, 0xff, 0x7f, 0, 2, 0, 0, 0])) fails :malformed
}

test "other bytes are told apart from a damaged log" {
  expect decode("time,value\n") fails :unknown_format
  expect decode("HSF1") fails :bad_checksum
  expect decode(concat([encode([1]), "x"])) fails :bad_checksum
}

test "a caller can limit how many readings are decoded" {
  log = encode(List.filled(1000, u64(0)))
  expect decode(log, max_readings: 1000).size == 1000
  expect decode(log, max_readings: 999) fails :too_many_readings(1000)
  expect decode_floats(log, max_readings: 999) fails :too_many_readings(1000)
}

test "a steady signal takes under a byte a reading, whatever the formula" {
  readings = Instrument { ..thermometer, formula: each(Formula.all) }.read(signals.steady(10_000))
  log = encode(readings)
  expect decode(log) == readings
  expect log.size < readings.size
}

test "fault markers and values off the steps keep their bits, and cost only their own bytes" {
  steady = Instrument { ..thermometer, formula: each(Formula.all) }.read(signals.steady(10_000))
  readings = signals.with_faults(steady, 0.02)
  log = encode(readings)
  expect decode(log) == readings
  expect log.size < encode(steady).size + 12 * 200
}

test "readings come back for any scale and offset, even where they overflow" (
  instrument: Instrument,
) {
  readings = signals.with_faults(instrument.read(signals.steady(300, level: 0)), 0.05)
  expect decode(encode(readings)) == readings
}

test "readings come back at the ends of a float's range" {
  scale = each(5e-324, 3e-310, 1.1e-300, 1e37, 1e306, 4e307)
  instrument = Instrument { scale, offset: each(0.0, -1e308), formula: each(Formula.all) }
  readings = instrument.read(signals.steady(300, level: 0))
  expect decode(encode(readings)) == readings
}

test "a long, steady log records its calibration only once" {
  found = segments(encode(thermometer.read(signals.steady(20_000))))
  expect found.size == 5 and found[0].calibration is not none
  expect found.all(each => each.calibration == found[0].calibration)
}

test "a signal that sweeps a 24-bit range needs only small corrections" {
  noise = signals.steady(20_000, level: 0)
  load_cell = Instrument { scale: 500.0 / 16_777_215.0, offset: 3.2, formula: :divide_first }
  readings = load_cell.read(List.filled_by(noise.size, i => 8_000_000 + 30 * i + noise[i]))
  log = encode(readings)
  expect decode(log) == readings
  expect F64(log.size) < 1.4 * F64(readings.size)
}
