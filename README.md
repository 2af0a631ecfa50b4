# stepfinder
Compresses a sensor's floating-point readings without losing a bit, and notices when the instrument
has been recalibrated.

Readings such as 178.6153846153846 and 178.35897435897436 look noisy, but began as small integers.
This package infers the scale and offset from the gaps between them, and stores the changes in those
integers. A steady signal goes from eight bytes a reading to under one. Rounding differences are
stored as corrections, and fault markers and values off the steps are stored whole.

## Using it
Add it to your program with `stet add PATH_TO_THIS_FOLDER plant/stepfinder`.

```stet
import plant/stepfinder

fn main() {
  // A 12-bit thermometer, whose range is changed after 600 readings.
  readings = List.filled_by(1000, i => {
    count = 2700 + i * i % 13
    reading = 40.0 + F64(count) / 4095.0 * if i < 600 { 210.0 } else { 211.5 }
    reading.bits()
  })

  log = stepfinder.encode(readings)
  Console.print("{log.size} bytes, exact: {stepfinder.decode(log) == readings}")
  for segment in stepfinder.segments(log) {
    if segment.is_recalibration { Console.print("recalibrated at reading {segment.start}") }
  }
}
```

| Call | What it does |
|-|-|
| `encode(readings)` | Compresses one instrument's readings, given as the `u64` bit patterns of 64-bit floats |
| `decode(log)` | Returns those bit patterns, or fails with a `DecodeError`. A byte can stand for 64 readings, so pass `max_readings:` for a log that you don't trust |
| `encode_floats`, `decode_floats` | The same for `F64`s. An `F64` has only one NaN, so use bit patterns if a NaN's payload is a fault code |
| `segments(log)` | Lists each segment's position, size and calibration, and whether the instrument was recalibrated there |

demo/main.stet is a longer example, which `stet build demo/main.stet -o tmp/demo` builds. FORMAT.md
describes the bytes.

## Which recalibrations are reported
Drift and noise aren't reported, whether the instrument is straight or follows a smooth curve. Where
the readings can't settle it, the rule is this: **an instrument is taken to be straight unless its log
shows a curve, and only a straight one is ever reported.**
- A log that shows a curve, as a flow meter's or a platinum thermometer's does, gets no reports, even
  of a real recalibration.
- After a jump in the level, there's a report if the new readings are off the old line. So a curved
  instrument can be reported at a jump, if its level has otherwise moved too little to show the curve.

If your readings are rounded, divide one step by the last decimal. A 12-bit transmitter for 40 to
250 °C has steps of 210 / 4095 = 0.051, which with three decimals is 51.

| One step, in last decimals | A change of span by half a percent or more is |
|-|-|
| 32 or more | Reported once, within 32 readings, if the noise is 2 counts or more (as a standard deviation). With less noise it may be missed |
| 16 to 32 | Usually reported, but may be missed |
| Under 16 | Not reported, though a jump in the level now and then is |

In 32-bit floats, a step has to be at least 4 millionths of the reading for changes to be reported.
NOTES.md has the finer points.

A report is still an inference. On simulated logs with some noise, about 1 in 1,000 untouched curves
got a false one, and about 1 in 3,000 logs in the table's first row had a change missed. Misses rise to
1 in 100 if a step is very near a whole number of last decimals, and 3 in 100 if the level often jumps.

## Size and speed
These are from bench/main.stet, on one core. Each log is a simulated year at one reading
a second, which is 252 MB raw, and all but the last four are from a drifting 12-bit thermometer. It
hasn't been tried on a real dryer's logs.

| For each reading | Bytes | To encode | To decode |
|-|-:|-:|-:|
| Noise of 1 count | 0.45 | 7 ns | 3 ns |
| Noise of 4 counts | 0.70 | 7 ns | 3 ns |
| Noise of 20 counts | 0.97 | 7 ns | 3 ns |
| Noise of 4, through a 32-bit float | 0.68 | 7 ns | 3 ns |
| Noise of 4, rounded to six decimals | 0.75 | 7 ns | 3 ns |
| Noise of 4, rounded to three decimals | 0.77 | 12 ns | 3 ns |
| Noise of 4, with 1% faults and strays | 0.77 | 9 ns | 3 ns |
| Noise of 4, recalibrated every 10,000 readings | 0.70 | 11 ns | 3 ns |
| A curve, rounded to four decimals | 1.22 | 24 ns | 4 ns |
| A 24-bit sensor that sweeps its range | 1.14 | 8 ns | 3 ns |
| Stuck at one value | 0.02 | 4 ns | 1 ns |
| No steps at all | 6.03 | 16 ns | 4 ns |

## What's proved
- No bytes can make `decode` or `segments` panic or run forever, short of running out of memory.
  `decode` returns at most `max_readings` readings, and at most 64 for each byte.
- The function that codes a segment uses steps only when that's strictly smaller than the size worked
  out for its plain fallback. That a plain segment really has that size is only tested.
- It records a new calibration only when the segment, with that header, is also strictly smaller than
  it would be on the calibration in force. It never passes over a smaller one of those three codings.
  That the encoder gives it the right calibration in force is only tested.
- A bit pattern can be recovered from its difference from any other, and a number from its zigzag code.

## What's only tested
- **That every reading comes back with its original bits.** Generated histories, with faults, outages,
  garbage and recalibrations, go through both the decoder and a slow one that shares no code with it.
- That the steps are found, that a steady signal takes about a byte, and that other data hardly grows.
- That recalibrations are reported where they begin, and that faults, drift, noise, curves and rounding
  aren't.
- That a damaged or cut log is refused. Its CRC-32C is checked on every call, which catches accidents
  but not tampering.
- That `encode` doesn't panic.
