# stepfinder
Compresses a sensor's floating-point readings without losing a bit, and notices when the instrument
has been recalibrated.

Readings such as 178.6153846153846 and 178.35897435897436 look noisy, but began as small integers.
This package infers the scale and offset from the gaps between them, and stores the changes in those
integers. A steady signal goes from eight bytes a reading to under one. Rounding differences are
stored as corrections, and fault markers and values off the steps are stored whole.

## Using it
Add it to your program with `stet add PATH_TO_THIS_FOLDER plant/stepfinder`.

```stet
import plant/stepfinder

fn main() {
  // A 12-bit thermometer, whose range is changed after 600 readings.
  readings = List.filled_by(1000, i => {
    count = 2700 + i * i % 13
    reading = 40.0 + F64(count) / 4095.0 * if i < 600 { 210.0 } else { 211.5 }
    reading.bits()
  })

  log = stepfinder.encode(readings)
  Console.print("{log.size} bytes, exact: {stepfinder.decode(log) == readings}")
  for segment in stepfinder.segments(log) {
    if segment.is_recalibration { Console.print("recalibrated at reading {segment.start}") }
  }
}
```

| Call | What it does |
|-|-|
| `encode(readings)` | Compresses one instrument's readings, given as the `u64` bit patterns of 64-bit floats |
| `decode(log)` | Returns those bit patterns, or fails with a `DecodeError`. A byte can stand for 64 readings, so pass `max_readings:` for a log that you don't trust |
| `encode_floats`, `decode_floats` | The same for `F64`s. An `F64` has only one NaN, so use bit patterns if a NaN's payload is a fault code |
| `segments(log)` | Lists each segment's position, size and calibration, and whether the instrument was recalibrated there |

demo/main.stet is a longer example, which `stet build demo/main.stet -o tmp/demo` builds. FORMAT.md
describes the bytes, and NOTES.md says which recalibrations can't be seen.

## Size and speed
These are from bench/main.stet, on one core of an AMD EPYC. Each log is a simulated year at one reading
a second, which is 252 MB raw, and all but the last three are from a drifting 12-bit thermometer. It
hasn't been tried on a real dryer's logs.

| For each reading | Bytes | To encode | To decode |
|-|-:|-:|-:|
| Noise of 1 count | 0.45 | 6 ns | 3 ns |
| Noise of 4 counts | 0.70 | 5 ns | 3 ns |
| Noise of 20 counts | 0.97 | 6 ns | 3 ns |
| Noise of 4, through a 32-bit float | 0.68 | 5 ns | 3 ns |
| Noise of 4, rounded to six decimals | 0.75 | 6 ns | 3 ns |
| Noise of 4, with 1% faults and strays | 0.77 | 7 ns | 3 ns |
| Noise of 4, recalibrated every 10,000 readings | 0.70 | 8 ns | 2 ns |
| A 24-bit sensor that sweeps its range | 1.14 | 6 ns | 2 ns |
| Stuck at one value | 0.02 | 3 ns | 1 ns |
| No steps at all | 6.03 | 14 ns | 3 ns |

## What's proved
- No bytes can make `decode` or `segments` panic or run forever, short of running out of memory.
  `decode` returns at most `max_readings` readings, and at most 64 for each byte.
- The function that codes a segment uses steps only when that's strictly smaller than the size worked
  out for its plain fallback. That a plain segment really has that size is only tested.
- It records a new calibration only when the segment, with that header, is also strictly smaller than
  it would be on the calibration in force. It never passes over a smaller one of those three codings.
  That the encoder gives it the right calibration in force is only tested.
- A bit pattern can be recovered from its difference from any other, and a number from its zigzag code.

## What's only tested
- **That every reading comes back with its original bits.** Generated histories, with faults, outages,
  garbage and recalibrations, go through both the decoder and a slow one that shares no code with it.
- That the steps are found, that a steady signal takes about a byte, and that other data hardly grows.
- That recalibrations are reported where they begin, and that faults, drift and rounding aren't.
- That a damaged or cut log is refused. Its CRC-32C is checked on every call, which catches accidents
  but not tampering.
- That `encode` doesn't panic.
