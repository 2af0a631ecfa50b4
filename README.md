# stepfinder
This package compresses a sensor's floating-point readings without losing a bit, and notices when the
instrument has been recalibrated.

Readings such as 178.6153846153846 and 178.35897435897436 look noisy, but began as small integer counts.
The package infers the scale and offset, or *steps*, and stores the changes in those counts, so a steady
signal goes from eight bytes a reading to under one. Fault markers and values off the steps are stored whole.

A log is a list of *segments* of up to 4096 readings. Each is coded on steps, or else is *plain*, which
packs the changes between the bit patterns. A *report* is a segment that's marked as a recalibration.
Drift and noise aren't reported, but a report is still an inference, so read the [limits](#limits).

## Using it
Add it to your program with `stet add PATH_TO_THIS_FOLDER plant/stepfinder`.

```stet
import plant/stepfinder

fn main() {
  // A 12-bit thermometer, whose span is changed after 600 readings.
  readings = List.filled_by(1000, i => {
    40.0 + F64(2700 + i * i % 13) / 4095.0 * if i < 600 { 210.0 } else { 211.5 }
  })

  // A logger starts with an empty log, and adds a batch every minute.
  var log = stepfinder.encode_floats([], fault_codes: [-9999.0])
  for batch in readings.chunks(60) { stepfinder.add_floats(edit log, batch) }

  Console.print("{log.size} bytes, exact: {stepfinder.decode_floats(log) == readings}")
  for segment in stepfinder.segments(log) {
    if segment.is_recalibration { Console.print("recalibrated at reading {segment.start}") }
  }
}
```

It prints:

```text
729 bytes, exact: true
recalibrated at reading 600
```

| Call | What it does |
|-|-|
| `encode(readings)` | It compresses one instrument's readings, given as the `u64` bit patterns of 64-bit floats. |
| `add(edit log, batch)` | It adds readings to the end of a log. |
| `decode(log)` | It returns the bit patterns. A byte can stand for 64, so pass `max_readings:` for a log that you don't trust. |
| `decode_part(log, start, count)` | It returns just those readings, or fails with `OutOfRange`, which has the log's `reading_count`. |
| `copy_part(log, start, count)` | It returns a new log of just those readings, or fails as `decode_part` does. |
| `reading_count(log)` | It returns how many readings the log has. |
| `segments(log)` | It lists each segment's position, size and calibration, and whether it's a report. |
| `encode_floats`, `add_floats`, `decode_floats`, `decode_part_floats` | These do the same for `F64`s. |

A damaged log is refused with a `DecodeError`, and so is a file with no bytes. demo/main.stet is a longer
example, which `stet build demo/main.stet -o tmp/demo` builds. FORMAT.md describes the bytes.

**Say what you know of the instrument,** when you encode or add. The log remembers it, and it can't be
taken back. Every reading comes back even if what you say is untrue.
- Pass `is_curved: true` if the readings aren't a straight line in the sensor's counts, as with a
  square-root flow meter or a thermistor. The log then gets no reports.
- Pass `fault_codes:` if the instrument sends special values in place of readings. Reports then go by the
  other readings alone. A code has to match in every bit, so 0.0 doesn't name -0.0.

**Save the whole log after you add to it,** in a way that survives a crash, as `io.save` does. Adding
changes both of its ends. It needs only those bytes, so a logger can restart at any time.

**Wait for a report to settle before you rely on it.** A change should be reported once, within 32 readings
of where it was made. One that's made in an outage of one value or of named codes is reported between the
outage's start and 32 readings after its end. As a log grows, a report usually shows once 100 readings have
followed the change, and should by 500, not counting repeats and faults. It may move or go until 10,000
readings of any kind follow it. After that, only a curve can withhold it.

**Use `copy_part` to send one shift or keep the last 90 days.** Decoding a part and encoding it again would
forget what the log was told, lose a report at the part's start, and list other offsets. A copy is an
ordinary log, whose positions count from 0. It keeps the original's codes and curve, even with no readings.

## Size and speed
These are from bench/main.stet, on one core. Each log is a simulated year at one reading a second, which is
252 MB raw, and all but the last four are from a drifting 12-bit thermometer.

| For each reading | Bytes | To encode | To decode |
|-|-:|-:|-:|
| Noise of 1 count | 0.45 | 14 ns | 6 ns |
| Noise of 4 counts | 0.70 | 12 ns | 7 ns |
| Noise of 20 counts | 0.97 | 14 ns | 6 ns |
| Noise of 4, through a 32-bit float | 0.68 | 13 ns | 5 ns |
| Noise of 4, rounded to six decimals | 0.75 | 12 ns | 6 ns |
| Noise of 4, rounded to three decimals | 0.77 | 21 ns | 6 ns |
| Noise of 4, rounded to two decimals | 0.77 | 31 ns | 5 ns |
| Noise of 4, with 1% faults and strays | 0.77 | 14 ns | 5 ns |
| Noise of 4, with 3% outages of named codes | 0.72 | 23 ns | 5 ns |
| Noise of 4, recalibrated every 10,000 readings | 0.70 | 21 ns | 6 ns |
| A curve, rounded to four decimals | 0.84 | 76 ns | 5 ns |
| A 24-bit sensor that sweeps its range | 1.14 | 15 ns | 6 ns |
| Stuck at one value | 0.02 | 7 ns | 3 ns |
| No steps at all | 6.03 | 32 ns | 7 ns |

On a year's log with noise of 4 counts, decoding it all takes 180 ms, adding a minute or copying an hour
19 ms, and reading an hour or counting 11 ms. Each of those checks every byte. Adding makes one copy of the
bytes, and on a steady signal decodes only the last 20,000 readings or so.

## What's proved
These hold for every input and whatever you say of the instrument, short of running out of memory. They're
about logs that this version wrote, however those were grown or copied. The calls for floats wrap those for
bit patterns, and are only tested unless they're named here. The claims are in proved.stet and stepfinder.stet.

- **Every reading comes back with its original bits,** from `decode`, and from `decode_floats` after
  `encode_floats`. `add` accepts any batch, which comes back after the earlier readings.
- **A part or a copy gives back just its own readings,** and is refused just when it isn't all in the log.
  That refusal and `reading_count` both give the number of readings.
- **A log whose instrument was said to be curved never has a report,** whenever that was said. A log and its
  copies keep every code that was named, and stay marked as curved once they are.
- **A report that 10,000 readings follow never moves or goes,** unless the log is then marked as curved.
- **A copy has the reports that fall in its part, at the same readings, and no others.** Its segments begin
  where the original's did, apart from the first. Each is plain, or lists the original's calibration.
- **A segment uses steps only when it's strictly smaller than plain,** with each group of that packed at its
  best width. No segment from `encode` takes more than 5 bytes plus 8 1/64 a reading.
- **A new calibration is recorded only when it pays for its header.** Its segment is strictly smaller than
  plain, and than it would be on the last calibration that was recorded. No segment is larger than it would
  be on that one. The encoder chooses which readings count as being on those old steps, and its choice isn't
  proved to be the best. Segments that were copied are only proved to beat plain.
- `segments` gives each segment's real position, sizes and calibration.

These hold for any bytes at all:
- **Every call refuses a log if any one of its bytes has changed,** and `add` leaves a refused log as it was.
- `decode` returns at most `max_readings` readings, and at most 64 for each byte.
- No call panics or runs forever, including the calls for floats.

## What's only tested
**It isn't proved that steps are found, or that a report is right.** An encoder that never found any steps
would pass every proof. Tests check the following.
- A steady signal takes about a byte a reading, or with fixed decimals, about what whole numbers would.
  Totals, and curves whose steps don't last, take at most a tenth more than plain, plus 64 bytes.
- Recalibrations are reported where they begin, including spans that are halved or doubled, changes around
  shutdowns, and changes after a 24-bit level has come to rest.
- Faults, drift, noise, rounding and filled gaps aren't reported, on straight or curved sensors of up to 24 bits.
- A curve is noticed, also by a copy, and one recalibration doesn't mark a straight instrument as curved.
- Logs with named codes get the same reports as they would without those readings, give or take 32.
- A grown log is about as small as a whole one, and gets its reports once and on time, even across long
  outages. An empty batch that says nothing new changes no byte.
- The calls for floats add and read the right part.
- A copy keeps the original's steps where they pay, and takes about what its part did. A copy of everything
  has the same bytes, and adding to a copy keeps a report that's near its start.
- Adding, counting, and reading or copying an hour each take under a fifth as long as decoding a year's log
  of a steady signal, which slow/long_logs.sh checks.
- The bytes are the ones in FORMAT.md, as a slow decoder that shares no code with the package reads them.
- Every call refuses a log that's cut short or has extra bytes, or that's malformed under a right checksum.

## Limits
These are in order, with those that a plant is likeliest to meet first. The package hasn't been tried on a
real dryer's logs, so every figure is from simulated ones. test/limits.stet checks two corners of each cell
in the table of misses, and slow/limits.sh checks them all. The other figures were measured once.

### Readings with few decimals
Divide one step by the last decimal. A 12-bit transmitter for 40 to 250 °C has steps of 210 / 4095 = 0.051,
which with three decimals is 51. Go by the finer of the old and the new step, and with a fixed number of
significant digits, by the decimals of the largest reading. The table says how often a change of span is
missed or late, or comes with a false report, **at worst**. Noise is a standard deviation.

| One step, in last decimals | Noise of 2 to 4 counts | 4 to 8 | 8 to 50 |
|-|-|-|-|
| 64 or more | 1 in 80 | 1 in 100 | 1 in 100 |
| 32 to 64 | 1 in 8 | 1 in 40 | 1 in 100 |
| 16 to 32 | 1 in 2 | 1 in 3 | 1 in 8 |

That's for whole logs with one change of 0.5% to 19%, no faults, and a level that's steady or drifts. Grown
ones did about as well in one comparison, but somewhat worse with no noise. Rates fall quickly from the worst
case, which is usually the finest step, the least noise and the smallest change. With steps of 32 to 35, noise
of 2 and a steady level, 1 in 11 changes of 0.5% is missed, and 1 in 300 of those from 1% to 20%. The table
doesn't hold in these cases:
- If both steps are under 16, a change isn't reported, though a jump in the level now and then is.
- More are missed with less noise or far more, or if the level often jumps. In three decimals with noise of
  0.3 counts, even a span that goes from 210 to 220 may never be reported.
- A change may be missed within 100 readings of another one, of a jump or of either end of the log.
- Where drifting values are each held for 30 or 60 readings, about 1 change in 20 is reported twice.
- A step that's within half a last decimal of a multiple of ten, as 0.080 is, makes the readings look as if
  they had fewer decimals. Then 1 in 7 can be missed even in the first row, and if the new step is such a one
  too, the change may never be reported. That also goes for unrounded steps that stay round, as when the
  offset of steps of 0.05 moves by 0.01.
- If only a few readings come between a change and a long outage, or in a trial run inside one, up to 1 more
  in 100 is missed or reported twice.
- A change of 20% or more can be missed 1 time in 50, if a step is a binary fraction such as 0.0625.

### Curves and fault codes
- A log that's said or shown to be curved gets no reports, even of a real recalibration. So start a new log
  if the instrument is replaced by another kind. Rarely, several recalibrations line up like a curve.
- A curved instrument that isn't said to be can be reported at a new set point, if its log hasn't shown the
  curve. A flow meter in three decimals nearly always is, and so is a fine sensor that's rounded or very quiet.
- Fault codes that weren't named can be reported, above all in an outage that switches among several.
- An `F64` has only one NaN, so naming one names them all. Use bit patterns if a NaN's payload is a code.
- A straight instrument whose readings are rounded can be marked as curved if its level moves fast, above all
  if its values are held. That's up to 1 log in 300, or 1 in 30 if the steps are too fine for the decimals.

### Converted units and 32-bit floats
- **Encode readings before you convert their units.** Decimals are still seen in a 32-bit float, or after a
  constant is added, but multiplying hides them. Three decimals that were turned into °F take about 1.5 bytes
  a reading, most recalibrations are missed, and up to 1 log in 6 gets a false report. For 32-bit floats that
  were turned into °F, it's up to 1 in 14, and grown logs do somewhat worse at jumps.
- In 32-bit floats, a step has to be at least 4 millionths of the reading for changes to be reported. Some
  small changes in a very quiet signal are missed or late even then.
- An untouched 16-bit instrument in 32-bit floats gets false reports if its level jumps often. That's 4 logs
  in 5 with a jump every 30 readings, and 1 in 100 with one every 60.

### Changes that the readings can't show
- A change in about the first 40 readings of a log isn't reported, and nor is one that's undone within 32.
  Repeats don't count, so if each value is held for 30 readings, that's the first 1,200.
- Steps are found only where the readings change at least 8 times in 4096, and over two thirds of them are on
  the steps. An offset that moves by a whole number of steps isn't noticed.
- Where the level moves fast or has no noise, the sensor's own steps may not show, mostly with 20 bits or more
  or in 32-bit floats that were turned into °F. A change there can be missed or late, and the log isn't marked
  as curved. That ends once a straight instrument's level has been steady for 10,000 readings.
- A signal with no noise keeps its reports, unless the change could be only a new pace.
- A 24-bit signal that has only two or three distinct values can hide a change, up to 1 time in 3.
- A copy can't see a change against readings that were left behind. So starting a new file during a shutdown
  loses a recalibration that's made in it.
- A copy remembers a curve only if the original's readings show it, and a log that's trimmed again and again
  may never hold enough drift. About 1 in 1,000 drifting curves is missed by a copy, though the original goes
  on to see it. If the part has a report, the copy keeps that, and isn't marked unless the original is.
- In a grown log, an outage of a named code hides a recalibration if it lasts for about 18 million readings,
  which is 210 days at one a second.

### Other false reports
- About 1 in 1,000 untouched logs gets one, averaged over curves of many kinds with some noise and no jumps.
  It's up to 1 in 25 for quiet readings that were rounded to a binary fraction such as 1/1024, and 1 in 70 for
  six significant digits around zero. It's 1 in 100 for quiet 32-bit floats that were printed, and for jumps in
  two decimals in a 32-bit float.
- A filled gap in rounded readings gives one 1 time in 100, or 1 in 10 with four decimals in a 32-bit float.
- A straight instrument that keeps to every second or third count for a while can be reported. With no noise,
  so can frequent spikes, and a sawtooth that climbs by 7 counts and restarts from another count is.

### Logs that take more room
- With fixed decimals, each value's rounding is stored once in a segment. So noise of 20 counts can take a
  quarter more than whole numbers, noise of 50 half as much again, and noise of 200 twice as much. A quiet
  signal that keeps going between 0.00 and -0.00 can take twice as much, and one with frequent fault codes
  that weren't named several times as much.
- Six, seven or ten significant digits can take 2 to 5 bytes a reading near zero, even on a steady signal.
- Where steps can't be made out, as in a large running total, a log takes about what it would without them.
- A steady signal takes at most a tenth more in batches than whole, plus 64 bytes, and others nearly always
  do. Rounded readings whose units were converted, or that are mostly fault codes, can take more.
- Each named code adds 8 bytes to the log. If any occurs, encoding takes about 16 more bytes of memory a reading.

### Versions and damage
- Logs from earlier versions can be read and added to, and count as having been told nothing. Those versions
  can't read a log that remembers a curve or a code.
- The checksum is a CRC-32C. It misses about 1 in 4 billion random changes to many bytes, and doesn't catch
  tampering.
