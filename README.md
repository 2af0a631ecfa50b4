# stepfinder
Compresses a sensor's floating-point readings without losing a bit, and notices when the instrument
has been recalibrated.

Readings such as 178.6153846153846 and 178.35897435897436 look noisy, but began as small integers.
This package infers the scale and offset from the gaps between them, and stores the changes in those
integers. A steady signal goes from eight bytes a reading to under one. Rounding differences are
stored as corrections, and fault markers and values off the steps are stored whole.

## Using it
Add it to your program with `stet add PATH_TO_THIS_FOLDER plant/stepfinder`.

```stet
import plant/stepfinder

fn main() {
  // A 12-bit thermometer, whose range is changed after 600 readings.
  readings = List.filled_by(1000, i => {
    count = 2700 + i * i % 13
    reading = 40.0 + F64(count) / 4095.0 * if i < 600 { 210.0 } else { 211.5 }
    reading.bits()
  })

  log = stepfinder.encode(readings)
  Console.print("{log.size} bytes, exact: {stepfinder.decode(log) == readings}")
  for segment in stepfinder.segments(log) {
    if segment.is_recalibration { Console.print("recalibrated at reading {segment.start}") }
  }
}
```

| Call | What it does |
|-|-|
| `encode(readings)` | Compresses one instrument's readings, given as the `u64` bit patterns of 64-bit floats |
| `decode(log)` | Returns those bit patterns, or fails with a `DecodeError`. A byte can stand for 64 readings, so pass `max_readings:` for a log that you don't trust |
| `add(edit log, batch)` | Adds readings to the end of a log. A damaged log is refused with a `DecodeError`, and left as it was |
| `decode_part(log, start, count)` | Returns just those readings. If they aren't all in the log, it fails with `OutOfRange`, which has the log's `reading_count` |
| `copy_part(log, start, count)` | Returns a new log of just those readings, with their reports. It fails as `decode_part` does |
| `reading_count(log)` | Returns how many readings the log has |
| `encode_floats`, `decode_floats`, `add_floats`, `decode_part_floats` | The same for `F64`s. An `F64` has only one NaN, so use bit patterns if a NaN's payload is a fault code |
| `segments(log)` | Lists each segment's position, size and calibration, and whether the instrument was recalibrated there |

demo/main.stet is a longer example, which `stet build demo/main.stet -o tmp/demo` builds. FORMAT.md
describes the bytes.

### A logger
Adding needs only the log's bytes, so a logger can restart at any time. It changes both ends of the log,
so save all of it, in a way that survives a crash, as `io.save` does.

```stet
import io
import plant/stepfinder

const file = "inlet.hsf"

// Call this every minute, with the readings since the last call.
fn record(batch: [F64]) {
  var log = io.read(file) catch e {
    if e.reason is not :missing { fail e }
    stepfinder.encode_floats([], fault_codes: [-9999.0])
  }

  stepfinder.add_floats(edit log, batch)
  io.save(file, log)
}

fn last_hour(log: [u8]) -> List<F64> {
  count = stepfinder.reading_count(log)
  stepfinder.decode_part_floats(log, max(count - 3600, 0), min(count, 3600))
}

// These won't move or go, unless the instrument turns out to be curved.
fn settled_reports(log: [u8]) -> List<stepfinder.Segment> {
  count = stepfinder.reading_count(log)
  stepfinder.segments(log).filter(each => each.is_recalibration and each.start + 10_000 <= count)
}
```

An empty log is what `encode([])` returns. A file with no bytes is refused.

### Copying a part
To send one shift, file a year by months or keep the last 90 days, copy the part. Decoding it and encoding
it again would forget what the log was told, lose a report at the part's start, and list other offsets.

```stet
fn last_90_days(log: [u8]) -> List<u8> {
  count = stepfinder.reading_count(log)
  kept = min(count, 90 * 86_400)
  stepfinder.copy_part(log, count - kept, kept)
}
```

The copy is an ordinary log, whose positions count from 0. It has the reports that fall in the part, even
at its first reading, and remembers the original's curve and codes, even with a count of 0. Its segments
begin where they did, apart from the first. Each lists the original's scale and offset, or is plain if
those no longer pay, as when only a few of its readings are left.

That includes a curve that the original's readings show, which copying looks for. There are limits:
- **A curve that the original's readings don't yet show isn't remembered.** A log that's trimmed again and
  again may never hold enough drift to show one, so say `is_curved` if you know. About 1 in 1,000 drifting
  curves is only just visible, and is missed by the copy though the original goes on to see it.
- If the part has a report, the copy keeps that, and isn't marked as curved unless the original is.
- **A copy can't see a change against readings that were left behind.** So starting a new file during a
  shutdown loses a recalibration that's made in it.

### Saying what you know of the instrument
The calls that encode and add take two choices, alone or together. The log remembers both, so say them
once, with any batch. Neither can be taken back. Decoding needs neither, and every reading comes back
even if what you say is untrue.

```stet
log = stepfinder.encode_floats(flows, is_curved: true, fault_codes: [-9999.0, -9998.0])
```

- **Pass `is_curved: true` if the readings aren't a straight line in the sensor's counts,** as with a
  square-root flow meter or a thermistor. Otherwise a new set point can be reported as a recalibration.
  The log then gets no reports at all, even of a real one.
- **Pass `fault_codes:` if the instrument sends special values in place of readings,** above all if it
  has several. Otherwise an outage that switches among them can be reported. A reading is a code if it
  has exactly the bits of one, so 0.0 doesn't name -0.0. Order and repeats don't matter. Reports go by
  the other readings alone, and a recalibration during an outage is reported between its start and 32
  readings after its end. If any code occurs, encoding takes about 16 more bytes of memory a reading.
  Each new code adds 8 bytes to the log, and one that's named late doesn't change settled reports.

Logs from earlier versions can be read and added to, and count as having been told nothing. Those
versions can't read a log that remembers a curve or a code.

## Which recalibrations are reported
Drift and noise aren't reported, however many bits the instrument has, and whether it's straight or follows
a smooth curve. **An instrument that's said or shown to be curved is never reported.**
- A log that shows a curve, as a flow meter's or a platinum thermometer's does, gets no reports, even
  of a real recalibration.
- **Where the readings can't show whether the instrument is straight or curved, they give no report, and
  the log isn't marked as curved.** That's so where the level moves fast or has no noise, and the sensor's
  own steps can't be made out, mostly with 20 bits or more, or in 32-bit floats that were turned into °F.
  A real change among such readings can be missed.
- After a jump from a steady level, there's a report if the new readings are off the old line. So a curved
  instrument that isn't said to be can be reported at a jump, if its log hasn't shown the curve. A flow
  meter in three decimals that goes from one steady level to another nearly always is, and so is a fine
  sensor that's rounded or very quiet.
- Fault codes that weren't named can be reported too.
- A signal with no noise keeps its reports, unless the change could be only a new pace. A sawtooth or
  spikes may get false ones.
- One recalibration doesn't make an exactly straight instrument count as curved, even if it warms up or
  saturates. If its readings are rounded and its level moves fast, it can still be marked by mistake, above
  all if each value is held for several readings. That's up to 1 log in 300, or 1 in 30 if the steps are
  too fine for the decimals.

A span that's halved, doubled or cut to a third is reported like any other. So is a change around a long
outage of one value, named or not, between the change and 32 readings after the outage's end.

In a log that's added to, a report should show by the time 500 readings have followed the change, not
counting repeats and faults. It usually takes 100. It may still move or go, but **once 10,000 readings of
any kind follow it, it's settled.** Only a curve can then withhold it, whether that's said or shown.

If your readings are rounded, divide one step by the last decimal. A 12-bit transmitter for 40 to
250 °C has steps of 210 / 4095 = 0.051, which with three decimals is 51. If they have a fixed number
of significant digits, go by the decimals of the largest.

A change of span should be reported once, within 32 readings. This is how often it's missed or late, or
comes with a false report, **at worst**. Go by the finer of the old and the new step. Noise is a
standard deviation.

| One step, in last decimals | Noise of 2 to 4 counts | 4 to 8 | 8 to 50 |
|-|-|-|-|
| 64 or more | 1 in 80 | 1 in 100 | 1 in 100 |
| 32 to 64 | 1 in 8 | 1 in 40 | 1 in 100 |
| 16 to 32 | 1 in 2 | 1 in 3 | 1 in 8 |

These are for simulated logs with one change of 0.5% to 19%, no faults, and a random level that's steady
or drifts. The worst case is usually the finest step, the least noise and the smallest change, and rates
fall quickly from there. With steps of 32 to 35 and noise of 2, about 1 in 11 changes of 0.5% is missed
at a steady level, and 1 in 300 of those from 1% to 20%.

The table doesn't hold in these cases:
- If both steps are under 16, a change isn't reported, though a jump in the level now and then is.
- A step that's within half a last decimal of a multiple of ten, as 0.080 is, makes the readings look as
  if they had fewer decimals. Then 1 in 7 can be missed even in the first row, and if the new step is
  such a one too, the change may never be reported. That can also happen to round steps that were
  never rounded, if they stay round, as when the offset of steps of 0.05 moves by 0.01.
- A change of 20% or more can be missed 1 time in 50, if a step is a binary fraction such as 0.0625.
- More are missed with less noise or far more, or if the level often jumps. **A very quiet signal in
  three decimals can hide even a large change.** With noise of 0.3 counts, a span that goes from 210 to
  220 may never be reported.
- Where drifting values are each held for 30 or 60 readings, about 1 change in 20 is reported twice.
- If only a few readings come between a change and a long outage, or in a trial run inside one, up to 1
  more in 100 is missed or reported twice.

**Encode readings before you convert their units,** since there's no way to say how they were rounded.
Decimals are still seen in a 32-bit float, or after a constant is added. But multiplying hides them.
Three decimals that were then turned into °F take about 1.5 bytes a reading, most recalibrations are
missed, and up to 1 log in 6 gets a false report. For 32-bit floats that were turned into °F, it's up
to 1 in 14.

In 32-bit floats, a step has to be at least 4 millionths of the reading for changes to be reported.
NOTES.md has the finer points. These limits hold too:
- An untouched 16-bit instrument in 32-bit floats gets false reports if its level jumps often: 4 logs in 5
  with a jump every 30 readings, and 1 in 100 with one every 60.
- A change that's made while a 24-bit level is still moving fast may be missed or late. Once the level has
  been steady for 10,000 readings, a change is reported as it would be if the level had never moved.
- A 24-bit signal that's so quiet that it has only two or three levels can hide a change, up to 1 time in 3.
- In a grown log, an outage of a named code hides a recalibration if it lasts for about 18 million
  readings, which is 210 days at one a second.

A report is still an inference. Averaged over simulated curves of many kinds, with some noise and no
jumps, about 1 in 1,000 untouched logs got a false one. It's up to 1 in 25 for quiet readings that
were rounded to a binary fraction such as 1/1024, and 1 in 70 for six significant digits around zero.
It's 1 in 100 for quiet 32-bit floats that were printed, for jumps in two decimals in a 32-bit float,
and for a filled gap in rounded readings, or 1 in 10 if those are four decimals in a 32-bit float.

## Size and speed
These are from bench/main.stet, on one core. Each log is a simulated year at one reading
a second, which is 252 MB raw, and all but the last four are from a drifting 12-bit thermometer. It
hasn't been tried on a real dryer's logs.

| For each reading | Bytes | To encode | To decode |
|-|-:|-:|-:|
| Noise of 1 count | 0.45 | 14 ns | 6 ns |
| Noise of 4 counts | 0.70 | 12 ns | 7 ns |
| Noise of 20 counts | 0.97 | 14 ns | 6 ns |
| Noise of 4, through a 32-bit float | 0.68 | 13 ns | 5 ns |
| Noise of 4, rounded to six decimals | 0.75 | 12 ns | 6 ns |
| Noise of 4, rounded to three decimals | 0.77 | 21 ns | 6 ns |
| Noise of 4, rounded to two decimals | 0.77 | 31 ns | 5 ns |
| Noise of 4, with 1% faults and strays | 0.77 | 14 ns | 5 ns |
| Noise of 4, with 3% outages of named codes | 0.72 | 23 ns | 5 ns |
| Noise of 4, recalibrated every 10,000 readings | 0.70 | 21 ns | 6 ns |
| A curve, rounded to four decimals | 0.84 | 76 ns | 5 ns |
| A 24-bit sensor that sweeps its range | 1.14 | 15 ns | 6 ns |
| Stuck at one value | 0.02 | 7 ns | 3 ns |
| No steps at all | 6.03 | 32 ns | 7 ns |

On a year's log with noise of 4 counts, decoding it all takes 180 ms, adding a minute 19 ms, copying an
hour 19 ms, and reading one or counting 11 ms. Each of those checks every byte. Adding makes one copy of the bytes,
and on a steady signal decodes only the last 20,000 readings or so.

However a steady signal is cut into batches, it takes at most a tenth more than it would whole, plus 64
bytes. A log that drifts or is recalibrated nearly always does too. It can take more where steps are only
found by luck, in rounded readings whose units were converted or that are mostly fault codes.

Where steps can't be made out, as in a large running total, a log takes about what it would without them.
Six, seven or ten significant digits can take 2 to 5 bytes a reading near zero, even on a steady signal.

With a fixed number of decimals, a steady signal takes about what it would as whole numbers of its
last decimal, or less. It can take more in these cases:
- Each level's rounding is stored once in a segment. So noise of 20 counts can take a quarter more than
  whole numbers, noise of 50 half as much again, and noise of 200 twice as much.
- A quiet signal that keeps going between 0.00 and -0.00 can take twice as much.
- One with frequent fault codes that weren't named can take several times as much.

## What's proved
These hold for every input and whatever you say of the instrument, short of running out of memory. They're
about logs that this version wrote, however those were grown or copied, and about the calls for bit
patterns. The calls for floats wrap those, and are only tested unless they're named here.

Readings:
- **Every reading comes back with its original bits.** `decode` gives just what went into `encode`, and
  `decode_floats` what went into `encode_floats`.
- **That holds for a grown log, whole or in part.** `add` accepts any batch, which comes back after the
  earlier readings. `reading_count` gives their number. `decode_part` gives just the part that's asked
  for, or refuses with that number if the part isn't all in the log.
- **A copy gives back just its part's readings.** `copy_part` accepts the same parts as `decode_part`.

Reports:
- **A log whose instrument was said to be curved never has a report,** whenever that was said.
- **A report that 10,000 readings follow never moves or goes,** unless the log is then marked as curved.
- **A copy has the reports that fall in its part, at the same readings, and no others.** So however a log
  is split into consecutive parts, each report is in exactly one copy.
- A log keeps every code that was named, and stays marked as curved once it is. So does a copy of it.

It isn't proved that a report is right, or that the readings mark a log as curved just when they show a
curve, or that copying finds one. Those are only tested.

Segments:
- **A segment uses steps only when it's strictly smaller than its plain fallback,** which is the same
  readings as a plain segment, with each group packed at its best width.
- **A new calibration is recorded only when it pays for its header.** With that header, the segment is
  strictly smaller than plain.
- Such a segment is also strictly smaller than it would be on the last calibration that was recorded, and
  no segment is larger than it would be on that one. The encoder chooses which readings count as being on
  those old steps, and its choice isn't proved to be the best. That holds for every segment that
  `encode` or `add` writes, even in a copy. Only segments that were copied are left out: a copy's last one,
  cut short, need only beat plain with its header, so as to list the original's calibration.
- No segment from `encode` takes more than 5 bytes plus 8 1/64 a reading.
- `segments` gives each segment's real position, sizes and calibration.
- A copy's segments begin where the original's did, apart from the first. Each is plain, or lists the
  calibration that the original had for those readings.

Damage and crashes, for any bytes at all:
- Every call refuses a log if any one of its bytes has changed, and `add` leaves a refused log as it was.
- `decode` returns at most `max_readings` readings, and at most 64 for each byte.
- No call panics or runs forever, including copying and the calls for floats.

The claims are in proved.stet and stepfinder.stet. segment.stet defines the rules on paying, growth.stet
those on growing, and copying.stet those on copying.

## What's only tested
The proofs say nothing of how good the inferred steps are, so an encoder that never found any would
pass them all.
- That the steps are found, and that a steady signal takes about a byte, or with fixed decimals, about
  what whole numbers would.
- That a whole log hardly grows, since nothing is proved of how many segments it's cut into. Drawn totals,
  and curves whose steps don't last, take at most a tenth more than plain, plus 64 bytes.
- That one recalibration doesn't mark a straight instrument as curved, that a copy remembers a curve that
  the original's readings show, and that changes in simple ratios or around shutdowns are reported.
- That a moving level on a sensor of 16 to 24 bits isn't reported, straight or curved, and that a 24-bit
  one that has come to rest has its change reported.
- That recalibrations are reported where they begin, and that faults, drift, noise, curves, rounding and
  filled gaps aren't. test/limits.stet checks two corners of each cell in the table of misses, and
  slow/limits.sh checks them all. The other figures on reports, and those in NOTES.md, were measured
  once.
- That named fault codes aren't reported and hide no recalibration, and where one in an outage is
  reported. Drawn logs get the same reports, give or take 32 readings, with codes as without them.
- That a grown log is about as small as a whole one, and gets its reports once and on time, even across
  long outages. The table of misses is checked on whole logs. Grown ones were compared with those once,
  on some thousands of drawn logs, and did about as well. They did somewhat worse on rounded signals with
  no noise, and at jumps in 32-bit floats that were turned into °F.
- That an empty batch changes no byte, and that the calls for floats add and read the right part.
- That a copy keeps the original's steps where they pay, and takes about what its part did. A copy of
  everything has the same bytes. Adding to a copy keeps a report that's near its start.
- That adding, reading or copying an hour, and counting each take under a fifth as long as decoding a
  year's log of a steady signal, which slow/long_logs.sh checks.
- That every call refuses what `decode` would, where the checksum is right but the bytes are malformed.
- That the bytes are the ones in FORMAT.md. Generated histories, with faults, outages, garbage and
  recalibrations, go through a slow decoder that shares no code with the package.
- That a log is refused if it's cut short or added to. Its CRC-32C is checked on every call. That misses
  about 1 in 4 billion random changes to many bytes, and doesn't catch tampering.
