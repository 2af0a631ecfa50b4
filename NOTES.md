# Notes

## Open questions
- Should a 32-bit float whose steps are under 4 millionths of the reading get reports? The ticket has
  straight instruments keep theirs, but at that size drift and noise were reported too, which rule 5
  forbids. Here they mostly get none.
- Should round steps be handled better? If a step is a binary fraction with more digits than are kept,
  as 0.1875 is in three decimals, about 1 noisy log in 200 gets a false report, which rule 5 forbids.
  Steps such as 0.080 have many changes missed (README.md). The ticket asked for true limits and not a
  sharper guess, so both are only stated.

## Rules that must always hold
1. Every reading comes back with its original bits, including fault markers and values off the steps.
2. A segment uses inferred steps only when that makes it smaller than its plain fallback.
3. A new calibration is recorded only when it pays for its own header.
4. A steady signal takes about a byte a reading, and no log grows much beyond its raw size.
5. A recalibration starts a new segment, and faults, drift and noise aren't mistaken for one, even if
   the instrument turns counts into readings by a smooth curve.
6. Damaged bytes are refused. They never crash the caller or pass for other readings.

## Other rules that a user would notice
- The plain fallback is the packed changes between the readings' bit patterns.
- A calibration has to pay for its header within the segment that records it.
- A log is encoded and decoded whole, in memory. A logger that never stops should encode in batches,
  and a recalibration that falls between two batches isn't reported.
- A segment has at most 4096 readings, so a new segment isn't in itself a recalibration.
- Readings can't show the sensor's own zero. A reported offset is a reading that was on a step, a scale
  is always positive, and an offset that moves by a whole number of steps isn't noticed.
- Steps are found only where the readings change at least 8 times in 4096, and over two thirds of them
  are on the steps.
- If the old steps come back within 32 readings, those readings are kept as strays and not reported.
- A recalibration is reported just after the last reading on the old steps, so one that's made during an
  outage is reported at the outage's start, or inside it if it's long. Strays nearby, or steps that
  both calibrations share, can move it by some readings.
- A recalibration is reported even if its calibration doesn't pay and isn't recorded, as long as the
  signal is irregular. A calibration that's only measured better may be recorded, and isn't reported.
- A change that rounding could explain isn't reported. README.md gives the limits. It also hides or
  delays some small changes where a very quiet signal has gone through a 32-bit float.
- With few decimals, a change may be missed if it's within 100 readings of another one, of a jump in
  the level or of either end of the log.
- A curve anywhere in a log withholds all of that log's reports, so start a new log if the instrument
  is replaced by another kind. Rarely, several recalibrations in one log line up like a curve.
- If a signal with no noise has frequent spikes, those can look like steps and be reported.
- A signal with no noise can't show the steps that it skips. A sawtooth that climbs by 7 counts, and
  restarts from another count, looks like a recalibration and is reported as one.
