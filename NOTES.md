# Notes

## Open questions
None.

## Rules that must always hold
1. Every reading comes back with its original bits, including fault markers and values off the steps.
   That holds whole or in part. These rules all hold however the log was grown or copied.
2. A segment uses inferred steps only when that makes it smaller than its plain fallback.
3. A new calibration is recorded only when it pays for its own header: with that, its segment beats both
   plain and the calibration in force. A copy's last segment, cut short, need only beat plain with its
   header, since a copy may only list the original's calibration. What's added to a copy pays in full.
4. A steady signal takes about a byte a reading, and no log grows much beyond the raw size of its
   readings and named codes. Where steps can't be made out, a log takes about what it would without them.
   With fixed decimals, a steady signal takes about what it would as whole numbers of its last decimal,
   or less. However it's cut into batches, it takes at most a tenth more than it would whole, plus 64 bytes.
5. A recalibration starts a new segment, and faults, drift and noise aren't mistaken for one, however
   many bits the instrument has, and whether it's straight or curved. Readings that can't show which it
   is give no report, and don't mark the log as curved. README.md gives the limits on this.
6. Every call refuses damaged bytes. They never crash the caller or pass for other readings, and adding
   never makes them pass for sound.
7. A log whose instrument was said to be curved never has a report.
8. Named fault codes are never mistaken for a recalibration, and don't hide a real one.
9. A log remembers a curve that was said or shown, and every code that was named.
10. A report that 10,000 readings follow is settled. It never moves or goes, except for a curve.
11. A copy has just the reports that fall in its part, at the same readings. So however a log is split
    into consecutive parts, each of its reports is in exactly one copy.
12. A copy remembers the original's codes, and a curve that the original was told of or that its readings
    show. But where it can't both keep a report and remember a curve that the original has yet to notice,
    it keeps the report and isn't marked. Its segments begin where they did, apart from the first, and any
    calibration that it lists is the original's for those readings.
13. One recalibration never makes an exactly straight instrument count as curved, however its log is grown.
14. Once a straight instrument's level has been steady for 10,000 readings, a change is reported as it
    would be if the level had never moved.

## Other rules that a user would notice
- The plain fallback is the packed changes between the readings' bit patterns.
- A calibration has to pay for its header within the segment that records it.
- Neighboring segments with no report between them become one, with no new calibration, if plain would
  be smaller by over a 32nd plus 32 bytes.
- A recalibration is reported once, even between batches or in an outage that lasts for many. It shows
  by the time 500 readings have followed it, not counting repeats and faults.
- `add` holds a new report back until 100 readings follow it, not counting repeats and faults, or 4096
  that aren't named codes. `encode` doesn't wait, so it may show one sooner.
- A change that only shows once its readings have settled, as one just before a long outage may, is
  reported at the nearest start of a segment. One that was reported at the outage's end may move there.
- A log only notes a curve once a report depends on it. `add` looks for one before it makes a new report,
  in excerpts from all of the readings since the last settled report. `copy_part` looks in those since the
  last report, unless it copies the whole log.
- A segment of a copy is plain if the original's steps no longer pay there, as when few of its readings
  are left, or it's now the one that has to record them.
- A log's first report counts as settled if too little of the old steps comes before it to show it again,
  as in a copy that begins just before it.
- An empty batch that says nothing new changes no byte, and naming a code again costs none.
- A part that goes past the end is refused, with an error that gives how many readings the log has. So is
  a negative position or count. That goes for reading it and for copying it.
- A segment has at most 4096 readings, so a new segment isn't in itself a recalibration.
- Readings can't show the sensor's own zero. A reported offset is a reading that was on a step, a scale
  is always positive, and an offset that moves by a whole number of steps isn't noticed.
- Steps are found only where the readings change at least 8 times in 4096, and over two thirds of them
  are on the steps.
- If the old steps come back within 32 readings, those readings are kept as strays and not reported.
  A change in about the first 40 readings of a log isn't reported either. Repeats don't count toward
  these, so if each value is held for 30 readings, that's the first 1,200.
- Once a signal has been irregular, a straight rise or fall with no noise is taken for a gap that was
  filled in. It isn't reported, and a recalibration inside it is reported where the noise comes back.
- A recalibration is reported just after the last reading on the old steps, so one that's made during an
  outage is reported at the outage's start, or inside it if it's long. Strays nearby, or steps that
  both calibrations share, can move it by some readings.
- With named fault codes, the reports are those of the other readings alone, and only those count
  toward the limits here. A level that moved during an outage counts as a jump.
- A report moves on by up to 32 readings to the start of an outage of named codes, unless one of those
  readings is on the new steps alone.
- A recalibration is reported even if its calibration doesn't pay and isn't recorded, as long as the
  signal is irregular. A calibration that's only measured better may be recorded, and isn't reported.
- While the level is on its way somewhere, a change is only reported if the readings jump, or slip off
  their steps all at once. Steps that were lost for a while as the level moved need a jump.
- A level that keeps to one pace may be showing only that pace, and not the sensor's steps. A new pace
  isn't reported, nor is a slip of under an eighth of a step. Once such steps have given way without a
  report, not even a jump is reported until the signal is irregular again.
- A jump isn't reported if the unrounded levels on both sides of it bend by about as much as a curve
  through them would. That doesn't mark the log as curved.
- A change that rounding could explain isn't reported. README.md gives the limits. It also hides or
  delays some small changes where a very quiet signal has gone through a 32-bit float.
- With few decimals, a change may be missed if it's within 100 readings of another one, of a jump in
  the level or of either end of the log.
- A curve anywhere in a log withholds all of that log's reports, so start a new log if the instrument
  is replaced by another kind. Rarely, several recalibrations in one log line up like a curve.
- If a signal with no noise has frequent spikes, those can look like steps and be reported.
- `encode_floats` sees every NaN as the same one, so naming a NaN as a fault code there names them all.
- Where a few decimals blur the steps, a segment's scale is whichever codes it best. That may be only
  near the instrument's, or one last decimal, and it has no effect on reports.
- A straight instrument that keeps to every second count for a while, or every third, looks as if its span
  had changed, and can be reported.
- A signal with no noise can't show the steps that it skips. A sawtooth that climbs by 7 counts, and
  restarts from another count, looks like a recalibration and is reported as one.
