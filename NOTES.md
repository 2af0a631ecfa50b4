# Notes

## Open questions
None.

## Rules that must always hold
They hold however a log was grown or copied. README.md gives the limits on rules 3 to 6.

1. Every reading comes back with its original bits, whole or in part, including fault markers and values
   off the steps.
2. A segment uses steps only when that's smaller than plain. It records a new calibration only when, with
   that header, it beats both plain and the calibration in force. A copy's last segment, cut short, need
   only beat plain, since a copy may only list the original's calibration. What's added to a copy pays in full.
3. A steady signal takes about a byte a reading, and with fixed decimals, no more than about what whole
   numbers would. However it's cut into batches, it takes at most a tenth more than it would whole, plus 64
   bytes. Where steps can't be made out, a log takes about what it would without them, and no log grows much
   beyond the raw size of its readings and named codes.
4. A recalibration starts a new segment, and faults, drift and noise aren't mistaken for one, however many
   bits the instrument has, and whether it's straight or curved. Once a straight instrument's level has been
   steady for 10,000 readings, a change is reported as it would be if the level had never moved.
5. A log remembers a curve that was said or shown, and then never has a report. One recalibration never makes
   an exactly straight instrument count as curved. Readings that can't show which it is give no report, and
   don't mark the log as curved.
6. A log remembers every fault code that was named. Those are never mistaken for a recalibration, and don't
   hide a real one.
7. A report that 10,000 readings follow is settled. It never moves or goes, except for a curve.
8. A copy has just the reports that fall in its part, at the same readings, so when a log is split each
   report is in exactly one copy. Its segments begin where they did, apart from the first, and any
   calibration that it lists is the original's for those readings. It remembers the original's codes, and a
   curve that was said or that the original's readings show. Where it can't both keep a report and remember
   a curve that the original has yet to notice, it keeps the report and isn't marked.
9. Every call refuses damaged bytes. They never crash the caller or pass for other readings, and adding
   never makes them pass for sound.

## Other rules that a user would notice
Segments:
- A listed offset is a reading that was on a step, since readings can't show the sensor's own zero. A scale
  is always positive.
- Where a few decimals blur the steps, a segment's scale is whichever codes it best. That may be only near
  the instrument's, or one last decimal, and it has no effect on reports.
- Neighboring segments with no report between them become one, with no new calibration, if plain would be
  smaller by over a 32nd plus 32 bytes.
- A segment of a copy is plain if the original's steps no longer pay there, as when few of its readings are
  left, or it's now the one that has to record them.

What's reported:
- A recalibration is reported even if its calibration doesn't pay and isn't recorded, as long as the signal
  is irregular. A calibration that's only measured better may be recorded, and isn't reported.
- A change that rounding could explain isn't reported.
- A jump from a steady level is reported if the new readings are off the old line. It isn't if the unrounded
  values on both sides bend by about as much as a curve through them would, and that doesn't mark the log.
- While the level is on its way somewhere, a change is only reported if the readings jump, or slip off their
  steps all at once. Steps that were lost for a while as the level moved need a jump.
- A level that keeps to one pace may be showing only that pace, and not the sensor's steps. A new pace isn't
  reported, nor is a slip of under an eighth of a step. Once such steps have given way without a report, not
  even a jump is reported until the signal is irregular again.
- Once a signal has been irregular, a straight rise or fall with no noise is taken for a gap that was filled
  in. It isn't reported, and a recalibration inside it is reported where the noise comes back.
- With named fault codes, only the other readings count toward what it takes to see a change. A level that
  moved during an outage of them counts as a jump.

Where it's reported:
- A report goes just after the last reading on the old steps, so a change that's made during an outage is
  reported at the outage's start, or inside it if it's long. Strays nearby, or steps that both calibrations
  share, can move it by some readings.
- A report moves on by up to 32 readings to the start of an outage of named codes, unless one of those
  readings is on the new steps alone.
- A change that only shows once its readings have settled, as one just before a long outage may, is reported
  at the nearest start of a segment, by 32 readings after the outage's end. One that was reported at the
  outage's end may move there.

Adding and copying:
- `add` holds a new report back until 100 readings follow it, not counting repeats and faults, or 4096 that
  aren't named codes. `encode` doesn't wait, so it may show one sooner.
- A log's first report counts as settled if too little of the old steps comes before it to show it again, as
  in a copy that begins just before it.
- A log only notes a curve once a report depends on it. `add` looks for one before it makes a new report, in
  excerpts from all of the readings since the last settled report. `copy_part` looks in those since the last
  report, unless it copies the whole log.
- The order of the codes doesn't matter, and naming one again changes no byte. One that's named late doesn't
  change settled reports.
- A part with a negative position or count is refused, as one that goes past the end is.
