# Reviews

## 2027-01-08, of 6bd5804
I called the library from a program that isn't committed, on about 20,000 drawn logs with known changes.
They were encoded whole, grown in batches, or copied and then grown, with drift, jumps, rounding, held
values, outages, spikes and saturation. I also tried 3,000 logs of extreme floats, codes that are named
late, and the times of 25 kinds of signal at 1 and 4 million readings. No reading lost a bit, and nothing
panicked or was slow. I didn't try damaged bytes, which the claims cover, or an earlier version's logs.

The three bugs are all in the reports. Readings are numbered by i from 0, arithmetic is in 64-bit floats
from left to right, and the caller says nothing of the instrument.

### 1. A straight instrument that saturates is marked as curved, and loses every report for good
**Input.** 30,000 readings of 40 + c / 4095 × span, added to an empty log in batches of 60.
- The span is 205, then 210 from reading 1,000, 211.5 from 12,000 and 215 from 25,000.
- c is 2700 + (i × i mod 13). But for readings 2,000 to 19,999 the sensor is mostly at the top of its
  range, and c is the lesser of 4095 and 4050 + ((i × i mod 10007) mod 401).

**Right answer.** Reports at 1,000, 12,000 and 25,000, which `encode` gives for all 30,000. The instrument
is exactly straight, and only a curve may take a settled report away (NOTES.md, rules 5 and 10).

**What it did.** It had the first two reports until the batch that brought it to 12,840 readings. That
marked the log as curved, which can't be taken back. Both reports went, though the first was settled, and
the third never came. `encode` of just those 12,840 readings marks its log too.

This isn't the case in NOTES.md where several recalibrations line up, since the one at 12,000 is enough
alone. It happened to 19 of about 2,000 drawn logs that saturate and have one change, in batches of 60.

### 2. A recalibration a few readings before a long outage is never reported, or its report goes
**Input.** 30,000 readings of 40 + c / 4095 × 210, where c = 2700 + (i × i mod 13), with 211.5 in place of
210 from reading 5,995 on. Readings 6,000 to 13,199 are all replaced by one value, as in a shutdown.

**Right answer.** One report, from 5,995 to 13,232 (rule 5). Thousands of unrounded readings on each side
show the two calibrations. If the outage's value is named as a code, the report is at 5,995.

**What it did.**
- With NaN or -999 as the value, there's no report, whole or in batches of 60. Yet `segments` lists the
  scale 0.051282 before the outage and 0.051648 after it.
- With 0.0, `encode` reports 13,200. In batches of 60, that report shows at 13,320 readings, goes at
  16,080, and never comes back.

The same happens if the first new readings are a short trial run inside the outage. With 211.5 from reading
5,000 on, and NaN for 5,000 to 8,599 and 8,620 to 12,219, there's no report either way. With drawn noise
it's rarer: 3 of 600 logs that changed 1 to 8 readings before a long outage had no report.

### 3. A copy forgets a curve that the original's readings show, and gets a false report
**Input.** An untouched flow meter reads 250 × the square root of (c / 4095), rounded to three decimals.
Here c = level + (i × i mod 13). The level is 2000 + (the lesser of i and 60,000) / 800, rounded down, and
1200 from reading 90,000 on. Encode the first 80,000 readings, and copy 15,000 from position 65,000, as
README.md's `last_90_days` would. Add readings 80,000 to 99,999 in batches of 600.

**Right answer.** No report. The original has none when it's given the same batches, and nor has a log of
all 100,000. A copy remembers the original's curve, whether that was said or shown (rules 9 and 12).

**What it did.** The copy has a report at 25,000, which is the new set point at reading 90,000. NOTES.md
gives this limit only for logs from earlier versions. It happened to 25 of 400 drawn flow meters and
platinum thermometers.

### Gaps for the owner to decide
- **A copy that's added to can't see a change against readings that were left behind.** Take the
  thermometer of bug 2, with 211.5 from reading 6,000 and the named code -9999 for 3,000 to 8,999. Encode
  8,000 readings, copy the last 4,000, and add the rest. The copy never has a report, where the original
  gets one at 3,000. So starting a new file during a shutdown loses a recalibration that's made in it.
- **A quiet signal in three decimals can hide a large change.** With noise of 0.3 counts, a span that went
  from 210 to 220 wasn't reported. README.md says only that more are missed with less noise.
- The open question in NOTES.md does no harm that I could find. A copy that was cut just after a new
  calibration took at most 28 bytes more than its readings did when encoded again.
