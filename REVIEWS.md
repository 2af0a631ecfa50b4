# Reviews
These are as they were written. Bugs 1 to 5 have since been fixed. README.md gives the other bugs and the
gaps as limits.

## 2027-01-08, of 6bd5804
I called the library from a program that isn't committed, on about 20,000 drawn logs with known changes.
They were encoded whole, grown in batches, or copied and then grown, with drift, jumps, rounding, held
values, outages, spikes and saturation. I also tried 3,000 logs of extreme floats, codes that are named
late, and the times of 25 kinds of signal at 1 and 4 million readings. No reading lost a bit, and nothing
panicked or was slow. I didn't try damaged bytes, which the claims cover, or an earlier version's logs.

The three bugs are all in the reports. Readings are numbered by i from 0, arithmetic is in 64-bit floats
from left to right, and the caller says nothing of the instrument.

### 1. A straight instrument that saturates is marked as curved, and loses every report for good
**Input.** 30,000 readings of 40 + c / 4095 × span, added to an empty log in batches of 60.
- The span is 205, then 210 from reading 1,000, 211.5 from 12,000 and 215 from 25,000.
- c is 2700 + (i × i mod 13). But for readings 2,000 to 19,999 the sensor is mostly at the top of its
  range, and c is the lesser of 4095 and 4050 + ((i × i mod 10007) mod 401).

**Right answer.** Reports at 1,000, 12,000 and 25,000, which `encode` gives for all 30,000. The instrument
is exactly straight, and only a curve may take a settled report away (NOTES.md, rules 5 and 10).

**What it did.** It had the first two reports until the batch that brought it to 12,840 readings. That
marked the log as curved, which can't be taken back. Both reports went, though the first was settled, and
the third never came. `encode` of just those 12,840 readings marks its log too.

This isn't the case in NOTES.md where several recalibrations line up, since the one at 12,000 is enough
alone. It happened to 19 of about 2,000 drawn logs that saturate and have one change, in batches of 60.

### 2. A recalibration a few readings before a long outage is never reported, or its report goes
**Input.** 30,000 readings of 40 + c / 4095 × 210, where c = 2700 + (i × i mod 13), with 211.5 in place of
210 from reading 5,995 on. Readings 6,000 to 13,199 are all replaced by one value, as in a shutdown.

**Right answer.** One report, from 5,995 to 13,232 (rule 5). Thousands of unrounded readings on each side
show the two calibrations. If the outage's value is named as a code, the report is at 5,995.

**What it did.**
- With NaN or -999 as the value, there's no report, whole or in batches of 60. Yet `segments` lists the
  scale 0.051282 before the outage and 0.051648 after it.
- With 0.0, `encode` reports 13,200. In batches of 60, that report shows at 13,320 readings, goes at
  16,080, and never comes back.

The same happens if the first new readings are a short trial run inside the outage. With 211.5 from reading
5,000 on, and NaN for 5,000 to 8,599 and 8,620 to 12,219, there's no report either way. With drawn noise
it's rarer: 3 of 600 logs that changed 1 to 8 readings before a long outage had no report.

### 3. A copy forgets a curve that the original's readings show, and gets a false report
**Input.** An untouched flow meter reads 250 × the square root of (c / 4095), rounded to three decimals.
Here c = level + (i × i mod 13). The level is 2000 + (the lesser of i and 60,000) / 800, rounded down, and
1200 from reading 90,000 on. Encode the first 80,000 readings, and copy 15,000 from position 65,000, as
README.md's `last_90_days` would. Add readings 80,000 to 99,999 in batches of 600.

**Right answer.** No report. The original has none when it's given the same batches, and nor has a log of
all 100,000. A copy remembers the original's curve, whether that was said or shown (rules 9 and 12).

**What it did.** The copy has a report at 25,000, which is the new set point at reading 90,000. NOTES.md
gives this limit only for logs from earlier versions. It happened to 25 of 400 drawn flow meters and
platinum thermometers.

### Gaps for the owner to decide
- **A copy that's added to can't see a change against readings that were left behind.** Take the
  thermometer of bug 2, with 211.5 from reading 6,000 and the named code -9999 for 3,000 to 8,999. Encode
  8,000 readings, copy the last 4,000, and add the rest. The copy never has a report, where the original
  gets one at 3,000. So starting a new file during a shutdown loses a recalibration that's made in it.
- **A quiet signal in three decimals can hide a large change.** With noise of 0.3 counts, a span that went
  from 210 to 220 wasn't reported. README.md says only that more are missed with less noise.
- The open question in NOTES.md does no harm that I could find. A copy that was cut just after a new
  calibration took at most 28 bytes more than its readings did when encoded again.

## 2027-01-08, of e62d3ee
I looked where the review above didn't, through a caller that isn't committed. These showed no bug of their own:
- 60,000 logs with a few changed bytes under a corrected checksum. Every call accepted or refused
  just as `decode` did, and none panicked.
- 1,800 logs that three earlier versions wrote, which I decoded, copied and added to.
- 500 logs that were cut to their last readings again and again as they grew. They kept every bit.
  Five got a second report of one change, and all of those held values in three decimals, as in bug 6.

I also drew about 20,000 logs from sensors of 8 to 24 bits, with warm-ups, swings, held values, halved
and doubled spans, and up to 97% named codes, and tried outages of up to 240 days. Some other misses
turned up that I didn't narrow down, mostly in very quiet signals and in 24-bit ones that move fast.

The five bugs are all in the reports, and the conventions are as above. Below, n(i) is
(i × i mod 10007) mod 13, and a division of i or j is rounded down.

### 4. A straight 24-bit instrument that warms up is marked as curved, and loses every report for good
**Input.** 60,000 readings of 40 + c / 16777215 × span, added to an empty log in batches of 60 or 600.
- The span is 205, then 210 from reading 2,000, 211.5 from 34,000 and 215 from 50,000.
- c is n(i) plus the level, rounded down. The level is a float that starts at 1,000,000. After each reading
  from 4,000 on, it becomes level + (11,000,000 - level) / 2000, as when a dryer warms up to its set point.

**Right answer.** Reports at 2,000, 34,000 and 50,000, which `encode` gives. The instrument is exactly
straight, and only a curve may take a settled report away (rules 5 and 10).

**What it did.** In batches of 60, it had the first report until the log reached 34,140 readings. Then the
log was marked as curved, that settled report went, and the other two never came. Unlike in bug 1, nothing
saturates, and `encode` of those 34,140 readings has both reports and no mark. It happened to 51 of 240
drawn 24-bit warm-ups with noise of 0.5 to 4 counts, and to none with 20 bits or fewer.

### 5. Halving the span often isn't reported
**Input.** 30,000 readings of 40 + c / 4095 × 210, where c = 2700 + (i × i mod 13), with 105 in place of
210 from reading 6,000 on. The readings fall from 178.97 to 109.49 there.

**Right answer.** One report, within 32 readings of 6,000 (rule 5). Halving a range is an ordinary
recalibration, and many of the new readings are halfway between the old steps. With 104.9 or 105.1 in
place of 105, or with the change at 10,000, it's reported.

**What it did.** There's no report, whole or in batches of 60. Yet `segments` lists the scale 0.051282
before reading 6,002 and 0.025641 from then on. A span of 70 or 420 is missed there too. In drawn logs
whose span was halved while the temperature stayed the same, it missed 62 of 300 with noise of 1 count,
37 with noise of 2, and 14 with noise of 4.

### 6. One recalibration is reported twice, where values are held and drift in three decimals
**Input.** 30,000 readings of 40 + c / 4095 × 400, rounded to three decimals, with 420 in place of 400 from
reading 9,000 on. Each value is held for 30 readings: j = i / 30, and c = 500 + 30 × j / 20 + n(j).

**Right answer.** One report, at 9,000 (NOTES.md: "reported once"). A step is 98 last decimals. The same
values without their repeats get just that report, and with 400 throughout there's none.

**What it did.** It reports 8,570 and 9,000, whole or in batches of 60, and both settle. Nothing changed at
8,570, which is in the middle of a held value. About 1 in 20 drawn logs that drift and hold each value for
30 or 60 readings got a second report, where README.md's table allows 1 in 80. None did at 1 or 10.

### 7. An untouched straight instrument in 32-bit floats is reported, if its level often jumps
**Input.** 20,000 readings of c / 65535 × 100, each rounded to a 32-bit float, where
c = 16383 + ((i / 30 × 5000) mod 32767) + n(i).

**Right answer.** No report, as in 64-bit floats. Every reading is on one line, and a step is at least 20
millionths of the reading, where README.md asks for 4. It says that frequent jumps cause misses, and that
a jump is reported if the new readings are off the old line.

**What it did.** It gives 21 reports, whole or in batches of 60. Whole, they begin 2,160, 2,220 and 3,330.
With a drawn level every 30 readings, 80 of 100 such 16-bit logs had a false report. It was 10 of 100 with
one every 10 readings, 1 with one every 60, and none with 12 bits.

### 8. In a grown log, a very long outage of a named code hides a recalibration
**Input.** The thermometer of bug 2, with the code -9999 named. Encode 20,000 readings. Add 210 batches of
86,400 codes, which is seven months out of service. Then add 20,000 readings with 211.5, in batches of 60.

**Right answer.** One report, from 20,000 to 32 readings after the outage (rule 8, and "in an outage that
lasts for many"). `encode` of it all reports 20,000, and after 200 days the grown log has a report too.

**What it did.** There's no report, though `segments` lists both scales. At ten readings a second, that
outage would be three weeks.

### A gap for the owner to decide
- NOTES.md says that six significant digits can take 2 to 5 bytes a reading near zero. Seven and ten can
  too. A steady 12-bit signal around 0 °C in seven digits took 3.1 bytes whole, and 1.2 when it was grown.
