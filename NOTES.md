# Notes

## Open questions
- SPEC.md doesn't say what the plain fallback is. Here it's the packed changes between the readings'
  bit patterns, which is a harder rival than eight raw bytes each.
- Stet's `F64` has only one NaN, so it can't carry a fault code in a NaN's payload. The main calls
  therefore take and return bit patterns, as `u64`, and the calls on `F64` are a convenience.

## Rules that must always hold
1. Every reading comes back with its original bits, including fault markers and values off the steps.
2. A segment uses inferred steps only when that makes it smaller than its plain fallback.
3. A new calibration is recorded only when it pays for its own header.
4. A steady signal takes about a byte a reading, and no log grows much beyond its raw size.
5. A recalibration starts a new segment, and faults, drift and noise aren't mistaken for one.
6. Damaged bytes are refused. They never crash the caller or pass for other readings.
