# The format

Numbers of several bytes are little-endian. Sums of 64-bit numbers wrap.

## A log
| Size | What |
|-|-|
| 4 | `HSF2` if it has notes, and otherwise `HSF1` |
| | Any notes |
| 1 to 10 | How many readings there are, as an unsigned LEB128 |
| | Segments, until they hold that many readings |
| 4 | The CRC-32C of all the earlier bytes |

## Notes
A log only has these if its instrument is curved or has named fault codes.

| Size | What |
|-|-|
| 1 | 1 if the instrument was said or shown to be curved, or else 0. If it was, no segment counts as a recalibration |
| 1 to 10 | How many fault codes were named, as an unsigned LEB128 |
| 8 each | Their bit patterns |

## A segment
| Size | What |
|-|-|
| 1 | Its kind: 0 is plain, 1 uses the last calibration that was recorded, and 2 records a new one. 128 is added if the instrument was recalibrated here, which doesn't affect decoding |
| 2 | How many readings it has, from 1 to 4096 |
| 17 | Only if it records a calibration: the *scale*, a finite 64-bit float above 0; the *offset*, a finite one; and 1 if it's *single*, or else 0 |
| | A plain body for kind 0, and otherwise a stepped one |

## A plain body
One column, with a number for each reading: its bit pattern minus the one before, or minus 0 for the
first.

## A stepped body
| Size | What |
|-|-|
| | A column of *changes*, one for each reading |
| | A column of *corrections*, one for each reading |
| 2 | How many *strays* there are |
| | A column with a number for each stray: how many readings lie between it and the stray before, or the segment's start |
| | The strays' bit patterns, as a plain body |

In each segment, the *count* and 4096 remembered *errors* start at 0. For each reading:
1. Add its change to the count, which is signed.
2. Add its correction to the error whose index is the count's low 12 bits.
3. Work out count × scale + offset in 64-bit floats, rounding after each operation. If the
   calibration is *single*, round that to a 32-bit float and widen it again.
4. The reading is that float's bit pattern plus the error.

Then the strays replace the readings at their positions. A stray's change and correction are 0.

## A column
A column is a list of signed 64-bit numbers, whose length is known from what came before. It's cut
into groups of 128, of which the last may be shorter.

| Size | What |
|-|-|
| 1 | The group's *width*, from 0 to 64 |
| 1 | Its *shift*, from 0 to 63, plus 128 if it has patches |
| | The low *width* bits of each number's code, packed |

If it has patches, these follow.

| Size | What |
|-|-|
| 1 | How many patches there are |
| 1 | Their width, from 1 to 64 minus the group's |
| 1 each | Their positions in the group |
| | The rest of each of those codes, packed at the patches' width |

The codes 0, 1, 2, 3, 4… stand for 0, -1, 1, -2, 2…, times 2 to the power of *shift*. Packed numbers
go lowest bit first, and are padded with zeros to a whole byte.
