// Codes readings as the changes in their integer counts, corrections to their bit patterns, and the
// strays that aren't on any step.
//
// An instrument nearly always rounds a given count in the same way, whatever formula it uses. So
// both sides remember each count's correction, and it's only paid for when the count first appears.

import cursor { Cursor }
import ./column { Malformed }
import ./grid { Calibration, Grid }
import ./plain

// Counts that are this far apart share a remembered correction.
const memory_size = 4096

fn slot(count: Int) -> Int { count & (memory_size - 1) }

// Any grid gives the readings back exactly. A poor one only takes more bytes.
pub fn write(readings: [u64], steps: Grid, edit out: List<u8>) {
  require readings.size <= u16.max_value()

  // Each count is replaced by its change, once it has been used.
  var changes = List.filled(readings.size, 0), predictions = List.filled(readings.size, u64(0))
  steps.count_each(readings, edit changes, edit predictions)

  var corrections = List.filled(readings.size, 0)
  var strays = List<u64>(), stray_gaps = List<Int>(), after_stray = 0
  var remembered = [0; memory_size], previous = 0
  for i, bits in readings {
    count = changes[i]
    if count == grid.stray {
      changes[i] = 0
      strays.push(bits)
      stray_gaps.push(i - after_stray)
      after_stray = i + 1
      continue
    }

    error = plain.difference(bits, predictions[i])
    changes[i] = count -% previous
    corrections[i] = error -% remembered[slot(count)]
    remembered[slot(count)] = error
    previous = count
  }

  column.write(changes, edit out)
  column.write(corrections, edit out)
  out.put_le16(u16(strays.size))
  column.write(stray_gaps, edit out)
  plain.write(strays, edit out)
}

pub fn read(edit input: Cursor, calibration: Calibration, edit readings: [u64]) {
  var changes = List.filled(readings.size, 0), corrections = List.filled(readings.size, 0)
  column.read(edit input, edit changes)
  column.read(edit input, edit corrections)

  var remembered = [0; memory_size], count = 0
  for i in 0..readings.size {
    count = count +% changes[i]
    error = remembered[slot(count)] +% corrections[i]
    remembered[slot(count)] = error
    readings[i] = plain.add(calibration.bits_at(count), error)
  }

  restore_strays(edit input, edit readings)
}

fn restore_strays(edit input: Cursor, edit readings: [u64]) {
  count = Int(input.le16())
  if count > readings.size { fail Malformed {} }

  var gaps = List.filled(count, 0), strays = List.filled(count, u64(0)), at = 0
  column.read(edit input, edit gaps)
  plain.read(edit input, edit strays)
  for i, gap in gaps {
    if gap < 0 or gap >= readings.size - at { fail Malformed {} }
    readings[at + gap] = strays[i]
    at += gap + 1
  }
}
