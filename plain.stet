// The fallback for readings that have no steps: a column of the changes between their bit patterns.

import cursor { Cursor }
import ./column

// Returns how many bytes `write` would append.
pub fn size(readings: [u64]) -> Int {
  claim result == encoding(readings).size

  column.size(changes(readings))
}

pub fn write(readings: [u64], edit out: List<u8>) {
  claim out == old out + encoding(readings)

  column.write(changes(readings), edit out)
}

pub fn read(edit input: Cursor, edit readings: [u64]) {
  claim every written: List<u64> {
    if written.size == readings.size and (old input.rest).starts_with(encoding(written)) {
      succeeds and readings == written and old input.rest == encoding(written) + input.rest
    }
  }

  var changed_by = List.filled(readings.size, 0), previous = u64(0)
  column.read(edit input, edit changed_by)
  for i, change in changed_by {
    invariant every written: List<u64> {
      if changed_by == changes_of(written) {
        readings[..i] == written[..i] and previous == (written.get(i - 1) else 0)
      }
    }

    previous = add(previous, change)
    readings[i] = previous
  }
}

pub fn skip(edit input: Cursor, count: Size) {
  claim every written: List<u64> {
    if written.size == count and (old input.rest).starts_with(encoding(written)) {
      succeeds and old input.rest == encoding(written) + input.rest
    }
  }

  column.skip(edit input, count)
}

// The subtraction wraps, so any two bit patterns have a difference.
pub fn difference(bits: u64, base: u64) -> Int {
  claim add(base, result) == bits by bits

  Int.wrap(bits -% base)
}

pub fn add(base: u64, change: Int) -> u64 { base +% u64.wrap(change) }

simd fn changes(readings: [u64]) -> List<Int> {
  claim result == changes_of(readings)

  var changed_by = List.filled(readings.size, 0)
  if readings.is_empty() { return changed_by }

  changed_by[0] = difference(readings[0], 0)
  for i in 1..readings.size { changed_by[i] = difference(readings[i], readings[i - 1]) }
  changed_by
}

// ## The format

pub spec fn encoding(readings: [u64]) -> List<u8> { column.encoding(changes_of(readings)) }

spec fn changes_of(readings: [u64]) -> List<Int> {
  opaque

  claim result.size == readings.size
  claim every i in 0..result.size {
    result[i] == difference(readings[i], readings.get(i - 1) else 0)
  }

  range_list(0, readings.size).map(i => difference(readings[i], readings.get(i - 1) else 0))
}
