// Codes readings as the changes in their integer counts, corrections to their bit patterns, and the
// strays that aren't on any step.
//
// An instrument nearly always rounds a given count in the same way, whatever formula it uses. So
// both sides remember each count's correction, and it's only paid for when the count first appears.

part proofs/stepped

import cursor { Cursor }
import ./column { Malformed }
import ./grid { Calibration, Grid }
import ./plain

// Counts that are this far apart share a remembered correction.
const memory_size = 4096

fn slot(count: Int) -> Int { count & (memory_size - 1) }

// Any grid gives the readings back exactly. A poor one only takes more bytes.
pub fn write(readings: [u64], steps: Grid, edit out: List<u8>) {
  require readings.size <= u16.max_value()

  spec body = Body { readings, steps }
  claim out == old out + body.encoding()

  // Each count is replaced by its change, once it has been used.
  var changes = List.filled(readings.size, 0), predictions = List.filled(readings.size, u64(0))
  steps.count_each(readings, edit changes, edit predictions)

  var corrections = List.filled(readings.size, 0)
  var strays = List<u64>(), stray_gaps = List<Int>(), after_stray = 0
  var remembered = [0; memory_size], previous = 0
  for i, bits in readings {
    invariant every j in 0..readings.size {
      changes[j] == if j < i { body.change(j) } else { body.count(j) }
    }

    invariant every j in 0..readings.size {
      corrections[j] == if j < i { body.correction(j) } else { 0 }
    }

    invariant previous == body.count_before(i), body.remembers(remembered, i)
    invariant strays == body.strays(i),
      stray_gaps == body.gaps(i),
      after_stray == body.after_stray(i)

    count = changes[i]
    if count == grid.stray {
      changes[i] = 0
      strays.push(bits)
      stray_gaps.push(i - after_stray)
      after_stray = i + 1
      continue
    }

    error = plain.difference(bits, predictions[i])
    changes[i] = count -% previous
    corrections[i] = error -% remembered[slot(count)]
    remembered[slot(count)] = error
    previous = count
  }

  column.write(changes, edit out)
  column.write(corrections, edit out)
  out.put_le16(u16(strays.size))
  column.write(stray_gaps, edit out)
  plain.write(strays, edit out)
}

pub fn read(edit input: Cursor, calibration: Calibration, edit readings: [u64]) {
  spec bytes = old input.rest
  claim every body: Body {
    if body.is_next(bytes, calibration, readings.size) {
      succeeds and readings == body.readings and bytes == body.encoding() + input.rest
    }
  }

  var changes = List.filled(readings.size, 0), corrections = List.filled(readings.size, 0)
  column.read(edit input, edit changes)
  column.read(edit input, edit corrections)
  follow_counts(changes, corrections, calibration, edit readings)
  restore_strays(edit input, edit readings)
}

inline fn follow_counts(
  changes: [Int],
  corrections: [Int],
  calibration: Calibration,
  edit readings: [u64],
) {
  require changes.size == readings.size, corrections.size == readings.size

  claim every body: Body {
    if body.has_columns(changes, corrections, calibration) { body.is_restored(readings, 0) }
  }

  var remembered = [0; memory_size], count = 0
  for i in 0..readings.size {
    invariant every body: Body {
      if body.has_columns(changes, corrections, calibration) {
        count == body.count_before(i)
          and body.remembers(remembered, i)
          and every j in 0..i { body.is_stray(j) or readings[j] == body.readings[j] }
      }
    }

    prove every body: Body {
      if body.has_columns(changes, corrections, calibration) {
        body.is_undone_at(i, changes[i], corrections[i])
      }
    } by {
      reader_undoes(body, i)
    }

    count = count +% changes[i]
    error = remembered[slot(count)] +% corrections[i]
    remembered[slot(count)] = error
    readings[i] = plain.add(calibration.bits_at(count), error)
  }
}

fn restore_strays(edit input: Cursor, edit readings: [u64]) {
  spec bytes = old input.rest
  claim every body: Body {
    if body.has_strays_next(bytes, old readings) {
      succeeds and readings == body.readings and bytes == body.strays_encoding() + input.rest
    }
  }

  count = Int(input.le16())
  prove every body: Body {
    if body.has_strays_next(bytes, old readings) {
      count == body.strays(readings.size).size
        and count == body.gaps(readings.size).size
        and input.rest.starts_with(
          column.encoding(body.gaps(readings.size)) + plain.encoding(body.strays(readings.size))
        )
    }
  }

  if count > readings.size { fail Malformed {} }

  var gaps = List.filled(count, 0), strays = List.filled(count, u64(0)), at = 0
  column.read(edit input, edit gaps)
  plain.read(edit input, edit strays)
  for i, gap in gaps {
    invariant every body: Body {
      if body.has_strays_next(bytes, old readings) {
        body.is_after_strays(at, i) and body.is_restored(readings, at)
      }
    }

    prove every body: Body {
      if body.has_strays_next(bytes, old readings) { body.is_next_stray(at, i, gap, strays[i]) }
    } by {
      finds_next_stray(body, at, i, readings.size)
    }

    if gap < 0 or gap >= readings.size - at { fail Malformed {} }
    readings[at + gap] = strays[i]
    at += gap + 1
  }

  prove every body: Body {
    if body.has_strays_next(bytes, old readings) { readings == body.readings }
  } by {
    finds_next_stray(body, at, count, readings.size)
  }
}

// Moves past a body of `size` readings without working them out. It refuses whatever `read` would.
pub fn skip(edit input: Cursor, size: Size) {
  spec bytes = old input.rest
  claim every body: Body {
    if body.is_next(bytes, body.steps.calibration, size) {
      succeeds and bytes == body.encoding() + input.rest
    }
  }

  column.skip(edit input, size)
  column.skip(edit input, size)
  skip_strays(edit input, size)
}

fn skip_strays(edit input: Cursor, size: Size) {
  spec bytes = old input.rest
  claim every body: Body {
    if body.are_strays_next(bytes, size) {
      succeeds and bytes == body.strays_encoding() + input.rest
    }
  }

  count = Int(input.le16())
  prove every body: Body {
    if body.are_strays_next(bytes, size) {
      count == body.strays(size).size
        and count == body.gaps(size).size
        and input.rest.starts_with(
          column.encoding(body.gaps(size)) + plain.encoding(body.strays(size))
        )
    }
  }

  if count > size { fail Malformed {} }

  var gaps = List.filled(count, 0), at = 0
  column.read(edit input, edit gaps)
  plain.skip(edit input, count)
  for i, gap in gaps {
    // The gaps lead from one stray that was written to the next, so none of them is refused.
    invariant 0 <= at <= size
    invariant every body: Body {
      if body.are_strays_next(bytes, size) { body.is_after_strays(at, i) }
    }

    prove every body: Body {
      if body.are_strays_next(bytes, size) { body.is_next_stray(at, i, gap, body.strays(size)[i]) }
    } by {
      finds_next_stray(body, at, i, size)
    }

    if gap < 0 or gap >= size - at { fail Malformed {} }
    at += gap + 1
  }
}

// ## The format

// Some readings, and the steps that they're coded on.
pub spec data Body { readings: List<u64>, steps: Grid }

pub spec fn Body.encoding(self) -> List<u8> {
  column.encoding(@changes()) + column.encoding(@corrections()) + @strays_encoding()
}

// Whether this body comes next, for a reader that has this calibration and expects this many
// readings.
pub spec fn Body.is_next(self, bytes: [u8], calibration: Calibration, size: Int) -> Bool {
  bytes.starts_with(@encoding())
    and identical(calibration, @steps.calibration)
    and size == @readings.size
    and size <= u16.max_value()
}

spec fn Body.strays_encoding(self) -> List<u8> {
  (gaps, strays) = (@gaps(@readings.size), @strays(@readings.size))
  [u8.wrap(strays.size), u8.wrap(strays.size / 256)]
    + column.encoding(gaps)
    + plain.encoding(strays)
}

spec fn Body.changes(self) -> List<Int> {
  opaque

  claim result.size == @readings.size, every i in 0..result.size { result[i] == @change(i) }

  range_list(0, @readings.size).map(i => @change(i))
}

spec fn Body.corrections(self) -> List<Int> {
  opaque

  claim result.size == @readings.size, every i in 0..result.size { result[i] == @correction(i) }

  range_list(0, @readings.size).map(i => @correction(i))
}

spec fn Body.change(self, i: Int) -> Int {
  opaque

  claim Int.min_value() <= result <= Int.max_value()

  if @is_stray(i) { 0 } else { @count(i) -% @count_before(i) }
}

spec fn Body.correction(self, i: Int) -> Int {
  opaque

  claim Int.min_value() <= result <= Int.max_value()

  if @is_stray(i) { 0 } else { @error(i) -% @error_before(i, slot(@count(i))) }
}

spec fn Body.bits(self, i: Int) -> u64 { @readings.get(i) else 0 }

spec fn Body.count(self, i: Int) -> Int { @steps.count_or_stray(@bits(i)) }

spec fn Body.is_stray(self, i: Int) -> Bool { @count(i) == grid.stray }

spec fn Body.error(self, i: Int) -> Int {
  plain.difference(@bits(i), @steps.calibration.bits_at(@count(i)))
}

// The last count before `end` that isn't a stray's.
spec fn Body.count_before(self, end: Int) -> Int {
  claim Int.min_value() <= result <= Int.max_value()

  if end <= 0 { return 0 }
  if @is_stray(end - 1) { @count_before(end - 1) } else { @count(end - 1) }
}

// The last error before `end` whose count has this slot.
spec fn Body.error_before(self, end: Int, at: Int) -> Int {
  claim Int.min_value() <= result <= Int.max_value()

  if end <= 0 { return 0 }
  last = end - 1
  if @is_stray(last) or slot(@count(last)) != at { @error_before(last, at) } else { @error(last) }
}

// The strays before `end`.
spec fn Body.strays(self, end: Int) -> List<u64> {
  claim result.size <= max(end, 0)

  if end <= 0 { return [] }
  if @is_stray(end - 1) { @strays(end - 1) + [@bits(end - 1)] } else { @strays(end - 1) }
}

spec fn Body.gaps(self, end: Int) -> List<Int> {
  claim result.size == @strays(end).size, every gap in result { 0 <= gap < end }

  if end <= 0 { return [] }
  last = end - 1
  if @is_stray(last) { @gaps(last) + [last - @after_stray(last)] } else { @gaps(last) }
}

// The position that follows the last stray before `end`.
spec fn Body.after_stray(self, end: Int) -> Int {
  claim 0 <= result <= max(end, 0)

  if end <= 0 { 0 } else if @is_stray(end - 1) { end } else { @after_stray(end - 1) }
}
