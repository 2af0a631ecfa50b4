// Why a stepped body's reader undoes its `encoding`.

part of stepped

spec fn Body.remembers(self, remembered: [Int], end: Int) -> Bool {
  every at in 0..remembered.size { remembered[at] == @error_before(end, at) }
}

spec fn Body.has_columns(
  self,
  changes: [Int],
  corrections: [Int],
  calibration: Calibration,
) -> Bool {
  changes == @changes()
    and corrections == @corrections()
    and identical(calibration, @steps.calibration)
}

// Whether this change and correction bring the reader to the writer's next count, error and
// reading.
spec fn Body.is_undone_at(self, i: Int, change: Int, correction: Int) -> Bool {
  count = @count_before(i + 1)
  error = @error_before(i + 1, slot(count))
  @count_before(i) +% Int.wrap(change) == count
    and @error_before(i, slot(count)) +% Int.wrap(correction) == error
    and (every at in 0..memory_size {
      at == slot(count) or @error_before(i + 1, at) == @error_before(i, at)
    })
    and (@is_stray(i) or plain.add(@steps.calibration.bits_at(count), error) == @bits(i))
}

proof fn reader_undoes(body: Body, i: Int) {
  require i >= 0

  claim body.is_undone_at(i, body.change(i), body.correction(i))
}

// Whether these are the body's readings, apart from the strays from `end` on.
spec fn Body.is_restored(self, readings: [u64], end: Int) -> Bool {
  readings.size == @readings.size
    and every i in 0..readings.size { (i >= end and @is_stray(i)) or readings[i] == @readings[i] }
}

spec fn Body.has_strays_next(self, bytes: [u8], readings: [u64]) -> Bool {
  @are_strays_next(bytes, readings.size) and @is_restored(readings, 0)
}

spec fn Body.are_strays_next(self, bytes: [u8], size: Int) -> Bool {
  bytes.starts_with(@strays_encoding()) and size == @readings.size and size <= u16.max_value()
}

// Whether `at` is just after the first `count` strays.
spec fn Body.is_after_strays(self, at: Int, count: Int) -> Bool {
  @after_stray(at) == at and @strays(at).size == count
}

spec fn Body.is_next_stray(self, at: Int, count: Int, gap: Int, bits: u64) -> Bool {
  0 <= gap < @readings.size - at
    and bits == @bits(at + gap)
    and @is_after_strays(at + gap + 1, count + 1)
    and every i in at..at + gap { not @is_stray(i) }
}

proof fn finds_next_stray(body: Body, at: Int, count: Int, end: Int) {
  require 0 <= at <= end <= body.readings.size, body.is_after_strays(at, count)
  decreases end

  claim body.strays(end).size >= count
  claim if body.strays(end).size > count {
    body.is_next_stray(at, count, body.gaps(end)[count], body.strays(end)[count])
  } else {
    body.after_stray(end) == at and every i in at..end { not body.is_stray(i) }
  }

  if at < end { finds_next_stray(body, at, count, end - 1) }
}
