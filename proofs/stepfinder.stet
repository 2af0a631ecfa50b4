// Why the decoder finds the segments that were written.

part of stepfinder

// Whether the reader has read just the segments before this one.
spec fn Reader.is_at(self, written: Series, index: Int) -> Bool {
  written.is_readable(none)
    and 0 <= index <= written.size()
    and @input.rest == written.rest(index).encoding()
    and @count == written.readings().size
    and @done == written.first(index).readings().size
    and identical(@calibration, written.first(index).in_force(none)?.calibration)
}

// What `Reader.next` needs, to get from one `is_at` to the next.
spec fn Reader.is_before(self, written: Series, index: Int) -> Bool {
  require 0 <= index < written.size()

  (coded, done) = (written.segments[index], written.first(index + 1))
  coded.is_next(@input.rest, @calibration)
    and @input.rest == coded.encoding() + written.rest(index + 1).encoding()
    and @done + coded.readings.size == done.readings().size
    and done.readings().size <= @count
    and identical(coded.calibration_after(@calibration), done.in_force(none)?.calibration)
}

// What `Reader.open` finds at each place.
proof fn parts_of_log(known: Notes, written: Series) {
  spec (log, count) = (log_of(known, written), written.readings().size)
  spec (start, end) = (known.encoding().size, log.size - checksum_size)

  require log.size <= 1 << 48

  claim end >= start, log.load_le32(end) == crc.crc32c_of(0, log[..end])
  claim log[..end].starts_with(known.encoding()), has_signature(log), has_signature(log[..end])
  claim log[start..end] == leb128.encoding(count) + written.encoding()
  claim leb128.first(log[start..end]) == count,
    leb128.end(log[start..end], 0) == leb128.encoding(count).size
  claim count <= 64 * written.encoding().size

  series.has_room_for_readings(written)
}
