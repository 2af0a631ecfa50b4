// Why the decoder finds the segments that were written.

part of stepfinder

// Whether the reader has read just the segments before this one.
spec fn Reader.is_at(self, written: Series, index: Int) -> Bool {
  written.is_readable(none)
    and 0 <= index <= written.size()
    and @input.rest == written.rest(index).encoding()
    and @count == written.readings().size
    and @done == written.first(index).readings().size
    and identical(@calibration, written.first(index).in_force(none)?.calibration)
}

// What `Reader.next` needs, to get from one `is_at` to the next.
spec fn Reader.is_before(self, written: Series, index: Int) -> Bool {
  require 0 <= index < written.size()

  (coded, done) = (written.segments[index], written.first(index + 1))
  coded.is_next(@input.rest, @calibration)
    and @input.rest == coded.encoding() + written.rest(index + 1).encoding()
    and @done + coded.readings.size == done.readings().size
    and done.readings().size <= @count
    and identical(coded.calibration_after(@calibration), done.in_force(none)?.calibration)
}

// What `Reader.open` finds at each place.
proof fn parts_of_log(known: Notes, written: Series) {
  spec (log, count) = (log_of(known, written), written.readings().size)
  spec (start, end) = (known.encoding().size, log.size - checksum_size)

  require log.size <= 1 << 48

  claim end >= start, log.load_le32(end) == crc.crc32c_of(0, log[..end])
  claim log[..end].starts_with(known.encoding()), has_signature(log), has_signature(log[..end])
  claim log[start..end] == leb128.encoding(count) + written.encoding()
  claim leb128.first(log[start..end]) == count,
    leb128.end(log[start..end], 0) == leb128.encoding(count).size
  claim count <= 64 * written.encoding().size

  series.has_room_for_readings(written)
}

// What `segments` gives for a copy, beside what it gives for the original.
internal proof fn listing_parts(start: Int, end: Int) {
  claim every known: Notes, now_known: Notes, written: Series, part: Series, found: List<Segment>, copied: List<Segment> {
    if copying.is_part_of(part, written, start, end)
        and found.size == written.size()
        and describes(found, known, written)
        and copied.size == part.size()
        and describes(copied, now_known, part)
        and copying.may_remember(now_known, known, written, start, end) {
      lists_part(copied, found, start, end)
    }
  } by {
    listing_a_part(known, now_known, written, part, found, copied, start, end)
  }
}

proof fn listing_a_part(
  known: Notes,
  now_known: Notes,
  written: Series,
  part: Series,
  found: [Segment],
  copied: [Segment],
  start: Int,
  end: Int,
) {
  require copying.is_part_of(part, written, start, end)
  require found.size == written.size(), describes(found, known, written)
  require copied.size == part.size(), describes(copied, now_known, part)
  require copying.may_remember(now_known, known, written, start, end)

  claim lists_part(copied, found, start, end)

  prove every first: Int {
    if copying.lines_up(part, written, start, end, first, written.size()) {
      lists_part(copied, found, start, end)
    }
  } by {
    prove every j in 0..copied.size { copied[j].comes_from(found[first + j], start, end) } by {
      series.splits_at(written, first + j)
    }
  }
}

// Adding to a log that was copied leaves no more of its segments unpaid.
internal proof fn adding_after(copied: [u8]) {
  claim every was_known: Notes, earlier: Series, written: Series, known: Notes, grown: Series {
    if is_log_of(copied, was_known, earlier)
        and written.pays_in_full_apart_from(earlier)
        and grown.pays_in_full_apart_from(written)
        and grown.is_readable(none) {
      pays_in_full_apart_from(log_of(known, grown), copied)
    }
  } by {
    series.paying_again(grown, written, earlier)
  }
}
