// Why copying one segment after another keeps the rules on copying.

part of copying

// Whether these are the bytes of all that's wanted of the original's first `count` segments.
spec fn is_under_way(
  bytes: [u8],
  written: Series,
  start: Int,
  end: Int,
  count: Int,
  has_steps: Bool,
) -> Bool {
  any part: Series, first: Int {
    bytes == part.encoding() and has_reached(part, written, start, end, first, count, has_steps)
  }
}

spec fn has_reached(
  part: Series,
  written: Series,
  start: Int,
  end: Int,
  first: Int,
  count: Int,
  has_steps: Bool,
) -> Bool {
  0 <= start <= end <= written.readings().size
    and lines_up(part, written, start, end, first, count)
    and part.is_readable(none)
    and {
      done = min(max(written.start_of(count), start), end)
      part.readings() == written.readings()[start..done]
        and (done == end or first + part.size() == count)
        and (done == end
          or not has_steps
          or (start < done
            and identical(in_force_at(part, part.size()), in_force_at(written, count))))
    }
}

spec fn in_force_at(written: Series, index: Int) -> Calibration? {
  require 0 <= index <= written.size()

  written.first(index).in_force(none)?.calibration
}

// Whether these bytes are a segment with that much of the original's, which the copy can have next.
spec fn is_next_copy(
  kind: Kind,
  bytes: [u8],
  written: Series,
  index: Int,
  from: Int,
  to: Int,
  has_steps: Bool,
) -> Bool {
  any coded: Coded {
    bytes == coded.encoding()
      and kind == coded.kind()
      and is_cut_from(coded, written, index, from, to, has_steps)
  }
}

spec fn is_cut_from(
  coded: Coded,
  written: Series,
  index: Int,
  from: Int,
  to: Int,
  has_steps: Bool,
) -> Bool {
  0 <= index < written.size() and {
    source = written.segments[index]
    0 <= from < to <= source.readings.size
      and coded.readings == source.readings[from..to]
      and is_like(coded, source, from == 0)
      and coded.can_follow(if has_steps { in_force_at(written, index) } else { none })
      and (not has_steps or to - from < source.readings.size or identical(coded, source))
  }
}

// This gives the prover the values that `is_under_way` asks for.
proof fn reaching(
  part: Series,
  written: Series,
  start: Int,
  end: Int,
  first: Int,
  count: Int,
  has_steps: Bool,
) {
  require has_reached(part, written, start, end, first, count, has_steps)

  claim is_under_way(part.encoding(), written, start, end, count, has_steps)
}

proof fn starting(written: Series, start: Int, end: Int) {
  require 0 <= start <= end <= written.readings().size

  claim is_under_way([], written, start, end, 0, false)

  prove has_reached(Series {}, written, start, end, 0, 0, false)
}

proof fn skipping(
  bytes: [u8],
  written: Series,
  start: Int,
  end: Int,
  index: Size,
  has_steps: Bool,
) {
  require written.is_readable(none), 0 <= index < written.size()
  require is_under_way(bytes, written, start, end, index, has_steps)
  require max(start - written.start_of(index), 0)
    >= min(end - written.start_of(index), written.segments[index].readings.size)

  claim is_under_way(bytes, written, start, end, index + 1, has_steps)

  prove every part: Series, first: Int {
    if has_reached(part, written, start, end, first, index, has_steps) {
      is_under_way(part.encoding(), written, start, end, index + 1, has_steps)
    }
  } by {
    series.splits_at(written, index)

    // Before the part, nothing has been copied, and its first segment is one further on.
    if start < end and written.start_of(index) < end {
      reaching(part, written, start, end, index + 1, index + 1, has_steps)
    }
  }
}

proof fn one_more(
  bytes: [u8],
  written: Series,
  start: Int,
  end: Int,
  index: Int,
  has_steps: Bool,
  kind: Kind,
  added: [u8],
) {
  require written.is_readable(none), 0 <= index < written.size()

  spec from = max(start - written.start_of(index), 0)
  spec to = min(end - written.start_of(index), written.segments[index].readings.size)
  spec has_steps_now = has_steps or kind == :new_steps

  require is_under_way(bytes, written, start, end, index, has_steps)
  require is_next_copy(kind, added, written, index, from, to, has_steps)

  claim is_under_way(bytes + added, written, start, end, index + 1, has_steps_now)

  prove every part: Series, first: Int, coded: Coded {
    if has_reached(part, written, start, end, first, index, has_steps)
        and is_cut_from(coded, written, index, from, to, has_steps)
        and kind == coded.kind() {
      part.then(coded).encoding() == part.encoding() + coded.encoding()
        and has_reached(part.then(coded), written, start, end, first, index + 1, has_steps_now)
    }
  } by {
    appending(part, coded, written, start, end, first, index, has_steps)
  }
}

proof fn appending(
  part: Series,
  coded: Coded,
  written: Series,
  start: Int,
  end: Int,
  first: Int,
  index: Int,
  has_steps: Bool,
) {
  require written.is_readable(none), 0 <= index < written.size()

  spec from = max(start - written.start_of(index), 0)
  spec to = min(end - written.start_of(index), written.segments[index].readings.size)
  spec (longer, has_steps_now) = (part.then(coded), has_steps or coded.kind() == :new_steps)

  require has_reached(part, written, start, end, first, index, has_steps)
  require is_cut_from(coded, written, index, from, to, has_steps)

  claim longer.encoding() == part.encoding() + coded.encoding()
  claim has_reached(longer, written, start, end, first, index + 1, has_steps_now)

  series.splits_at(written, index)
  prove identical(longer.first(part.size()), part), identical(part.first(part.size()), part)
  prove identical(longer.first(part.size() + 1), longer)
  prove every i in 0..part.size() { identical(longer.first(i), part.first(i)) }
  prove longer.is_readable(none)
  prove lines_up(longer, written, start, end, first, index + 1)
}
