// Lists where each of a log's segments is, so that any one of them can be read or marked alone.

import cursor
import ./column { Malformed }
import ./grid { Calibration }
import ./segment { Header }
import ./series { Series }

// Where a segment starts, in the readings and in the segments' bytes, and the last calibration that
// was recorded before it.
pub data Place { start: Size = 0, offset: Size = 0, in_force: Calibration? = none }

pub data Entry { place: Place, header: Header }

// `end` is where another segment would go.
pub type Archive {
  pub readonly body: [u8],
  pub readonly entries: List<Entry>,
  pub readonly end: Place,
}
  claim @end.offset == @body.size
  claim every entry in @entries {
    entry.place.offset < @body.size and entry.place.start < @end.start
  }
  claim every i in 1..@entries.size { @entries[i - 1].place.offset < @entries[i].place.offset }

// `body` is a log's segments, without its head or its checksum. All of them are checked.
pub fn Archive.of(body: [u8]) -> Archive {
  claim never panics
  claim terminates
  claim if succeeds { result.body == body }
  claim every written: Series {
    if written.is_in(body) { succeeds and result.lists(written) }
  }

  var input = cursor.new(body), entries = List<Entry>(), place = Place {}
  while not input.is_at_end() {
    invariant place.offset + input.remaining() == body.size

    invariant every written: Series {
      if written.is_in(body) {
        are_first_of(entries, written)
          and place.is_at(written, entries.size)
          and input.rest == written.rest(entries.size).encoding()
      }
    }

    decreases input.remaining()

    prove every written: Series {
      if written.is_in(body) {
        entries.size < written.size() and place.is_before(written, entries.size, input.rest)
      }
    } by {
      series.splits_at(written, entries.size)
      series.has_room_for_readings(written)
    }

    var in_force = place.in_force
    header = segment.skip(edit input, edit in_force)
    entries.push(Entry { place, header })
    start = Size.of(place.start + header.size) else fail Malformed {}
    place = Place { start, offset: body.size - input.remaining(), in_force }
  }

  Archive { body, entries, end: place }
}

pub fn Archive.place(self, index: Size) -> Place { @entries.get(index)?.place else @end }

// Where the marked segments start.
pub fn Archive.reports(self) -> List<Size> {
  @entries.filter(entry => entry.header.is_recalibration).map(entry => entry.place.start)
}

// One segment's bytes, with its header.
pub fn Archive.bytes(self, index: Size) -> [u8] {
  require index < @entries.size

  claim never panics
  claim every written: Series {
    if @lists(written) { result == written.segments[index].encoding() }
  } by {
    series.splits_at(written, index)
  }

  @body[@place(index).offset..@place(index + 1).offset]
}

// Appends one segment's readings.
pub fn Archive.read(self, index: Size, edit readings: List<u64>) {
  require index < @entries.size

  claim never panics
  claim terminates
  claim every written: Series {
    if @lists(written) {
      succeeds and readings == old readings + written.segments[index].readings
    }
  }

  place = @entries[index].place
  prove every written: Series {
    if @lists(written) {
      written.segments[index].is_next(@body[place.offset..], place.in_force)
    }
  } by {
    series.splits_at(written, index)
  }

  var input = cursor.new(@body[place.offset..]), in_force = place.in_force
  _ = segment.read(edit input, edit in_force, edit readings)
}

// Returns the readings of this segment and all that follow it.
pub fn Archive.read_from(self, first: Size) -> List<u64> {
  require first <= @entries.size

  claim never panics
  claim terminates
  claim every written: Series {
    if @lists(written) {
      succeeds and written.first(first).readings() + result == written.readings()
    }
  }

  var readings = List<u64>()
  for index in first..@entries.size {
    invariant every written: Series {
      if @lists(written) {
        written.first(first).readings() + readings == written.first(index).readings()
      }
    }

    @read(index, edit readings)
  }

  readings
}

// Marks a recalibration on each segment that starts at one of these positions.
pub fn mark(edit body: [u8], positions: Set<Size>) {
  claim never panics
  claim terminates
  claim every written: Series {
    if written.is_in(old body) {
      succeeds and body == written.marked(positions, written.size()).encoding()
    }
  }

  if positions.is_empty() { return }
  entries = copy Archive.of(body).entries
  for i, entry in entries {
    invariant every written: Series {
      if written.is_in(old body) { body == written.marked(positions, i).encoding() }
    }

    if positions.has(entry.place.start) {
      segment.mark_recalibration(edit body[entry.place.offset..])
    }

    prove every written: Series {
      if written.is_in(old body) { body == written.marked(positions, i + 1).encoding() }
    } by {
      series.one_more_mark(written, positions, i)
    }
  }
}

// ## What an archive says of the segments that were written

pub spec fn Archive.lists(self, written: Series) -> Bool {
  written.is_in(@body)
    and @entries.size == written.size()
    and are_first_of(@entries, written)
    and @end.is_at(written, written.size())
}

spec fn are_first_of(entries: [Entry], written: Series) -> Bool {
  entries.size <= written.size() and every i, entry in entries {
    coded = written.segments[i]
    entry.place.is_at(written, i)
      and entry.header.size == coded.readings.size
      and entry.header.kind == coded.kind()
      and entry.header.is_recalibration == coded.is_recalibration
  }
}

pub spec fn Place.is_at(self, written: Series, index: Int) -> Bool {
  0 <= index <= written.size()
    and @start == written.first(index).readings().size
    and @offset == written.first(index).encoding().size
    and identical(@in_force, written.first(index).in_force(none)?.calibration)
}

// What it takes to get from one `is_at` to the next, where `rest` is the bytes from here on.
spec fn Place.is_before(self, written: Series, index: Int, rest: [u8]) -> Bool {
  require 0 <= index < written.size()

  (coded, done) = (written.segments[index], written.first(index + 1))
  coded.is_next(rest, @in_force)
    and rest == coded.encoding() + written.rest(index + 1).encoding()
    and @start + coded.readings.size == done.readings().size <= 64 * written.encoding().size
    and @offset + coded.encoding().size == done.encoding().size
    and identical(coded.calibration_after(@in_force), done.in_force(none)?.calibration)
}
