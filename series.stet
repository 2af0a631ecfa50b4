// Describes a log's segments, for the claims of the encoder and the decoder. Nothing here runs.

import ./grid { Grid }
import ./segment { Coded }

pub spec data Series { segments: List<Coded> = [] }

pub spec fn Series.size(self) -> Int { @segments.size }

pub spec fn Series.encoding(self) -> List<u8> { @segments.flat_map(coded => coded.encoding()) }

pub spec fn Series.readings(self) -> List<u64> { @segments.flat_map(coded => coded.readings) }

pub spec fn Series.then(self, coded: Coded) -> Series { Series { segments: @segments + [coded] } }

pub spec fn Series.first(self, count: Int) -> Series {
  require 0 <= count <= @size()

  Series { segments: @segments[..count] }
}

pub spec fn Series.start_of(self, index: Int) -> Int {
  require 0 <= index <= @size()

  @first(index).readings().size
}

// The last steps that were recorded. Here and below, `inherited` are those of any earlier segments.
pub spec fn Series.in_force(self, inherited: Grid?) -> Grid? {
  decreases @size()

  last = @segments.last() else return inherited
  if last.coding is :new_steps(steps) { steps } else { @first(@size() - 1).in_force(inherited) }
}

// Whether each segment has a size that the format allows, and the calibration that it was coded on.
pub spec fn Series.is_readable(self, inherited: Grid?) -> Bool {
  every i, coded in @segments {
    1 <= coded.readings.size <= segment.max_size
      and coded.can_follow(@first(i).in_force(inherited)?.calibration)
  }
}

// Whether these segments hold just these readings, and keep every rule.
pub spec fn Series.stores(self, readings: [u64], inherited: Grid?) -> Bool {
  @readings() == readings and @is_readable(inherited) and @pays(inherited)
}

// Whether these are the bytes of just these segments, and they can be read.
pub spec fn Series.is_in(self, body: [u8]) -> Bool { body == @encoding() and @is_readable(none) }

// ## The rules on paying
//
// segment.stet defines them for one segment, which `pays` if it beats plain and also does at least
// as well as the steps in force. `beats_plain` is the first half of that, and is all that a copy
// promises. The others ask for both halves.

// Whether each segment that uses steps, with any calibration that it records, beats plain.
pub spec fn Series.beats_plain(self) -> Bool {
  every coded in @segments { coded.beats_plain() }
}

// Whether each segment that one call wrote pays, after the steps that it inherited.
pub spec fn Series.pays(self, inherited: Grid?) -> Bool {
  every i, coded in @segments { coded.pays(@first(i).in_force(inherited)) }
}

// Whether each segment of a whole log pays. As the log grew, its encoder may have had to read the
// steps in force from its bytes.
pub spec fn Series.pays_in_full(self) -> Bool {
  every i in 0..@size() { @pays_at(i) }
}

// Whether each one does, apart from any that are still as they were in `earlier`.
pub spec fn Series.pays_in_full_apart_from(self, earlier: Series) -> Bool {
  every i in 0..@size() { @pays_at(i) or @keeps_segment(earlier, i) }
}

spec fn Series.pays_at(self, i: Int) -> Bool {
  require 0 <= i < @size()

  (coded, in_force) = (@segments[i], @first(i).in_force(none))
  coded.pays(in_force) or coded.pays(grid.read_back(in_force?.calibration))
}

// Whether this one of the earlier segments has the place, readings and coding that it had, and
// follows the same steps.
spec fn Series.keeps_segment(self, earlier: Series, i: Int) -> Bool {
  0 <= i < min(@size(), earlier.size())
    and @start_of(i) == earlier.start_of(i)
    and @segments[i].readings == earlier.segments[i].readings
    and identical(@segments[i].coding, earlier.segments[i].coding)
    and identical(@first(i).in_force(none), earlier.first(i).in_force(none))
}

pub proof fn paying_again(grown: Series, between: Series, earlier: Series) {
  require grown.pays_in_full_apart_from(between), between.pays_in_full_apart_from(earlier)

  claim grown.pays_in_full_apart_from(earlier)
}

// ## Writing

pub proof fn one_more(series: Series, coded: Coded, inherited: Grid?) {
  spec (longer, in_force) = (series.then(coded), series.in_force(inherited))

  require series.is_readable(inherited), series.pays(inherited)
  require 1 <= coded.readings.size <= segment.max_size
  require coded.can_follow(in_force?.calibration), coded.pays(in_force)

  claim longer.stores(series.readings() + coded.readings, inherited)
  claim longer.encoding() == series.encoding() + coded.encoding()
  claim identical(
    longer.in_force(inherited),
    if coded.coding is :new_steps(steps) { some(steps) } else { in_force },
  )

  prove identical(longer.first(series.size()), series)
  prove every i in 0..series.size() { identical(longer.first(i), series.first(i)) }
}

// The series, with a mark on each of its first `count` segments that starts at one of the
// positions.
pub spec fn Series.marked(self, positions: Set<Size>, count: Int) -> Series {
  opaque

  claim result.size() == @size(),
    every i, coded in @segments {
      is_recalibration = coded.is_recalibration or (i < count and @starts_in(i, positions))
      identical(result.segments[i], Coded { ..coded, is_recalibration })
    }

  claim if count == 0 or positions.is_empty() { identical(result, self) }

  Series {
    segments: range_list(0, @size()).map(i => {
      coded = @segments[i]
      Coded {
        ..coded,
        is_recalibration: coded.is_recalibration or (i < count and @starts_in(i, positions)),
      }
    }),
  }
}

spec fn Series.starts_in(self, index: Int, positions: Set<Size>) -> Bool {
  0 <= index <= @size()
    and Size.of(@first(index).readings().size) is some(start)
    and positions.has(start)
}

// A mark changes one byte.
pub proof fn one_more_mark(series: Series, positions: Set<Size>, i: Int) {
  require 0 <= i < series.size()

  spec (before, after) = (series.marked(positions, i), series.marked(positions, i + 1))
  spec (bytes, at) = (before.encoding(), series.first(i).encoding().size)
  claim at < bytes.size
    and after.encoding()
      == if series.starts_in(i, positions) {
        bytes[..at] + segment.marked(bytes[at..])
      } else {
        bytes
      }

  marks_are_ignored(series.first(i), before.first(i))
  splits_at(before, i)
  splits_at(after, i)
  prove identical(after.first(i), before.first(i)), identical(after.rest(i + 1), before.rest(i + 1))
  segment.marking(before.segments[i])
}

// Marks change nothing that the rules are about.
pub proof fn marking(series: Series, positions: Set<Size>) {
  require series.is_readable(none)

  spec marked = series.marked(positions, series.size())
  claim marked.readings() == series.readings(), marked.is_readable(none)
  claim if series.pays(none) { marked.pays(none) }
  claim if series.pays_in_full() { marked.pays_in_full() }
  claim every i in 0..series.size() { marked.keeps_segment(series, i) }
  claim if series.beats_plain() { marked.beats_plain() }
  claim every i in 0..series.size() { marked.keeps_mark(series, i) }

  marks_are_ignored(series, marked)
  prove every j in 0..series.size() {
    identical(series.first(j).in_force(none), marked.first(j).in_force(none))
      and series.first(j).readings() == marked.first(j).readings()
  } by {
    marks_are_ignored(series.first(j), marked.first(j))
  }
}

spec fn differ_in_marks(a: Series, b: Series) -> Bool {
  a.size() == b.size() and every i, coded in a.segments {
    coded.readings == b.segments[i].readings and identical(coded.coding, b.segments[i].coding)
  }
}

proof fn marks_are_ignored(a: Series, b: Series) {
  require differ_in_marks(a, b)
  decreases a.size()

  claim a.readings() == b.readings(), a.encoding().size == b.encoding().size
  claim identical(a.in_force(none), b.in_force(none))

  if a.size() == 0 { return }
  last = a.size() - 1
  marks_are_ignored(a.first(last), b.first(last))
  splits_at(a, last)
  splits_at(b, last)
}

// ## Growing

pub spec fn Series.followed_by(self, later: Series) -> Series {
  Series { segments: @segments + later.segments }
}

// Whether this one of the earlier segments still starts where it did, with any mark that it had.
pub spec fn Series.keeps_mark(self, earlier: Series, i: Int) -> Bool {
  0 <= i < min(@size(), earlier.size())
    and @first(i).readings().size == earlier.first(i).readings().size
    and (@segments[i].is_recalibration or not earlier.segments[i].is_recalibration)
}

// The first `count` segments can be followed by any that were written on the calibration in force.
pub proof fn joining(series: Series, count: Int, added: Series) {
  require 0 <= count <= series.size(), series.is_readable(none)

  spec (kept, joined) = (series.first(count), series.first(count).followed_by(added))
  spec inherited = grid.read_back(kept.in_force(none)?.calibration)

  require added.is_readable(inherited), added.pays(inherited)

  claim joined.is_readable(none), every i in 0..count { joined.keeps_mark(series, i) }
  claim if series.pays_in_full() { joined.pays_in_full() }
  claim joined.pays_in_full_apart_from(series)
  claim if series.beats_plain() { joined.beats_plain() }
  claim joined.readings() == kept.readings() + added.readings()
  claim joined.encoding() == kept.encoding() + added.encoding()

  prove every i in 0..count { identical(joined.first(i), series.first(i)) }
  prove every i in count..joined.size() {
    is_known_as(joined.first(i).in_force(none), added.first(i - count).in_force(inherited))
  } by {
    in_force_after(kept, added.first(i - count))
  }
}

// Whether an encoder that has `known` has these steps, or read them from the log.
spec fn is_known_as(steps: Grid?, known: Grid?) -> Bool {
  identical(known, steps) or identical(known, grid.read_back(steps?.calibration))
}

proof fn in_force_after(kept: Series, added: Series) {
  decreases added.size()

  spec inherited = grid.read_back(kept.in_force(none)?.calibration)
  claim is_known_as(kept.followed_by(added).in_force(none), added.in_force(inherited))

  if added.size() == 0 { return }

  shorter = added.first(added.size() - 1)
  in_force_after(kept, shorter)
}

// ## Reading

pub spec fn Series.rest(self, start: Int) -> Series {
  require 0 <= start <= @size()

  Series { segments: @segments[start..] }
}

pub proof fn splits_at(series: Series, i: Int) {
  require 0 <= i < series.size()

  spec coded = series.segments[i]
  claim series.encoding() == series.first(i).encoding() + series.rest(i).encoding()
  claim series.rest(i).encoding() == coded.encoding() + series.rest(i + 1).encoding()
  claim series.readings() == series.first(i + 1).readings() + series.rest(i + 1).readings()
  claim series.first(i + 1).readings() == series.first(i).readings() + coded.readings
  claim identical(
    series.first(i + 1).in_force(none)?.calibration,
    coded.calibration_after(series.first(i).in_force(none)?.calibration),
  )

  prove identical(series.first(i + 1).first(i), series.first(i))
}

// The decoder refuses a count that's larger than this.
pub proof fn has_room_for_readings(series: Series) {
  decreases series.size()
  claim series.readings().size <= 64 * series.encoding().size

  if series.size() == 0 { return }
  has_room_for_readings(series.first(series.size() - 1))
  splits_at(series, series.size() - 1)
}
