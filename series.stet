// Describes a log's segments, for the claims of the encoder and the decoder. Nothing here runs.

import ./grid { Grid }
import ./segment { Coded }

pub spec data Series { segments: List<Coded> = [] }

pub spec fn Series.size(self) -> Int { @segments.size }

pub spec fn Series.encoding(self) -> List<u8> { @segments.flat_map(coded => coded.encoding()) }

pub spec fn Series.readings(self) -> List<u64> { @segments.flat_map(coded => coded.readings) }

pub spec fn Series.then(self, coded: Coded) -> Series { Series { segments: @segments + [coded] } }

pub spec fn Series.first(self, count: Int) -> Series {
  require 0 <= count <= @size()

  Series { segments: @segments[..count] }
}

// The last steps that were recorded.
pub spec fn Series.in_force(self) -> Grid? {
  decreases @size()

  last = try @segments.last()
  if last.coding is :new_steps(steps) { steps } else { @first(@size() - 1).in_force() }
}

// Whether each segment has a size that the format allows, and the calibration that it was coded on.
pub spec fn Series.is_readable(self) -> Bool {
  every i, coded in @segments {
    1 <= coded.readings.size <= segment.max_size
      and coded.can_follow(@first(i).in_force()?.calibration)
  }
}

// Whether each segment keeps the rules on paying.
pub spec fn Series.pays(self) -> Bool {
  every i, coded in @segments {
    in_force = @first(i).in_force()
    coded.beats_plain() and coded.pays_for_calibration(in_force) and coded.does_as_well_as(in_force)
  }
}

// Whether these segments hold just these readings, and keep every rule.
pub spec fn Series.stores(self, readings: [u64]) -> Bool {
  @readings() == readings and @is_readable() and @pays()
}

pub spec fn Series.has_report(self) -> Bool {
  any coded in @segments { coded.is_recalibration }
}

// ## Writing

// The segment that starts at this byte, if one does.
pub spec fn Series.index_at(self, byte: Int) -> Int? {
  decreases @size()
  claim if result is some(i) { 0 <= i < @size() and @first(i).encoding().size == byte }

  if @size() == 0 { return none }
  earlier = @first(@size() - 1)
  if earlier.encoding().size == byte { earlier.size() } else { earlier.index_at(byte) }
}

pub proof fn one_more(series: Series, coded: Coded) {
  spec (longer, in_force) = (series.then(coded), series.in_force())

  require series.is_readable(), series.pays(), 1 <= coded.readings.size <= segment.max_size
  require coded.can_follow(in_force?.calibration),
    coded.beats_plain(),
    coded.pays_for_calibration(in_force),
    coded.does_as_well_as(in_force)

  claim longer.stores(series.readings() + coded.readings)
  claim longer.encoding() == series.encoding() + coded.encoding()
  claim identical(
    longer.in_force(),
    if coded.coding is :new_steps(steps) { some(steps) } else { in_force },
  )
  claim longer.index_at(series.encoding().size) is not none
  claim every byte: Int {
    series.index_at(byte) is none or longer.index_at(byte) is not none
  }

  prove identical(longer.first(series.size()), series)
  prove every i in 0..series.size() { identical(longer.first(i), series.first(i)) }
}

// The series, with a recalibration marked on the segment that starts at this byte.
pub spec fn Series.marked_at(self, byte: Int) -> Series {
  opaque
  i = @index_at(byte) else return self
  Series { segments: @segments.with_item_at(i, Coded { ..@segments[i], is_recalibration: true }) }
}

// A mark changes one byte, and nothing that the rules are about.
pub proof fn marking(series: Series, byte: Int) {
  require series.index_at(byte) is not none, series.is_readable(), series.pays()

  spec (marked, bytes) = (series.marked_at(byte), series.encoding())
  claim 0 <= byte < bytes.size
    and marked.encoding() == bytes[..byte] + segment.marked(bytes[byte..])
  claim marked.stores(series.readings())
  claim every other: Int { marked.index_at(other) == series.index_at(other) }

  i = series.index_at(byte) else never
  unfold series.marked_at(byte)
  prove differ_in_marks(series, marked)
  marks_are_ignored(series, marked)
  prove every j in 0..series.size() {
    identical(series.first(j).in_force(), marked.first(j).in_force())
  } by {
    marks_are_ignored(series.first(j), marked.first(j))
  }

  splits_at(series, i)
  splits_at(marked, i)
  prove identical(marked.first(i), series.first(i)),
    identical(marked.rest(i + 1), series.rest(i + 1))
  segment.marking(series.segments[i])
}

spec fn differ_in_marks(a: Series, b: Series) -> Bool {
  a.size() == b.size() and every i, coded in a.segments {
    coded.readings == b.segments[i].readings and identical(coded.coding, b.segments[i].coding)
  }
}

proof fn marks_are_ignored(a: Series, b: Series) {
  require differ_in_marks(a, b)
  decreases a.size()

  claim a.readings() == b.readings(), a.encoding().size == b.encoding().size
  claim identical(a.in_force(), b.in_force())
  claim every byte: Int { a.index_at(byte) == b.index_at(byte) }

  if a.size() == 0 { return }
  last = a.size() - 1
  marks_are_ignored(a.first(last), b.first(last))
  splits_at(a, last)
  splits_at(b, last)
}

// ## Reading

pub spec fn Series.rest(self, start: Int) -> Series {
  require 0 <= start <= @size()

  Series { segments: @segments[start..] }
}

pub proof fn splits_at(series: Series, i: Int) {
  require 0 <= i < series.size()

  spec coded = series.segments[i]
  claim series.encoding() == series.first(i).encoding() + series.rest(i).encoding()
  claim series.rest(i).encoding() == coded.encoding() + series.rest(i + 1).encoding()
  claim series.readings() == series.first(i + 1).readings() + series.rest(i + 1).readings()
  claim series.first(i + 1).readings() == series.first(i).readings() + coded.readings
  claim identical(
    series.first(i + 1).in_force()?.calibration,
    coded.calibration_after(series.first(i).in_force()?.calibration),
  )

  prove identical(series.first(i + 1).first(i), series.first(i))
}

// The decoder refuses a count that's larger than this.
pub proof fn has_room_for_readings(series: Series) {
  decreases series.size()
  claim series.readings().size <= 64 * series.encoding().size

  if series.size() == 0 { return }
  has_room_for_readings(series.first(series.size() - 1))
  splits_at(series, series.size() - 1)
}
