// Recalls enough of a log's settled readings to show which steps the instrument was on.
//
// The encoder's state isn't stored. It's found again by going through these readings, as if the log
// began with them.

import ./archive { Archive, Entry }
import ./curve
import ./inference
import ./news
import ./notes { Notes }
import ./series { Series }

// How many readings that show steps are recalled, which is as many as the watch looks back over.
const wanted_size = 8192

// Any other segment is cut to this many, so that an outage of any length takes little room.
const excerpt_size = 64

// In a long run of such segments, the search speeds up after each this many.
const excerpts_per_stride = 8

// However long the log is, at most this many of its segments are decoded.
const max_pieces = 256

// In looking for a curve, one in this many of a segment's readings is kept.
const thinning = 4

// Where a curve is looked for, in eighths of the way through the excerpts, since a faint one may
// only show from some places. Every search tries the end and an early place, and a last look then
// tries the rest. Any one of them is enough, so their order never changes the answer.
const usual_eighths = [8, 2]
const other_eighths = [0, 1, 3, 4, 5, 6, 7]

// What's recalled of the segment that starts at `start` in the log. It has no fault codes.
type Piece { start: Size, readings: List<u64> }

// The pieces are in the log's order.
pub type Context { pieces: List<Piece> = [] }

// Goes back from segment `end`, but not past a report, since that mustn't be found again.
pub fn Context.before(log: Archive, end: Size, known: Notes) -> Context {
  require end <= log.entries.size

  claim never panics
  claim terminates
  claim every written: Series {
    if log.lists(written) { succeeds }
  }

  codes = Set.of(known.fault_codes)
  first =
    log.entries.first_items(end + 1).find_last_where(entry => entry.header.is_recalibration) else 0

  var pieces = List<Piece>(), index = end, sure_size = 0, regular_size = 0, excerpts = 0
  while index > first and sure_size < wanted_size and pieces.size < max_pieces {
    index -= 1
    Entry { place, header } = log.entries[index]
    var readings = List<u64>()
    log.read(index, edit readings)
    readings.retain(bits => not codes.has(bits))

    // Regular steps may be a filled gap's, so the search goes on for the instrument's own.
    found = inference.infer(readings)
    has_steps = found is not none or header.kind != :plain
    if found is some(steps) and steps.is_sure {
      sure_size += readings.size
    } else if has_steps and regular_size < wanted_size {
      regular_size += readings.size
    } else {
      // Excerpts of a smooth signal would make it look irregular.
      readings.truncate(if has_steps { 0 } else { excerpt_size })
      excerpts += 1
      for _ in 0..excerpts / excerpts_per_stride {
        if index > first + 1 and log.entries[index - 1].header == header { index -= 1 }
      }
    }

    pieces.push(Piece { start: place.start, readings })
  }

  pieces.reverse()
  Context { pieces }
}

pub fn Context.readings(self) -> List<u64> { @pieces.flat_map(piece => piece.readings) }

// Returns the start of the segment that the least news parts from this one of the recalled
// readings, or none if that's the segment after them. A tie goes to the start of an outage.
pub fn Context.start_near(self, position: Size) -> Size? {
  var distance = position, nearest: Size? = none
  for piece in @pieces {
    nearest = nearest else piece.start
    passed = piece.readings.first_items(distance)
    rest = piece.readings[passed.size..]
    is_nearer = not rest.is_empty() and news.count(passed) <= news.count(rest)
    if distance == 0 or is_nearer { break }
    distance -= passed.size
    if not passed.is_empty() { nearest = none }
  }

  nearest
}

// Whether the segments before `end` show a curve, since the last report among them. A slow drift
// takes far longer to show one than a context lasts, so this goes by excerpts from all over them.
// It's their last look if they're about to be left behind.
pub fn shows_curve(log: Archive, end: Size, codes: Set<u64>, is_last_look: Bool = false) -> Bool {
  require end <= log.entries.size

  claim never panics
  claim terminates
  claim every written: Series {
    if log.lists(written) { succeeds }
  }

  first = log.entries[..end].find_last_where(entry => entry.header.is_recalibration) else 0
  stride = (end - first) / max_pieces + 1
  var overview = List<u64>()
  for index in first..end {
    if (end - 1 - index) % stride != 0 { continue }
    var readings = List<u64>()
    log.read(index, edit readings)
    readings.retain(bits => not codes.has(bits))
    for part in readings.chunks(thinning * excerpt_size) {
      overview.extend(part.first_items(excerpt_size))
    }
  }

  // A last look has no second chance, so it tries more places. But each is a chance to miscount the
  // steps across a straight instrument's jumps, and a log that's trimmed every day has many last
  // looks. So it also distrusts the far clusters of points that jumps leave.
  eighths = if is_last_look { usual_eighths[..] + other_eighths } else { copy usual_eighths[..] }
  eighths.any(eighth => {
    curve.shows_around(overview, 0, overview.size * eighth / 8, overview.size, is_last_look)
  })
}
