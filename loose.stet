// Finds steps to code rounded readings on, where the planner's would waste bytes.
//
// Two decimals turn steps of 0.061 into gaps of 0.06, and now and then 0.07. The planner may take
// those for steps of 0.06, which leaves many readings as strays, or of 0.01, which makes each
// change six times as large. Loose steps put each reading on the nearest one, so its rounding is a
// correction, which is paid for once for each level. They're no use for noticing a recalibration.

import ./grid { Calibration, Grid }
import ./inference { Finite }
import ./segment
import ./stepped

const sample_size = 256

// A correction takes about 40 bits, and a level in a sample can stand for three in the segment.
const max_bits_per_level = 120.0

// A value that's this many spans from a grid's offset may be a fault marker that fits by chance.
const max_spans = 64.0

// Loose steps go this many steps each way for each level in the sample. A value that's further off
// is cheaper as a stray than as two large changes.
const range_per_level = 8.0

// Returns the steps to propose for readings that the planner found to be on `found`.
pub fn choose(readings: [u64], fault_codes: Set<u64>, found: Grid, recorded: Grid?) -> Grid {
  require readings.size <= segment.max_size

  claim never panics
  claim terminates

  decimals = found.decimals() else return found
  is_clear = found.shows_in(decimals)
  var sample = inference.sample_of(readings, sample_size)
  if is_clear and sample.all(value => is_near_offset(value, found)) { return found }

  // Apart from fault codes, values that are off the instrument's steps seldom repeat.
  sample.sort_by(value => value)
  levels = sample.chunks_by(value => value).filter(level => not fault_codes.has(level[0].bits()))
  repeated = levels.filter_map(level => level.get(1))
  if repeated.size < 2 { return found }

  // Steps of one last decimal make the changes larger, but need next to no corrections.
  (scale, place) = (spacing(repeated), F64.from_decimal(1, -decimals))
  range = range_per_level * F64(levels.size) * scale
  (spaced, last_decimal) = (steps_on(repeated, scale, range), steps_on(repeated, place, range))
  is_noisy = not is_clear
    and max_bits_per_level * F64(levels.size) > F64(readings.size) * (scale / place).log2()

  // The recorded steps are tried in any case. The planner's still get their turn, since the sample
  // may have missed some levels.
  if not is_noisy and recorded is some(kept) and serves_as(kept, spaced, repeated) { return found }

  is_poor_fit = sample.any(value => is_stray(value, found) != is_stray(value, spaced))
  var others = List<Grid>()
  if is_poor_fit or spaced.is_coarser_than(found) { others.push(spaced) }
  if not is_clear and (is_noisy or is_poor_fit) and found.is_coarser_than(last_decimal) {
    others.push(last_decimal)
  }

  best_of(found, others, readings)
}

// A log doesn't say whether its steps were loose, so this tries them both ways.
pub fn loosened_for(readings: [u64], steps: Grid) -> Grid {
  require readings.size <= segment.max_size

  claim never panics
  claim terminates
  claim identical(result.calibration, steps.calibration)
  claim segment.size_as(readings, :same_steps(result))
    <= segment.size_as(readings, :same_steps(steps))

  loosened = Grid { ..steps, loose_range: range_per_level * F64(sample_size) }
  if size_on(loosened, readings) < size_on(steps, readings) { loosened } else { steps }
}

fn best_of(first: Grid, others: [Grid], readings: [u64]) -> Grid {
  require readings.size <= segment.max_size

  claim never panics
  claim terminates

  if others.is_empty() { return first }
  var best = first, best_size = size_on(first, readings)
  for steps in others {
    size = size_on(steps, readings)
    if size < best_size { (best, best_size) = (steps, size) }
  }

  best
}

fn is_near_offset(value: Finite, steps: Grid) -> Bool {
  steps.count_of(value.bits()) is some(count) and F64(count.abs()) <= max_spans * steps.span
}

fn is_stray(value: Finite, steps: Grid) -> Bool { steps.count_of(value.bits()) is none }

// The mean gap between neighboring levels, apart from gaps that skip a level.
fn spacing(levels: [Finite]) -> F64 {
  require levels.size >= 2

  gaps = List.filled_by(levels.size - 1, i => levels[i + 1] - levels[i]).sorted_by(gap => gap)
  narrow = gaps.filter(gap => gap < 1.75 * gaps[0])
  narrow.sum() / F64(narrow.size)
}

fn steps_on(levels: [Finite], scale: F64, range: F64) -> Grid {
  require not levels.is_empty()

  is_single = levels.all(level => F64(F32(level)) == level)
  calibration = Calibration { scale, offset: levels[levels.size / 2], is_single }
  Grid { calibration, noise: 0.0, span: 1.0, loose_range: range / scale }
}

// Whether `kept` is loose too, and about as good as `steps`. It isn't if two levels share a count,
// since they'd need a correction whenever one followed the other.
fn serves_as(kept: Grid, steps: Grid, levels: [Finite]) -> Bool {
  counts = levels.filter_map(level => kept.count_of(level.bits()))
  kept.loose_range > 0.0
    and not steps.is_coarser_than(kept)
    and counts.size == levels.count(level => not is_stray(level, steps))
    and every i in 1..counts.size { counts[i - 1] < counts[i] }
}

fn size_on(steps: Grid, readings: [u64]) -> Size {
  require readings.size <= segment.max_size

  var bytes = List<u8>()
  stepped.write(readings, steps, edit bytes)
  bytes.size
}
