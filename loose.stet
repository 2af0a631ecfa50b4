// Finds steps to code rounded readings on, where the planner's would waste bytes.
//
// Two decimals turn steps of 0.061 into gaps of 0.06, and now and then 0.07. The planner may take
// those for steps of 0.06, which leaves many readings as strays, or of 0.01, which makes each
// change six times as large. Loose steps put every reading on the nearest one, so its rounding is a
// correction, which is paid for once for each level. They're no use for noticing a recalibration.

import ./grid { Calibration, Grid }
import ./inference { Finite }
import ./segment
import ./stepped

const sample_size = 256

// A correction takes about 40 bits, and a level in a sample can stand for three in the segment.
const max_bits_per_level = 120.0

// The planner's steps can be this much finer than the instrument's, and still leave some out.
const max_neighbor_steps = 16.0

// Returns the steps to propose for readings that the planner found to be on `found`.
pub fn choose(readings: [u64], found: Grid, recorded: Grid?) -> Grid {
  require readings.size <= segment.max_size

  claim never panics
  claim terminates

  decimals = found.decimals() else return found
  is_clear = found.shows_in(decimals)
  if is_clear and found.count_strays(readings) <= readings.size / sample_size { return found }

  // Values that aren't the instrument's seldom repeat.
  sample = inference.sample_of(readings, sample_size).sorted_by(value => value)
  levels = sample.chunks_by(value => value)
  repeated = levels.filter_map(level => level.get(1))
  if repeated.size < 2 { return found }

  // Steps of one last decimal make the changes larger, but need next to no corrections.
  (scale, place) = (spacing(repeated), F64.from_decimal(1, -decimals))
  (spaced, last_decimal) = (steps_on(repeated, scale), steps_on(repeated, place))
  may_last_decimal_pay = not is_clear
    and max_bits_per_level * F64(levels.size) > F64(readings.size) * (scale / place).log2()

  // This only saves time, since the recorded steps are tried in any case.
  if not may_last_decimal_pay and recorded is some(kept) and serves_as(kept, spaced, repeated) {
    return if is_clear { found } else { kept }
  }

  has_strays = leaves_out_levels(found, sample)
  var others = List<Grid>()
  if has_strays or spaced.is_coarser_than(found) { others.push(spaced) }
  if (may_last_decimal_pay or (has_strays and not is_clear))
      and found.is_coarser_than(last_decimal) {
    others.push(last_decimal)
  }

  best_of(found, others, readings)
}

fn best_of(first: Grid, others: [Grid], readings: [u64]) -> Grid {
  require readings.size <= segment.max_size

  claim never panics
  claim terminates

  if others.is_empty() { return first }
  var best = first, best_size = size_on(first, readings)
  for steps in others {
    size = size_on(steps, readings)
    if size < best_size { (best, best_size) = (steps, size) }
  }

  best
}

// Whether one of two close values is on these steps, and the other isn't. Fault markers tend to be
// far from the rest, and cost about as much on any steps.
fn leaves_out_levels(steps: Grid, sorted: [Finite]) -> Bool {
  any i in 1..sorted.size {
    (low, high) = (sorted[i - 1], sorted[i])
    0.0 < high - low < max_neighbor_steps * steps.calibration.scale
      and (steps.count_of(low.bits()) is none) != (steps.count_of(high.bits()) is none)
  }
}

// The mean gap between neighboring levels, apart from gaps that skip a level.
fn spacing(levels: [Finite]) -> F64 {
  require levels.size >= 2

  gaps = List.filled_by(levels.size - 1, i => levels[i + 1] - levels[i]).sorted_by(gap => gap)
  narrow = gaps.filter(gap => gap < 1.75 * gaps[0])
  narrow.sum() / F64(narrow.size)
}

fn steps_on(levels: [Finite], scale: F64) -> Grid {
  require not levels.is_empty()

  is_single = levels.all(level => F64(F32(level)) == level)
  calibration = Calibration { scale, offset: levels[levels.size / 2], is_single }
  Grid { calibration, noise: scale, span: 1.0, tolerance: 1.0 }
}

// Whether `kept` is loose too, and about as good as `steps`. It isn't if two levels share a count,
// since they'd need a correction whenever one followed the other.
fn serves_as(kept: Grid, steps: Grid, levels: [Finite]) -> Bool {
  kept.tolerance == steps.tolerance
    and not steps.is_coarser_than(kept)
    and every i in 1..levels.size {
      kept.nearest_count(levels[i - 1]) < kept.nearest_count(levels[i])
    }
}

fn size_on(steps: Grid, readings: [u64]) -> Size {
  require readings.size <= segment.max_size

  var bytes = List<u8>()
  stepped.write(readings, steps, edit bytes)
  bytes.size
}
