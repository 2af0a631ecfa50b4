// Infers an instrument's scale and offset from the gaps between its readings.
//
// The gaps between a few neighboring values propose a step, which is their greatest common divisor
// give or take rounding. The rest of a sample then votes on it, so strays can't spoil the answer.
// Nothing here affects whether readings come back exactly, only how small they get.

import ./grid { Calibration, Decimals, Grid, Rounding }
import ./news { is_news }

const max_sample_size = 64

// With more than this, `pick` would overflow on the longest list that there can be.
const max_picks = 256

// Any two values fit some grid, and this few changes cost little however they're stored.
const min_sample_size = 8

// A step that's any closer to the noise can't be told from it.
const min_step_in_noise = 16.0

// Rounding hardly blurs a step of more last places than this.
const max_blurred_step = 2048.0

// How many places in the sample propose a step, and how many gaps each of them uses.
const seed_count = 4
const gaps_per_seed = 4

// `sharpen` looks at this many readings, for ones that are this many times further than the span.
const sharpening_points = 8
const min_sharpening = 4.0

// What a stray counts against a grid, in bits. It's less than a stray really costs, or steps would
// be halved just to take in a few fault markers.
const stray_bits = 8.0

// How far arithmetic may have moved a reading, as a share of its size.
pub const usual_rounding = 1.0 / F64(1 << 42)
const least_rounding = 1.0 / F64(1 << 50)
const single_rounding = 1.0 / F64(1 << 22)

// Arithmetic on a rounded reading leaves this many of its digits alone.
const clean_digits = 14.0

// A 32-bit float often has a short decimal by chance, unless that's this many of its last places.
const min_decimal_in_single_places = 8.0

pub type Finite = F64 where it.is_finite()

type Weight = Int where 1 <= it <= max_sample_size

// A value in the sample, and how many times it's there.
type Level { value: Finite, weight: Weight }

// The first readings, and what their digits say before any steps are known.
type Sample {
  in_order: List<Finite>,
  // All of the levels, lowest first; those that aren't far from the rest; and those of the central
  // ones that repeat. Strays seldom do, so the last have none between them.
  levels: List<Level>,
  central: List<Level>,
  repeated: List<Level>,
  // The usual size of a reading.
  magnitude: F64,
  // Most of the readings fit a 32-bit float.
  is_single: Bool,
  // How far the readings' last digits suggest that rounding has moved them.
  visible_noise: F64,
}

// A length, and how wrong it may be.
type Gap { size: F64, error: F64 }

// `bits` estimates what the sample would cost on this grid, and is only for comparing.
type Candidate { grid: Grid, bits: F64 } where grid.calibration.offset.is_finite()

// Returns the grid that over two thirds of the first readings are on, if there is one. With
// `is_exact`, only arithmetic may have moved them off it.
pub fn infer(readings: [u64], is_exact: Bool = false) -> Grid? {
  claim never panics
  claim terminates
  claim if result is some(steps) { steps.calibration.offset.is_finite() }

  sample = try Sample.of(readings)
  found = try sample.best_steps(readings, is_exact)

  // Values that are within the usual noise of each other count as one in the sample. If they're
  // really apart, as a large total's are, only the sample is on these steps.
  if found.noise < sample.usual_noise() and not is_mostly_on(readings, found) { return none }

  sample.described(found, readings)
}

// Returns none if the readings change too seldom.
fn Sample.of(readings: [u64]) -> Sample? {
  in_order = first_changes(readings)
  if in_order.size < min_sample_size { return none }
  sorted = in_order.sorted_by(value => value)

  // Fault markers are often huge, so sizes are judged by the quartiles, and far values propose
  // nothing.
  (low, high) = (sorted[sorted.size / 4], sorted[sorted.size * 3 / 4])
  magnitude = max(low.abs(), high.abs())
  usual_noise = magnitude * usual_rounding
  levels = to_levels(sorted, usual_noise)
  margin = 3.0 * (high - low)
  central = levels.filter(level => low - margin <= level.value <= high + margin)
  repeated = central.filter(level => level.weight > 1)

  is_single = 3 * sorted.count(value => F64(F32(value)) == value) > 2 * sorted.size
  visible_noise = max(last_place(if repeated.size > 2 { repeated } else { levels }), usual_noise)
  Sample { in_order, levels, central, repeated, magnitude, is_single, visible_noise }
}

// How far arithmetic may have moved a reading, and how far the float that holds it may have.
fn Sample.usual_noise(self) -> F64 { @magnitude * usual_rounding }

fn Sample.float_noise(self) -> F64 {
  if @is_single { @magnitude * single_rounding / 4.0 } else { @usual_noise() }
}

// Whether the readings have far fewer digits than their floats can hold.
fn Sample.is_short(self) -> Bool { @visible_noise > 16.0 * @float_noise() }

// Searches for the steps that code the sample best. Only their scale, offset, noise and span are
// set.
fn Sample.best_steps(self, readings: [u64], is_exact: Bool) -> Grid? {
  claim if result is some(steps) { steps.calibration.offset.is_finite() }

  // How much noise there is isn't known, so several amounts are tried, the likeliest first. Once
  // steps are found, only an amount that would drown them can reveal coarser ones.
  noises = [
    @visible_noise,
    if @is_short() { @float_noise() } else { @usual_noise() },
    @usual_noise(),
    @magnitude * least_rounding,
    @magnitude * single_rounding,
  ]

  var best: Candidate? = none
  for i, noise in noises {
    is_settled = best is some(known) and known.grid.calibration.scale > min_step_in_noise * noise
    if is_settled or noises[..i].has(noise) or (is_exact and noise > @usual_noise()) { continue }
    var next = copy best
    try_seeds(@repeated, @levels, noise, edit next)
    try_seeds(@central, @levels, noise, edit next)
    if best is some(fine)
        and next is some(coarse)
        and is_only_pace(readings, @central, coarse.grid, fine.grid) {
      continue
    }

    best = next
  }

  best?.grid
}

// Returns the steps that were found, with how far they can be trusted and how they were rounded.
fn Sample.described(self, found: Grid, readings: [u64]) -> Grid {
  is_single = @is_single and found.noise > @usual_noise()
  is_sure = count_variations(@in_order, found) >= grid.min_variations
  is_blurred = found.calibration.scale < max_blurred_step * 2.0 * @visible_noise
  looks_exact = found.noise < @visible_noise
  may_be_round = is_blurred
    and @is_short()
    and is_sure
    and may_be_unrounded(@central, Grid { ..found, noise: 4.0 * @float_noise() })

  Grid {
    ..found,
    calibration: Calibration { ..found.calibration, is_single },
    is_sure,
    is_pace: keeps_pace(readings, found.calibration.scale),
    rounding: if is_blurred { blurring_rounding(@central, found, looks_exact) } else { none },
    visible_noise: @visible_noise,
    scatter: max(scatter_of(@central, found), @usual_noise()),
    unrounded_noise: if may_be_round { min(@float_noise(), found.noise) } else { none },
  }
}

// A fine sensor whose level moves fast passes for a coarse one that was rounded to the fine steps.
// But that would leave the levels off the coarse steps by only about one of those.
fn is_only_pace(readings: [u64], levels: [Level], coarse: Grid, fine: Grid) -> Bool {
  coarse.is_coarser_than(fine)
    and keeps_pace(readings, coarse.calibration.scale)
    and scatter_of(levels, coarse) > 1.5 * fine.calibration.scale
}

// Whether two thirds of the first news is on these steps.
fn is_mostly_on(readings: [u64], steps: Grid) -> Bool {
  first = news.first(readings, max_sample_size)
  3 * first.count(each => each.is_on(steps)) >= 2 * first.size
}

// Returns how far the levels on these steps are from them, apart from a few that may be strays.
fn scatter_of(levels: [Level], steps: Grid) -> F64 {
  misses = levels.filter_map(level => {
    steps.miss(level.value, F64(try steps.count_of(level.value.bits())))
  })

  misses.sorted_by(miss => miss).get(misses.size * 5 / 6) else F64.infinity()
}

// Returns how the levels on these steps were rounded, if that blurs the steps.
fn blurring_rounding(levels: [Level], steps: Grid, looks_exact: Bool) -> Rounding? {
  on_steps = levels.filter(level => steps.count_of(level.value.bits()) is not none)
  exponents = on_steps.filter_map(level => rounded_exponent(level.value)).sorted()

  // Steps that allow for rounding can also take in a few strays, which may have more digits.
  exponent = try exponents.get(if looks_exact { 0 } else { exponents.size / 6 })
  if steps.calibration.scale < max_blurred_step * F64.from_decimal(1, exponent) {
    return :decimals(-exponent)
  }

  if on_steps.all(level => F64(F32(level.value)) == level.value) { :single } else { none }
}

// Whether readings whose decimals are hidden keep to these steps so closely that nothing shows them
// to be rounded. Steps of one last decimal fit any such readings, but not as neighbors.
fn may_be_unrounded(levels: [Level], steps: Grid) -> Bool {
  counts = levels.filter_map(level => steps.count_of(level.value.bits()))
  var neighbors = 0
  for i in 1..counts.size { neighbors += Int(counts[i] == counts[i - 1] + 1) }

  neighbors >= 2
    and 16 * counts.size >= 15 * levels.size
    and levels.all(level => level.weight == 1 or steps.count_of(level.value.bits()) is not none)
    and levels.any(level => {
      rounded_exponent(level.value) is some(rounded)
        and decimal_exponent(level.value) is some(printed)
        and rounded > printed + 2
    })
}

// The power of ten that a value was rounded to. What came after the rounding may have hidden that:
// 178.615 is 178.61500549316406 in a 32-bit float, and adding 273.15 can change a last digit.
fn rounded_exponent(value: Finite) -> Decimals? {
  if F64(F32(value)) == value and decimal_exponent(F32(value).shortest_f64()) is some(exponent) {
    place = Rounding.single.last_place(value)
    if F64.from_decimal(1, exponent) >= min_decimal_in_single_places * place { return exponent }
  }

  clean_place =
    (grid.decade(value) + 1.0 - clean_digits).to_int(-300, 300) else return decimal_exponent(value)
  digits = (value / F64.from_decimal(1, clean_place)).round().to_int_clamped()
  decimal_exponent(F64.from_decimal(digits, clean_place)) else decimal_exponent(value)
}

// The power of ten of a value's last digit. A value with no digits shows no decimal rounding. std
// documents that only NaN and the infinities have none, but doesn't claim it.
fn decimal_exponent(value: F64) -> Decimals? { (try value.decimal_digits()).1 }

// A scale that was measured over a few steps needs large corrections far from them. If these
// readings go much further, measures it again over that distance, and otherwise returns the same
// grid.
pub fn sharpen(steps: Grid, readings: [u64]) -> Grid {
  require not readings.is_empty()

  var far = List<Grid>()
  for i in 1..=sharpening_points {
    bits = readings[(readings.size - 1) * i / sharpening_points]
    count = F64(steps.count_of(bits) else continue)
    is_far = count.abs() >= min_sharpening * steps.span
    is_count_certain = steps.uncertainty(count) < steps.calibration.scale / 2.0
    if not is_far or not is_count_certain or far.any(each => each.span == count.abs()) { continue }
    scale = (F64.from_bits(bits) - steps.calibration.offset) / count
    far.push(Grid {
      ..steps,
      calibration: Calibration { ..steps.calibration, scale },
      span: count.abs(),
    })
  }

  // The median of different values can't be a fault marker that's near a step by chance.
  if far.size < 3 { steps } else { far.sorted_by(each => each.calibration.scale)[far.size / 2] }
}

// Returns how often a change of count has another size than the change before.
fn count_variations(values: [Finite], steps: Grid) -> Int {
  counts = values.filter_map(value => steps.count_of(value.bits()))
  var variations = 0
  for i in 2..counts.size {
    variations += Int((counts[i] - counts[i - 1]).abs() != (counts[i - 1] - counts[i - 2]).abs())
  }

  variations
}

// Whether only arithmetic has moved the readings off these steps.
pub fn is_unrounded(steps: Grid) -> Bool {
  steps.noise <= 2.0 * usual_rounding * steps.calibration.offset.abs()
}

// Whether most of the first changes are like the one before: as many steps of this size, the same
// way, and after about as long. News that only brings back the last value after a NaN is left out
// on purpose, since the level didn't move.
pub fn keeps_pace(readings: [u64], step: F64) -> Bool {
  claim never panics
  claim terminates

  var last: (Size, F64)? = none, last_move: (Size, F64)? = none, moves = 0, even_moves = 0
  for i, bits in readings {
    value = F64.from_bits(bits)
    if not is_news(readings, i) or last?.1 == value { continue }
    if last is some((last_at, last_value)) {
      (wait, change) = (i - last_at, value - last_value)
      if last_move is some((last_wait, last_change)) {
        is_alike = change * last_change > 0.0 and change.is_near(last_change, step / 2.0)
        moves += 1
        even_moves += Int(is_alike and (wait - last_wait).abs() <= 1)
      }

      last_move = (wait, change)
    }

    last = (i, value)
    if moves == max_sample_size { break }
  }

  3 * even_moves > 2 * moves
}

// Whether the first readings mostly go on the way that they were going, as noise wouldn't let them.
pub fn seldom_turns(readings: [u64]) -> Bool {
  values = first_changes(readings)
  var turns = 0
  for i in 2..values.size {
    turns += Int((values[i] > values[i - 1]) != (values[i - 1] > values[i - 2]))
  }

  8 * turns <= values.size
}

// Whether nearly all of the readings go on rising or falling at the same rate, give or take the
// rounding of readings on these steps.
pub fn is_ramp(readings: [u64], steps: Grid) -> Bool {
  values = readings.map(bits => F64.from_bits(bits))
  rounding = 4.0 * max(steps.noise, steps.visible_noise)
  var even_changes = 0
  for i in 2..values.size {
    (first, second) = (values[i - 1] - values[i - 2], values[i] - values[i - 1])
    even_changes += Int(first * second > 0.0 and first.is_near(second, rounding))
  }

  8 * even_changes > 7 * (values.size - 2)
}

// Returns the first news that changes the value. It's meant to be stricter than `news.first`, and
// leaves out a value that comes back after a NaN or only differs by rounding. Those would fill a
// sample without adding a gap to measure.
pub fn first_changes(readings: [u64]) -> List<Finite> {
  claim result.size <= max_sample_size, result.size <= readings.size

  var sample = List<Finite>()
  sample.reserve(max_sample_size)
  for i, bits in readings {
    if not is_news(readings, i) { continue }
    value = F64.from_bits(bits)
    if sample.last() is some(last) and value.is_near(last, last.abs() * usual_rounding) { continue }
    sample.push(value)
    if sample.size == max_sample_size { break }
  }

  sample
}

// Returns the finite values among `size` readings from all over the window. They're unevenly
// spaced, so as not to keep time with a signal that repeats.
pub fn sample_of(window: [u64], size: Size) -> List<Finite> {
  require size <= max_picks

  count = min(size, window.size)
  picks = List.filled_by(count, i => window[pick(i, count, window.size)])
  picks.filter_map(bits => Finite.of(F64.from_bits(bits)))
}

// Returns a position in part `i` of a window that's cut into `count` parts.
fn pick(i: Int, count: Int, window_size: Size) -> Size {
  require 0 <= i < count <= max_picks, 0 < window_size <= 1 << 48

  claim result < window_size

  share = i * count + 29 * i * i % count
  Size(u64(share) * u64(window_size) / u64(count * count))
}

fn to_levels(sorted: [Finite], noise: F64) -> List<Level> {
  require sorted.size <= max_sample_size

  claim result.size <= sorted.size, result.is_empty() == sorted.is_empty()

  var levels = List<Level>()
  for i, value in sorted {
    invariant every level in levels { level.weight <= i }

    if levels.last() is some(last) and value - last.value <= 2.0 * noise {
      levels[levels.size - 1].weight += 1
    } else {
      levels.push(Level { value, weight: 1 })
    }
  }

  levels
}

// Readings that were cut to a 32-bit float or to a few decimals end in zeros. Returns how far that
// may have moved one. Some end in more zeros by chance, and strays in none, so it takes a low one
// of several.
fn last_place(levels: [Level]) -> F64 {
  require not levels.is_empty()

  places = List.filled_by(7, i => last_place_of(levels[levels.size * (i + 1) / 8].value))

  // On steps of 0.0625 in three decimals, every other reading is a short binary fraction. So those
  // only show rounding if all of the levels are as short.
  shared_bit = levels.map(level => lowest_bit(level.value)).min_by(bit => bit) else 0.0
  max(places.sorted_by(place => place)[2], shared_bit)
}

// How far cutting it to a 32-bit float or to a few decimals may have moved this value.
pub fn last_place_of(value: Finite) -> F64 {
  // A 32-bit float that was printed and read back no longer ends in zeros.
  single_place = Rounding.single.last_place(value)
  is_printed = F32(value).shortest_f64() == value
  binary_place = if is_printed { single_place } else { min(lowest_bit(value), single_place) }
  exponent = rounded_exponent(value) else return binary_place
  max(F64.from_decimal(5, exponent - 1), binary_place)
}

// What the last 1 in a value's fraction is worth.
fn lowest_bit(value: Finite) -> F64 {
  (1.0).ldexp(value.frexp().1 - 53 + min(value.bits().trailing_zeros(), 52))
}

// Proposes steps from the gaps between a few runs of `seeds`, and keeps the best in `best`.
fn try_seeds(seeds: [Level], levels: [Level], noise: F64, edit best: Candidate?) {
  if seeds.size < 2 { return }
  for seed in 1..=seed_count {
    first = (seeds.size - 1) * seed / (seed_count + 1)
    offset = seeds[first].value
    var step: Gap? = none
    for next in first + 1..min(first + 1 + gaps_per_seed, seeds.size) {
      gap = Gap { size: seeds[next].value - seeds[next - 1].value, error: 2.0 * noise }
      shared = (if step is some(known) { common_step(known, gap) } else { gap }) else break
      is_new = step is none or shared.size < 0.75 * (step?.size else 0.0)

      // Measuring over all the gaps so far shrinks the error that the remainders built up.
      distance = seeds[next].value - offset
      span = (distance / shared.size).round()
      scale = distance / span
      if not (scale.is_finite() and scale > min_step_in_noise * noise) { break }
      step = Gap { size: scale, error: 2.0 * noise / span }
      proposed = Grid { calibration: Calibration { scale, offset }, noise, span }
      if is_new { consider(proposed, levels, edit best) }
    }
  }
}

// Replaces `best` if the proposed grid does better by at least a bit.
fn consider(proposed: Grid, levels: [Level], edit best: Candidate?) {
  total = levels.sum(level => level.weight)
  to_beat = (best?.bits else F64.infinity()) - 1.0

  // Most seeds propose the same steps again, which can't win even if they have no strays.
  if estimated_bits(proposed, total, 0) >= to_beat { return }
  if vote(proposed, levels, total) is some(candidate) and candidate.bits < to_beat {
    best = candidate
  }
}

fn estimated_bits(steps: Grid, total: Int, strays: Int) -> F64 {
  stray_bits * F64(strays) - F64(total) * steps.calibration.scale.log2()
}

// Euclid's algorithm for measured lengths. Returns none once the error could hide a remainder.
fn common_step(a: Gap, b: Gap) -> Gap? {
  var large = if a.size > b.size { a } else { b }
  var small = if a.size > b.size { b } else { a }

  // Each remainder is at most half of the last, so this many passes use up a float's precision.
  for _ in 0..53 {
    times = (large.size / small.size).round()
    rest = Gap {
      size: (large.size - times * small.size).abs(),
      error: large.error + times * small.error,
    }

    if not (rest.error < small.size / 4.0) { return none }
    if rest.size <= rest.error { return small }
    (large, small) = (small, rest)
  }

  none
}

// Visits the levels from the offset outward, and measures the scale again at each one that's on a
// step, so that it's precise enough for the next. Returns none if a third or more are strays.
fn vote(proposed: Grid, levels: [Level], total: Size) -> Candidate? {
  require proposed.calibration.offset.is_finite()

  offset = proposed.calibration.offset
  var fitted = proposed, strays = 0, lowest = 0.0, highest = 0.0
  var above = levels.partition_point(level => level.value <= offset), below = above - 2
  while below >= 0 or above < levels.size {
    goes_up = below < 0
      or (above < levels.size and levels[above].value - offset < offset - levels[below].value)
    level = levels[if goes_up { above } else { below }]
    if goes_up { above += 1 } else { below -= 1 }

    // Two levels can't share a count, or a cluster of fine steps would pass for one noisy step.
    count = fitted.nearest_count(level.value)
    if lowest <= count <= highest or not fitted.is_near(level.value, count) {
      strays += level.weight
      if 3 * strays >= total { return none }
      continue
    }

    (lowest, highest) = (min(lowest, count), max(highest, count))

    // A value that's far beyond the rest may be a stray that's near a step by chance.
    is_trusted = count.abs() <= 2.0 * fitted.span
      or fitted.uncertainty(count) < fitted.calibration.scale / 256.0
    if count.abs() > fitted.span and is_trusted {
      fitted.calibration.scale = (level.value - offset) / count
      fitted.span = count.abs()
    }
  }

  Candidate { grid: fitted, bits: estimated_bits(fitted, total, strays) }
}
