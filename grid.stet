// The values that an instrument can report, and the test of whether a reading is one of them.

// Turns a sensor's integer count into a reading. Readings can't show where the sensor's own zero
// is, so `offset` is one that was seen, and counts go up and down from there.
pub data Calibration {
  scale: F64,
  offset: F64,
  // The readings went through a 32-bit float, as they do in many controllers.
  is_single: Bool = false,
}

// Whether the format allows this calibration.
pub fn Calibration.is_valid(self) -> Bool {
  @scale.is_finite() and @scale > 0.0 and @offset.is_finite()
}

// The format depends on these exact roundings, so the multiply and the add mustn't be fused.
pub inline fn Calibration.bits_at(self, count: Int) -> u64 {
  reading = F64(count) * @scale + @offset
  (if @is_single { F64(F32(reading)) } else { reading }).bits()
}

// A calibration, and how well the encoder knows it. Only the calibration is stored.
pub data Grid {
  calibration: Calibration,
  // How far rounding may have moved a reading from its true step.
  noise: F64,
  // How many steps the scale was measured over.
  span: F64,
  // The signal was too irregular to have kept to every second or third step by chance.
  is_sure: Bool = false,
  // The level kept to one pace, so these steps may only be that, with far finer ones behind them.
  is_pace: Bool = false,
  // Set if the readings were rounded coarsely enough to blur the steps.
  rounding: Rounding? = none,
  // The noise that the readings' digits suggested, and how far they really were from these steps.
  // Round steps give few digits with no rounding at all, and then the first is far too large.
  visible_noise: F64 = 0.0,
  scatter: F64 = F64.infinity(),
  // Steps of 0.05 in a 32-bit float look just like two decimals in one. This is set if the readings
  // could be either, and is their noise if they weren't rounded.
  unrounded_noise: F64? = none,
  // Within this many steps of the offset, every reading is on the nearest one. See loose.stet.
  loose_range: F64 = 0.0,
}

// The steps of a calibration that was read from a log. That doesn't say how well it was known, so
// they take in all that `max_tolerance_in_steps` allows.
pub fn read_back(recorded: Calibration?) -> Grid? {
  calibration = try recorded
  Grid { calibration, noise: calibration.scale, span: 1.0 }
}

// No float has a digit that's further than this from its point, on either side.
pub type Decimals = Int where -400 <= it <= 400

pub type Rounding = decimals(Decimals) | single

// A reading, and the count that it's taken to have.
pub data Point { count: F64, value: F64 }

// A step of fewer last places than this can't show a recalibration.
const min_step_in_places = 16.0

// A signal is irregular once the size of its changes has varied this many times.
pub const min_variations = 16

// However little is known, most of the room between two steps is off them.
pub const max_tolerance_in_steps = 0.125

// Noise is only estimated, so two grids have to differ by this many times their uncertainty.
const safety_margin = 4.0

// Grids whose scales are further apart than this share too few steps to be confused.
pub const max_ratio = 10.0

// Beyond this, a count and its neighbors may not be exact as floats.
const max_count = 1_000_000_000_000_000

pub type Count = Int where -max_count <= it <= max_count

// Returns the count that's nearest to a reading. It's a float, as it may be huge or a NaN.
pub inline fn Grid.nearest_count(self, reading: F64) -> F64 { @aligned_count(reading) - alignment }

// How far a reading on this step may be from where the calibration puts it. The offset and the
// reading each have noise, and the scale's error grows with the distance from the offset.
pub inline fn Grid.uncertainty(self, count: F64) -> F64 {
  2.0 * @noise + count.abs() * @scale_uncertainty()
}

// Whether a reading is close enough to this count's step to be on it.
pub inline fn Grid.is_near(self, reading: F64, count: F64) -> Bool {
  miss = @miss(reading, count)
  is_close = (miss <= @uncertainty(count)) & (miss <= max_tolerance_in_steps * @calibration.scale)
  (count.abs() <= F64(max_count)) & (is_close | (count.abs() < @loose_range))
}

// Returns a reading's count, or none if it's a stray: a fault marker, or a value off the steps.
pub fn Grid.count_of(self, bits: u64) -> Count? {
  reading = F64.from_bits(bits)
  count = @nearest_count(reading)
  if @is_near(reading, count) { count.to_int(-max_count, max_count) } else { none }
}

// Whether going from `earlier` to this grid means that the instrument changed. It doesn't if these
// are the same steps measured better, or if one of the grids only missed some of the other's.
pub fn Grid.is_recalibration_of(self, earlier: Grid) -> Bool {
  (new, former) = (@rounded_like(earlier), earlier.rounded_like(self))
  if new.is_drowned() and former.is_drowned() and @rounding == earlier.rounding { return false }
  if new.is_drowned() and new.is_cut_short_from(former) { return false }
  if former.is_drowned() and former.is_cut_short_from(new) { return false }

  is_finer = @calibration.scale < earlier.calibration.scale
  (fine, coarse) = if is_finer { (new, former) } else { (former, new) }
  if fine.is_last_digit_of(coarse) { return false }

  times = (coarse.calibration.scale / fine.calibration.scale).round()
  if times > 1.0 and coarse.is_sure { return true }

  scale_miss = (coarse.calibration.scale - times * fine.calibration.scale).abs()
  count = fine.nearest_count(coarse.calibration.offset)
  offset_miss = fine.miss(coarse.calibration.offset, count)
  scale_miss > safety_margin * (coarse.scale_uncertainty() + times * fine.scale_uncertainty())
    or offset_miss > safety_margin * (fine.uncertainty(count) + 2.0 * coarse.noise)
}

// A logger rounds all of its readings alike. So if the other grid's have more digits, these only
// had few because the steps are round. Returns this grid with the noise that's left.
pub fn Grid.rounded_like(self, other: Grid) -> Grid {
  // Rounded readings seldom keep exactly to their steps both times that those are measured.
  if @unrounded_noise is some(unrounded)
      and other.unrounded_noise is not none
      and @calibration.offset != other.calibration.offset {
    return Grid { ..self, noise: unrounded, rounding: none }
  }

  // Larger readings lose more, if it's their significant digits that are limited.
  largest = @calibration.offset.abs() + @extent()
  smallest = max(other.calibration.offset.abs() - other.extent(), other.calibration.scale)
  decades = max(decade(largest) - decade(smallest), 0.0)
  noise = max(@scatter, other.visible_noise * (10.0).pow(decades))
  if @noise == @visible_noise and @overstates(noise) { Grid { ..self, noise } } else { self }
}

// Whether these could be the other's steps, seen with fewer decimals because the readings are
// larger and have as many significant digits, as 100.012 has beside 99.9612.
pub fn Grid.is_cut_short_from(self, other: Grid) -> Bool {
  (own, others) = (@decimals() else return false, other.decimals() else return false)
  place = F64.from_decimal(1, -own)
  own < others
    and F64(others - own) == decade(@calibration.offset) - decade(other.calibration.offset)
    and (@calibration.scale.is_near(other.calibration.scale, place)
      or @calibration.scale.is_near(place, place / 2.0))
}

// Whether this grid allows for far more than that much noise.
pub fn Grid.overstates(self, noise: F64) -> Bool { safety_margin * noise < @noise }

// The distance that the scale was measured over.
fn Grid.extent(self) -> F64 { @span * @calibration.scale }

// The power of ten of a value's first digit.
pub fn decade(value: F64) -> F64 { value.abs().log10().floor() }

// How many decimals the readings were rounded to, if that blurs these steps.
pub fn Grid.decimals(self) -> Decimals? {
  if @rounding is some(:decimals(count)) { count } else { none }
}

// Whether these steps are large enough to be measured in readings with this many decimals.
pub fn Grid.shows_in(self, decimals: Decimals) -> Bool {
  @calibration.scale >= min_step_in_places * F64.from_decimal(1, -decimals)
}

// The distance between the values that this rounding gives, near `value`.
pub fn Rounding.last_place(self, value: F64) -> F64 {
  match self {
    :decimals(count) => F64.from_decimal(1, -count)
    :single => (1.0).ldexp(value.frexp().1 - 24)
  }
}

// Whether these steps say more about the rounding than about the instrument. Two decimals make
// steps of 0.051 look like exactly 0.05 for a while, and then like others. Steps that look exact
// mislead in that way at up to twice the size.
fn Grid.is_drowned(self) -> Bool {
  place = (@rounding else return false).last_place(@calibration.offset)
  looks_exact = @noise < place / 2.0
  @calibration.scale < min_step_in_places * if looks_exact { 2.0 * place } else { place }
}

// Whether these steps are larger than the other's, as a multiple of them would be.
pub fn Grid.is_coarser_than(self, other: Grid) -> Bool {
  @calibration.scale > 1.5 * other.calibration.scale
}

// Whether the two scales differ in a simple ratio, such as 1 to 2 or 3 to 2. Many readings can then
// be on both grids.
pub fn Grid.is_in_ratio_to(self, other: Grid) -> Bool {
  is_finer = @calibration.scale < other.calibration.scale
  (fine, coarse) = if is_finer { (self, other) } else { (other, self) }
  [1.0, 2.0, 3.0, 4.0].any(coarse_steps => {
    length = coarse_steps * coarse.calibration.scale
    fine_steps = (length / fine.calibration.scale).round()
    miss = (length - fine_steps * fine.calibration.scale).abs()
    uncertainty = coarse_steps * coarse.scale_uncertainty() + fine_steps * fine.scale_uncertainty()
    coarse_steps < fine_steps <= max_ratio
      and miss <= safety_margin * uncertainty
      and miss <= max_tolerance_in_steps * fine.calibration.scale
  })
}

// Whether these steps are so fine that they're only what the other's readings were rounded to.
pub fn Grid.is_last_digit_of(self, other: Grid) -> Bool { @calibration.scale <= 4.0 * other.noise }

inline fn Grid.scale_uncertainty(self) -> F64 { 2.0 * @noise / @span }

pub inline fn Grid.miss(self, reading: F64, count: F64) -> F64 {
  (reading - (count * @calibration.scale + @calibration.offset)).abs()
}

pub simd fn Grid.has_all(self, readings: [u64]) -> Bool {
  var strays = 0
  for bits in readings {
    reading = F64.from_bits(bits)
    strays += Int(not @is_near(reading, @nearest_count(reading)))
  }

  strays == 0
}

// What `count_each` gives for a stray. No count is this large.
pub const stray = Int.min_value()

// Does `count_of` on many readings at once, and predicts each one's bit pattern from its count.
pub simd fn Grid.count_each(self, readings: [u64], edit counts: [Int], edit predictions: [u64]) {
  require counts.size == readings.size, predictions.size == readings.size

  claim every i, bits in readings { counts[i] == @count_or_stray(bits) }
  tested claim every i, bits in readings { counts[i] == (@count_of(bits) else stray) }

  // The decoder only has the integer, so a prediction that differed from its own would lose bits.
  claim every i, count in counts {
    count == stray or predictions[i] == @calibration.bits_at(count)
  }

  for i, bits in readings {
    counts[i] = @count_or_stray(bits)
    predictions[i] = @calibration.bits_at(@nearest_int(bits))
  }
}

pub inline fn Grid.count_or_stray(self, bits: u64) -> Int {
  count = @nearest_int(bits)
  if @is_near(F64.from_bits(bits), F64(count)) { count } else { stray }
}

// In a sum with this, a number of up to 51 bits is rounded, and lands in the low bits of the bit
// pattern. Unlike `to_int`, that works in vectors.
const alignment = 1.5 * F64(1 << 52)

inline fn Grid.aligned_count(self, reading: F64) -> F64 {
  (reading - @calibration.offset) * (1.0 / @calibration.scale) + alignment
}

// Like `nearest_count`. If that's huge or a NaN, this is beyond `max_count`.
inline fn Grid.nearest_int(self, bits: u64) -> Int {
  Int.wrap(@aligned_count(F64.from_bits(bits)).bits() -% alignment.bits())
}
