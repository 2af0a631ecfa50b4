// Simulated instruments, for the other tests.

import math { tau }
import random

// The ways in which loggers turn a count into a reading. Each rounds differently.
pub type Formula = multiply_add | fused | divide_first | single | six_places | jittery

pub data Instrument { scale: F64, offset: F64, formula: Formula = :multiply_add }

// A 12-bit transmitter for 40 to 250 °C.
pub const thermometer = Instrument { scale: 210.0 / 4095.0, offset: 40.0 }

// How a historian keeps a reading.
pub type Storage = full | single | decimals(Int)

pub fn Storage.keep(self, reading: F64) -> u64 {
  match self {
    :full => reading.bits()
    :single => F64(F32(reading)).bits()
    :decimals(count) => reading.round_to(count).bits()
  }
}

pub fn Storage.keep_all(self, readings: [u64]) -> List<u64> {
  readings.map(bits => @keep(F64.from_bits(bits)))
}

// 12-bit instruments that aren't straight.
pub type Curve = flow_meter | platinum | thermistor | exponential | logarithmic | s_shaped | bowed

pub fn Curve.read(self, counts: [Int], storage: Storage) -> List<u64> {
  counts.map(count => storage.keep(@at(F64(count))))
}

// The same, for a sensor whose counts go up to `top`.
pub fn Curve.read_fine(self, counts: [Int], top: F64, storage: Storage) -> List<u64> {
  counts.map(count => storage.keep(@at(F64(count) / top * 4095.0)))
}

fn Curve.at(self, count: F64) -> F64 {
  share = count / 4095.0
  match self {
    :flow_meter => 120.0 * share.sqrt()
    :platinum =>
      (0.0039083 - (0.0039083 * 0.0039083 - 0.00000231 * count / 4000.0).sqrt()) / 0.000001155
    :thermistor => 1.0 / (1.0 / 298.15 + (share / (1.0 - share)).ln() / 3950.0) - 273.15
    :exponential => 10.0 * (3.0 * share).exp()
    :logarithmic => 100.0 * share.ln()
    :s_shaped => 300.0 * share * share * (3.0 - 2.0 * share)
    :bowed => 20.0 + 200.0 * share * (1.0 + 0.001 * share)
  }
}

pub const fault_markers: List<u64> = [
  0x7ff8_0000_0000_0000,  // the usual NaN
  0xfff8_0000_0000_0bad,  // a NaN with a sign and a fault code
  0x7ff0_0000_0000_0001,  // a signaling NaN
  0x7ff0_0000_0000_0000,  // infinity
  0xfff0_0000_0000_0000,  // minus infinity
  0xc0c3_8780_0000_0000,  // -9999
  0x7fef_ffff_ffff_ffff,  // the largest float
  0x8000_0000_0000_0000,  // -0.0
  0x0000_0000_0000_0001,  // the smallest subnormal
]

// Evenly spaced fault codes, which look like steps unless they're named.
pub const codes = [-9999.0, -9998.0, -9997.0, -9996.0].map(code => code.bits())

pub fn Instrument.read(self, counts: [Int]) -> List<u64> {
  var rng = random.new(counts.size)
  counts.map(count => {
    exact = F64(count) * @scale + @offset
    match @formula {
      :multiply_add => exact.bits()
      :fused => F64(count).mul_add(@scale, @offset).bits()
      :divide_first => ((F64(count) + @offset / @scale) / 4095.0 * (@scale * 4095.0)).bits()
      :single => F64(F32(count) * F32(@scale) + F32(@offset)).bits()
      :six_places => exact.round_to(6).bits()
      :jittery => exact.bits() +% u64(rng.below(2))
    }
  })
}

// Counts that scatter around a level, with a standard deviation of `noise`.
pub fn steady(size: Size, noise: F64 = 4.0, level: Int = 2700, seed: Int = 1) -> List<Int> {
  var rng = random.new(seed)
  List.filled_by(size, _ => level + (rng.normal() * noise).round().to_int_clamped())
}

pub fn Instrument.read_steady(self, size: Size, seed: Int = 1) -> List<u64> {
  @read(steady(size, seed: seed))
}

// Counts that scatter around a level that swings up and down by `swing`, once.
pub fn swinging(size: Size, noise: F64, swing: F64, level: Int = 2700, seed: Int = 1) -> List<Int> {
  counts = steady(size, noise, level, seed)
  List.filled_by(size, i => {
    counts[i] + (swing * (tau * F64(i) / F64(size)).sin()).round().to_int_clamped()
  })
}

// Counts around a drawn level, with noise of 2 to 30 and a swing of up to 400.
pub fn drawn(size: Size, seed: Int) -> List<Int> {
  var rng = random.stream(seed, 1)
  (noise, swing) = (2.0 * (15.0).pow(rng.float()), (400.0).pow(rng.float()))
  swinging(size, noise, swing, rng.between(800, 3300), seed)
}

// A stand-in for noise, from 0 to 12, that has seven values and repeats after 13 readings.
pub fn pattern(i: Int) -> Int { i * i % 13 }

// Another, which has all 13 values and takes 10,007 readings to repeat.
pub fn long_pattern(i: Int) -> Int { i * i % 10_007 % 13 }

// Counts that repeat the pattern, and climb by one every hundred.
pub fn creeping(size: Size = 20_000) -> List<Int> {
  List.filled_by(size, i => 2700 + i / 100 + pattern(i))
}

// The thermometer's reading for a count, worked out from its span in °C.
pub fn temperature(count: Int, span: F64 = 210.0) -> u64 {
  (40.0 + F64(count) / 4095.0 * span).bits()
}

// Its readings for these counts. It has `new_span` from `change` until `change_back`.
pub fn temperatures_of(
  counts: [Int],
  change: Size? = none,
  change_back: Size? = none,
  new_span: F64 = 211.5,
) -> List<u64> {
  (start, end) = (change else counts.size, change_back else counts.size)
  List.filled_by(counts.size, i => {
    if start <= i < end { temperature(counts[i], new_span) } else { temperature(counts[i]) }
  })
}

// The same, for counts that repeat the pattern at a steady level.
pub fn temperatures(
  size: Size,
  change: Size? = none,
  change_back: Size? = none,
  new_span: F64 = 211.5,
) -> List<u64> {
  temperatures_of(List.filled_by(size, i => 2700 + pattern(i)), change, change_back, new_span)
}

// Readings that are near the thermometer's, but on no steps at all.
pub fn stepless(size: Size, seed: Int = 1) -> List<u64> {
  var rng = random.new(seed)
  List.filled_by(size, _ => (178.0 + rng.normal()).bits())
}

// Replaces a share of the readings with fault markers and values off the steps.
pub fn with_faults(readings: [u64], share: F64, seed: Int = 1) -> List<u64> {
  var rng = random.new(seed)
  readings.map(bits => {
    if not rng.chance(share) { return bits }
    if rng.chance(0.5) { return (F64.from_bits(bits) + rng.normal()).bits() }
    fault_markers[rng.below(fault_markers.size)]
  })
}
