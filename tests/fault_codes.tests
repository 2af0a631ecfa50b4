// Named fault codes are never mistaken for a recalibration, and don't hide a real one.

import random { Rng }
import stepfinder
import ../signals { Instrument, Storage, codes, temperatures, thermometer }
import ./helpers { is_on_time, reported }

fn with_short_outage(take readings: List<u64>) -> List<u64> {
  for i in 5000..5300 { readings[i] = codes[i % 4] }
  readings
}

// A log without its checksum, or its head, which remembers the codes.
fn segment_bytes(readings: [u64], named: [u64]) -> List<u8> {
  log = stepfinder.encode(readings, fault_codes: named)
  log[..log.size - 4].last_items(stepfinder.segments(log).sum(each => each.byte_count))
}

test "five minutes of switching among four codes aren't reported" {
  readings = with_short_outage(temperatures(10_000))
  expect reported(readings, fault_codes: codes) == []
  expect stepfinder.encode(readings, fault_codes: codes).size <= 10_000
}

test "a new span during five minutes of named codes is reported once" {
  expect reported(with_short_outage(temperatures(10_000, 5300)), fault_codes: codes) == [5000]
}

test "an outage that fills most of the log, or begins it, isn't reported" {
  (start, end) = each((500, 9500), (0, 5000))
  var readings = temperatures(10_000)
  for i in start..end { readings[i] = codes[signals.pattern(i) % 4] }
  expect reported(readings, fault_codes: codes) == []
}

test "a code that never occurs changes no segment" {
  readings = temperatures(10_000, 5000)
  expect reported(readings, fault_codes: codes[..1]) == [5000]
  expect segment_bytes(readings, codes[..1]) == segment_bytes(readings, [])
}

test "a real reading that's named by mistake comes back, and doesn't hide a new span" {
  readings = temperatures(10_000, 5000)
  expect is_on_time(reported(readings, fault_codes: readings[..1]), [5000])
}

test "the order of the codes, or a repeat, makes no difference" {
  readings = with_short_outage(temperatures(10_000, 5300))
  expect stepfinder.encode(readings, fault_codes: codes.reversed() + codes[1..])
    == stepfinder.encode(readings, fault_codes: codes)
}

test "a code has to match in every bit" {
  var readings = temperatures(10_000, 5300)
  for i in 5000..5300 {
    readings[i] = if i % 2 == 0 { (-0.0).bits() } else { (1.0).bits() }
  }

  expect reported(readings, fault_codes: [(-0.0).bits(), (1.0).bits()]) == [5000]
  expect segment_bytes(readings, [(0.0).bits()]) == segment_bytes(readings, [])
  expect segment_bytes(readings, [(-0.0).bits()]) != segment_bytes(readings, [])
}

test "a log that's empty or all codes has no report" {
  readings = temperatures(10_000, 5000)[..each(0, 1, 4097, 10_000)]
  expect reported(readings, fault_codes: codes + readings) == []
}

test "floats take the same choices, alone or together" {
  (readings, is_curved) = (with_short_outage(temperatures(10_000, 5300)), each(false, true))
  log = stepfinder.encode_floats(
    readings.map(bits => F64.from_bits(bits)),
    is_curved,
    fault_codes: [-9999.0, -9998.0, -9997.0, -9996.0],
  )

  expect log == stepfinder.encode(readings, is_curved, codes)
  expect reported(readings, is_curved, codes).size == if is_curved { 0 } else { 1 }
}

// Codes that are evenly spaced, that aren't numbers, or that are among the thermometer's readings.
fn drawn_codes(edit rng: Rng) -> List<u64> {
  count = rng.between(1, 300)
  match rng.below(4) {
    0 => codes
    1 => signals.fault_markers
    2 => List.filled_by(count, i => F64(32_767 - i).bits())
    else => List.filled_by(count, i => (100.00007 + 0.37 * F64(i)).bits())
  }
}

fn outage(named: [u64], edit rng: Rng) -> List<u64> {
  List.filled_by((9000.0).pow(rng.float()).to_int_clamped(), _ => named[rng.below(named.size)])
}

test "wherever named codes fall, the reports are those of the same readings without them" {
  set_time_limit(120s)
  storage = each(Storage.full, Storage.single, Storage.decimals(2), Storage.decimals(3))
  for seed in 0..60 {
    var rng = random.new(seed)
    after = Instrument { ..thermometer, scale: thermometer.scale * [1.0, 1.01, 1.3][seed % 3] }
    (counts, change) = (signals.drawn(6000, seed), rng.between(200, 5800))
    clean = storage.keep_all(thermometer.read(counts[..change]) + after.read(counts[change..]))

    (named, share) = (drawn_codes(edit rng), 0.8 * rng.float().powi(3))
    outages = [0, change, rng.below(clean.size), clean.size].filter(_ => rng.chance(0.5))
    var readings = List<u64>()
    for i in 0..=clean.size {
      if outages.has(i) { readings.append(outage(named, edit rng)) }
      while rng.chance(share) { readings.push(named[rng.below(named.size)]) }
      if i < clean.size { readings.push(clean[i]) }
    }

    code_set = Set.of(named)
    found = reported(readings, fault_codes: named)
      .map(at => Int(readings[..at].count(bits => not code_set.has(bits))))
    expect (seed, found, is_on_time(found, reported(clean))) == (seed, found, true)
  }
}

// Rounding, strays and shared steps can each leave it open which side the last readings are on.
type Doubt = rounding | strays | shared_steps

test "a change in an outage is reported between its start and 32 readings after its end" {
  set_time_limit(120s)
  doubt = each(Doubt.all)
  before = if doubt == :shared_steps {
    Instrument { scale: 0.05, offset: 20.0 }
  } else {
    thermometer
  }

  for seed in 0..150 {
    var rng = random.new(seed)
    gain = if doubt == :shared_steps { 2.0 } else { 1.01 + 0.1 * rng.float() }
    after = Instrument { ..before, scale: gain * before.scale }
    (counts, start) = (signals.steady(1000, seed: seed), rng.between(300, 700))
    exact = before.read(counts[..start]) + after.read(counts[start..])
    clean = match doubt {
      :rounding => Storage.decimals(3).keep_all(exact)
      :strays => signals.with_faults(exact, 0.05, seed)
      :shared_steps => exact
    }

    gap = outage(codes, edit rng)
    found = reported(clean[..start] + gap + clean[start..], fault_codes: codes)
    is_in_outage = found is [at] and start <= at <= start + gap.size + 32
    expect (seed, found, is_in_outage) == (seed, found, true)
  }
}

test "a change that shows just before an outage, or just after it, is reported where it's made" {
  change = each(4980, 4999, 5301, 5320)
  expect reported(with_short_outage(temperatures(10_000, change)), fault_codes: codes) == [change]
}
