// Generated histories of a sensor, with each rule checked on the log that comes out.

import crc
import random
import stepfinder
import ../signals { Curve, Formula, Instrument, thermometer }
import ./reference
import ./helpers { reports_in }

type Length = Int where 1 <= it <= 700
type Decimals = Int where 0 <= it <= 6

type Event =
  | run(Length)
  | faulty_run(Length)
  | ramp(Length, i8)
  | jump_to(u16)
  | set_noise(u8)
  | recalibrate(Formula, u8, i8)
  | outage(Length)
  | stepless(Length)
  | garbage(Length)
  | lone(u64)
  | curved_run(Length, Curve)
  | round_all(Decimals)

type History = List<Event> where it.size <= 12

fn readings_of(history: History) -> List<u64> {
  var readings = List<u64>(), instrument = thermometer, level = 2700, noise = 4.0
  for seed, event in history {
    var rng = random.new(seed)
    match event {
      :run(size) => readings.append(instrument.read(signals.steady(size, noise, level, seed)))
      :faulty_run(size) => {
        clean = instrument.read(signals.steady(size, noise, level, seed))
        readings.append(signals.with_faults(clean, 0.5 * rng.float(), seed))
      }
      :ramp(size, rate) =>
        readings.append(instrument.read(List.filled_by(size, i => level + i * rate)))
      :jump_to(count) => level = count
      :set_noise(counts) => noise = F64(counts) / 4.0
      :recalibrate(formula, gain, offset) => {
        instrument = Instrument { scale: (F64(gain) + 1.0) / 1000.0, offset: F64(offset), formula }
      }
      :outage(size) =>
        readings.grow_by(size, signals.fault_markers[size % signals.fault_markers.size])
      :stepless(size) => readings.append(signals.stepless(size, seed))
      :garbage(size) => readings.append(List.filled_by(size, _ => rng.next()))
      :lone(bits) => readings.push(bits)
      :curved_run(size, curve) =>
        readings.append(curve.read(signals.swinging(size, noise, 100.0, level, seed), :full))
      :round_all(decimals) =>
        readings = readings.map(bits => F64.from_bits(bits).round_to(decimals).bits())
    }
  }

  readings
}

// A log with every part of the format: all three kinds of segment, patches, strays and the flag.
fn sample_readings() -> List<u64> {
  readings_of([
    :faulty_run(60),
    :run(60),
    :stepless(40),
    :run(50),
    :recalibrate(:single, 76, -3),
    :run(140),
  ])
}

test "every reading comes back, from the decoder and from the reference" (history: History) {
  readings = readings_of(history)
  log = stepfinder.encode(readings)
  expect stepfinder.decode(log) == readings
  expect reference.decode(log) == readings
  expect stepfinder.reading_count(log) == readings.size
}

test "any part comes back" (history: History, from: u16, size: u16) {
  readings = readings_of(history)
  start = from % (readings.size + 1)
  part = readings[start..].first_items(size)
  expect stepfinder.decode_part(stepfinder.encode(readings), start, part.size) == part
}

test "steps always beat plain, with their header, and a log hardly ever grows" (history: History) {
  readings = readings_of(history)
  expect_steps_to_pay(readings, stepfinder.encode(readings))
}

test "readings come back and steps pay, even if what the caller says is untrue" (
  history: History,
  is_curved: Bool,
  one_code_in: u8,
) {
  readings = readings_of(history)
  codes = readings.chunks(Int(one_code_in) + 1).map(chunk => chunk[0])
  log = stepfinder.encode(readings, is_curved, codes)
  expect stepfinder.decode(log) == readings
  expect reference.decode(log) == readings
  expect_steps_to_pay(readings, log, code_count: Set.of(codes).size)
}

test "however a log is grown, readings come back and steps pay" (
  history: History,
  batch_size: Length,
  is_curved: Bool,
  has_codes: Bool,
) {
  // The log is about to settle its first segment.
  var readings = thermometer.read(signals.steady(9900))
  var log = stepfinder.encode(readings)
  for batch in readings_of(history).chunks(100 + batch_size) {
    stepfinder.add(edit log, batch, is_curved, batch[..Int(has_codes)])
    readings.extend(batch)
  }

  expect stepfinder.decode(log) == readings
  expect reference.decode(log) == readings
  expect_steps_to_pay(readings, log)
}

type Sizes = List<Length> where it.size <= 6

test "however a log is split, each copy has its own readings, segments and reports" (
  history: History,
  sizes: Sizes,
) {
  // Several segments share the first calibration, and there's a report to be near.
  readings = thermometer.read(signals.steady(4200)) + sample_readings() + readings_of(history)
  log = stepfinder.encode(readings)
  var start = 0, found = List<Int>()
  for size in [4000] + sizes.map(size => Int(size)) + [readings.size] {
    count = min(size, readings.size - start)
    part = checked_copy(log, start, count)
    _ = checked_copy(part, count / 3, count / 2)
    found.append(reports_in(part).map(at => start + at))
    start += count
  }

  expect found == reports_in(log)
}

test "a copy can begin or end anywhere near the edge of a segment" {
  log = stepfinder.encode(thermometer.read(signals.steady(4200)) + sample_readings())
  size = stepfinder.reading_count(log)
  expect not reports_in(log).is_empty()
  edges = stepfinder.segments(log).flat_map(each => [-3, -1, 0, 1, 3].map(by => each.start + by))
  for start in edges.filter(at => at >= 0) {
    for end in edges.filter(at => start <= at <= size) { _ = checked_copy(log, start, end - start) }
  }
}

// Copies a part, and checks it against the original.
fn checked_copy(log: [u8], start: Size, count: Size) -> List<u8> {
  part = stepfinder.copy_part(log, start, count)
  readings = stepfinder.decode_part(log, start, count)
  expect stepfinder.decode(part) == readings
  expect reference.decode(part) == readings
  expect_steps_to_pay(readings, part)

  end = start + count
  sources = stepfinder.segments(log)
    .filter(each => max(each.start, start) < min(each.start + each.size, end))
  found = stepfinder.segments(part)
  expect found.map(each => start + each.start) == sources.map(each => max(each.start, start))
  for i, each in found {
    expect each.calibration is none or each.calibration == sources[i].calibration
  }

  expect reports_in(part) == reports_in(log).filter(at => start <= at < end).map(at => at - start)
  part
}

fn expect_steps_to_pay(readings: [u64], log: [u8], code_count: Size = 0) {
  expect log.size <= 8 * (readings.size + code_count) + readings.size / 16 + 32
  for segment in stepfinder.segments(log) {
    fallback = reference.smallest_plain_size(readings[segment.start..segment.start + segment.size])
    expect if segment.calibration is none {
      segment.byte_count == fallback
    } else {
      segment.byte_count < fallback
    }
  }
}

test "the reference reads full segments too" {
  readings = signals.with_faults(thermometer.read(signals.steady(9000, 3000.0)), 0.01)
  expect reference.decode(stepfinder.encode(readings)) == readings
}

test "a log that's cut short or has a flipped bit is refused" {
  log = stepfinder.encode(sample_readings())
  for at in 0..log.size {
    var damaged = copy log
    damaged[at] ^= u8(1) << (at % 8)
    expected: stepfinder.DecodeError = if at < 4 { :unknown_format } else { :bad_checksum }
    expect failure_of(damaged) == expected
    expect failure_of(log[..at]) == expected
  }
}

// The checksum would hide the parser from damage, so this puts a right one back.
test "damage behind a right checksum gives a refusal or the stated count, and never a panic" {
  readings = sample_readings()
  log = stepfinder.encode(readings)
  for at in 6..log.size - 4 {
    for flipped in [u8(0x01), 0x80, 0xff] {
      var damaged = copy log[..log.size - 4]
      damaged[at] ^= flipped
      damaged.put_le32(crc.crc32c(0, damaged))
      expect failure_of(damaged) == :malformed or stepfinder.decode(damaged).size == readings.size
    }
  }
}

// Returns why `decode` refuses the log, and checks that the calls that skip readings agree with it.
fn failure_of(log: [u8]) -> stepfinder.DecodeError? {
  readings = stepfinder.decode(log) catch e {
    expect failure_in(() => stepfinder.segments(log)) == e
    expect failure_in(() => stepfinder.reading_count(log)) == e
    expect stepfinder.decode_part(log, 0, 1) fails stepfinder.DecodeError(_)
    expect stepfinder.decode_part(log, 1_000_000, 1) fails stepfinder.DecodeError(_)
    for start in [0, 1_000_000] {
      expect stepfinder.copy_part(log, start, 0) fails stepfinder.DecodeError(same) and same == e
    }

    var added_to = copy log
    expect failure_in(() => stepfinder.add(edit added_to, [])) == e
    expect failure_in(() => stepfinder.add(edit added_to, [1])) == e
    expect added_to == log
    return e
  }

  expect stepfinder.segments(log).sum(each => each.size) == readings.size
  expect stepfinder.reading_count(log) == readings.size
  none
}

fn failure_in<T>(call: fn() -> T fails stepfinder.DecodeError) -> stepfinder.DecodeError? {
  _ = call() catch e { return e }
  none
}
