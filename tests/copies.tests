// A part of a log can be copied out as a log of its own.

import random
import stepfinder { DecodeError, OutOfRange, copy_part, segments }
import ../signals {
  Curve, Instrument, Storage, codes, pattern, temperatures, temperatures_of, thermometer,
}
import ./helpers { is_marked_curved, is_on_time, reports_in }

fn long_readings() -> List<u64> { temperatures_of(signals.creeping(30_000), 6000, 24_000) }

fn long_log() -> List<u8> { stepfinder.encode(long_readings()) }

test "a copy has the original's readings, segments, calibrations and reports" {
  part = copy_part(long_log(), 5000, 20_000)
  readings = stepfinder.decode_floats(part)
  expect readings.first() == 181.64102564102566 and readings.last() == 191.23076923076923
  expect stepfinder.decode(part) == long_readings()[5000..25_000]
  expect segments(part).map(each => each.start) == [0, 1000, 5096, 9192, 13_288, 17_384, 19_000]
  expect reports_in(part) == [1000, 19_000]
  expect segments(part)[0].calibration
    == stepfinder.Calibration { scale: 0.051282051282051745, offset: 178.5128205128205 }
}

test "a report at a part's first reading is in that copy alone" {
  log = long_log()
  expect reports_in(copy_part(log, 0, 6000)) == []
  expect reports_in(copy_part(log, 6000, 18_000)) == [0]
  expect reports_in(copy_part(log, 24_000, 6000)) == [0]
}

test "a segment that's cut short takes about what it did, whatever the rounding" {
  set_time_limit(120s)
  storage = each(Storage.full, Storage.single, Storage.decimals(3), Storage.decimals(2))
  counts = each(signals.steady(20_000, 9.0), signals.creeping())
  straight = storage.keep_all(thermometer.read(counts))
  log = stepfinder.encode(each(straight, Curve.flow_meter.read(counts, storage)))
  for whole in segments(log).filter(each => each.size >= 1000) {
    // One copy has to record the calibration, and the other has an earlier one in force.
    for start in [whole.start + 1, 0] {
      found = segments(copy_part(log, start, whole.start + whole.size / 2 - start))
      expect found.last() is some(half)
        and half.calibration == whole.calibration
        and half.byte_count < whole.byte_count
    }
  }
}

test "steps that don't pay in a few readings are left for a later segment to record" {
  log = stepfinder.encode(temperatures(9000))
  found = segments(copy_part(log, 4094, 4100))
  original = segments(log)[0].calibration
  expect found.map(each => each.calibration) == [none, original, original]
}

test "a copy of everything is the same log" {
  log = long_log()
  expect copy_part(log, 0, 30_000) == log
}

test "a copy of a copy has the same bytes as one that's made straight from the original" {
  readings = temperatures(30_000, 15_000)
  log = stepfinder.encode(readings)
  part = copy_part(copy_part(log, 5000, 20_000), 8000, 6000)
  expect stepfinder.decode(part) == readings[13_000..19_000] and reports_in(part) == [2000]
  expect part == copy_part(log, 13_000, 6000)
}

test "a copy can be added to" {
  set_time_limit(120s)
  var log = copy_part(long_log(), 20_000, 10_000)
  expect reports_in(log) == [4000]

  for batch in temperatures_of(signals.creeping(42_000), 36_000)[30_000..].chunks(60) {
    stepfinder.add(edit log, batch)
  }

  expect stepfinder.reading_count(log) == 22_000
  expect is_on_time(reports_in(log), [4000, 16_000]) and reports_in(log)[0] == 4000
}

test "adding keeps a report that's too near the copy's start to be found again" {
  set_time_limit(120s)
  readings = each(Storage.full, Storage.decimals(3)).keep_all(temperatures(17_000, 3000))
  log = stepfinder.encode(readings[..5000])
  [report] = reports_in(log) else panic("the change is reported")
  for lead in [0, 1, 10, 30, 45, 99] {
    var part = copy_part(log, report - lead, 5000 - report + lead)
    for batch in readings[5000..].chunks(3000) {
      stepfinder.add(edit part, batch)
      expect (lead, is_on_time(reports_in(part), [lead])) == (lead, true)
    }
  }
}

test "adding keeps a report that only an outage comes before, in the copy" {
  var readings = temperatures(9000, 6010)
  outage = each(List.filled_by(4000, i => codes[i % 4]), signals.stepless(4000))
  for i, bits in outage { readings[2000 + i] = bits }
  var part = copy_part(stepfinder.encode(readings[..8000], fault_codes: codes), 3000, 5000)
  [report] = reports_in(part) else panic("the change is reported")
  stepfinder.add(edit part, readings[8000..])
  expect report > 0 and reports_in(part) == [report]
}

test "an early report that a log's own readings gave still goes, if it was of strays or codes" {
  var strayed = stepfinder.encode(temperatures(80, 60))
  expect reports_in(strayed) == [60]
  stepfinder.add(edit strayed, temperatures(1000)[80..])
  expect reports_in(strayed) == []

  var readings = temperatures(1000)
  for i in 60..700 { readings[i] = codes[i % 4] }
  var faulty = stepfinder.encode(readings)
  expect reports_in(faulty) == [60, 700]
  stepfinder.add(edit faulty, [], fault_codes: codes)
  expect reports_in(faulty) == []
}

// Copies 8,000 of the first 10,000 readings, and adds the others without saying anything.
fn expect_no_reports(readings: [u64], is_curved: Bool = false, fault_codes: [u64] = []) {
  var log = copy_part(stepfinder.encode(readings[..10_000], is_curved, fault_codes), 2000, 8000)
  expect reports_in(log) == []
  for batch in readings[10_000..].chunks(600) {
    stepfinder.add(edit log, batch)
    expect reports_in(log) == []
  }

  expect stepfinder.decode(log) == readings[2000..]
}

test "a copy remembers a curve" {
  readings = List.filled_by(15_000, i => {
    count = pattern(i) + if 5000 <= i < 10_000 { 1500 } else { 2700 }
    (250.0 * (F64(count) / 4095.0).sqrt()).round_to(3).bits()
  })

  expect_no_reports(readings, is_curved: true)
}

// Encodes the first 80,000 readings, keeps the last 15,000 of those, and adds the rest. Returns the
// reports after each batch.
fn reports_once_trimmed(readings: [u64]) -> List<List<Int>> {
  var log = copy_part(stepfinder.encode(readings[..80_000]), 65_000, 15_000)
  var found: List<List<Int>> = [reports_in(log)]
  for batch in readings[80_000..].chunks(600) {
    stepfinder.add(edit log, batch)
    found.push(reports_in(log))
  }

  found
}

fn drifting_count(i: Int) -> F64 { F64(2000 + min(i, 60_000) / 800 + pattern(i)) }

test "a copy remembers a curve that only the readings it leaves behind show" {
  set_time_limit(120s)
  readings = List.filled_by(100_000, i => {
    count = if i < 90_000 { drifting_count(i) } else { F64(1200 + pattern(i)) }
    (250.0 * (count / 4095.0).sqrt()).round_to(3).bits()
  })

  expect reports_once_trimmed(readings).all(found => found == [])
}

test "a copy of a straight instrument's drifting log still gets a later report" {
  set_time_limit(120s)
  readings = List.filled_by(100_000, i => {
    (40.0 + drifting_count(i) / 4095.0 * if i < 90_000 { 210.0 } else { 211.5 }).round_to(3).bits()
  })

  expect reports_once_trimmed(readings).last() is some(found) and is_on_time(found, [25_000])
}

// 30,000 counts that drift, 12,000 that are steady, and 1,000 at another set point.
fn drifting_then_jumping(seed: Int) -> List<Int> {
  var rng = random.new(seed)
  (level, drift, noise) = (rng.between(1500, 3000), rng.between(30, 300), 2.0 + 4.0 * rng.float())
  counts = signals.steady(43_000, noise, 0, seed)
  List.filled_by(counts.size, i => {
    counts[i] + if i < 42_000 { level + drift * min(i, 30_000) / 30_000 } else { level - 700 }
  })
}

test "whatever is kept of a drifting log, it gets the original's real reports and no more false ones" {
  set_time_limit(120s)
  storage = each(Storage.full, Storage.decimals(3), Storage.decimals(4))
  for seed in 0..12 {
    counts = drifting_then_jumping(seed)
    wider = Instrument { ..thermometer, scale: 1.02 * thermometer.scale }
    readings = match seed % 3 {
      0 => Curve.flow_meter.read(counts, storage)
      1 => Curve.platinum.read(counts, storage)
      else => storage.keep_all(thermometer.read(counts[..42_000]) + wider.read(counts[42_000..]))
    }

    var log = stepfinder.encode(readings[..41_000])
    start = 41_000 - [0, 500, 9000, 20_000][seed % 4]
    var part = copy_part(log, start, 41_000 - start)
    stepfinder.add(edit log, readings[41_000..])
    stepfinder.add(edit part, readings[41_000..])
    (found, original) = (reports_in(part).map(at => start + at), reports_in(log))
    is_right = if seed % 3 == 2 {
      is_on_time(found, [42_000]) and is_on_time(original, [42_000])
    } else {
      // Copying looks harder for a curve, so it may see one that the original goes on to miss.
      found == [] or found == original
    }

    expect (seed, found, original, is_right) == (seed, found, original, true)
  }
}

test "a curve that the original has yet to notice takes no report out of a copy" {
  counts = List.filled_by(60_000, i => 2000 + i / 800 + pattern(i))
  var log =
    stepfinder.encode(temperatures(3000, 1000) + Curve.flow_meter.read(counts[..800], :decimals(3)))
  stepfinder.add(edit log, Curve.flow_meter.read(counts[800..], :decimals(3)))
  expect reports_in(log) == [1000, 3000] and not is_marked_curved(log)
  expect reports_in(copy_part(log, 2000, 2000)) == [1000]
  expect is_marked_curved(copy_part(log, 50_000, 2000))
}

test "a copy of everything is the same log, even if it has yet to notice a curve" {
  counts = List.filled_by(60_000, i => 2000 + i / 800 + pattern(i))
  log = stepfinder.encode(
    counts.map(count => (250.0 * (F64(count) / 4095.0).sqrt()).round_to(3).bits())
  )
  expect not is_marked_curved(log) and copy_part(log, 0, 60_000) == log
}

test "a copy remembers named codes" {
  var readings = temperatures(15_000)
  for i in 12_000..14_000 { readings[i] = codes[i % 4] }
  expect_no_reports(readings, fault_codes: codes)
}

test "a copy of no readings is an empty log that remembers the curve and the codes" {
  log = stepfinder.encode(temperatures(100), is_curved: true, fault_codes: [1, 2])
  expect copy_part(log, each(0, 50, 100), 0) == stepfinder.encode([], true, [1, 2])
}

test "a copy can be empty at the log's end, but can't go past it" {
  log = long_log()
  expect copy_part(log, 30_000, 0) == stepfinder.encode([])
  expect copy_part(log, 29_999, 2) fails OutOfRange { reading_count: 30_000 }
  expect copy_part(log, 30_001, 0) fails OutOfRange { reading_count: 30_000 }
}

test "nothing is copied from a log with a changed bit or without its last byte" {
  (log, count) = (long_log(), each(10_000, 0))
  var flipped = copy log
  flipped[99] ^= 4
  expect copy_part(flipped, 20_000, count) fails DecodeError(:bad_checksum)
  expect copy_part(log[..log.size - 1], 20_000, count) fails DecodeError(:bad_checksum)
}

test "a log from an earlier version can be copied from" {
  log = stepfinder.encode(temperatures(6000))

  // These are the size and the checksum that the earlier version gave.
  expect log.size == 3983 and log.le32(3979) == 1_103_591_217
  expect stepfinder.decode(copy_part(log, 4000, 1000)) == temperatures(6000)[4000..5000]
}
