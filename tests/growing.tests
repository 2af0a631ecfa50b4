// A log can be added to, in batches of any size.

import random
import stepfinder { DecodeError, OutOfRange }
import ../signals { Curve, Instrument, Storage, temperatures, thermometer }
import ./reference
import ./helpers { grown, is_on_time, reports_in }

test "a thermometer takes about as much in batches of any size, and never has a report" {
  set_time_limit(120s)
  (readings, batch_size) = (temperatures(12_000), each(10, 60, 6000))
  var log = stepfinder.encode([])
  for batch in readings.chunks(batch_size) {
    stepfinder.add(edit log, batch)
    expect reports_in(log) == []
  }

  expect log.size <= 8787 and stepfinder.decode(log) == readings
}

test "an empty batch changes no byte, unless it says something new" {
  before = grown(temperatures(each(0, 12_000)), 6000, fault_codes: [1, 2])
  var log = copy before
  stepfinder.add(edit log, [])
  stepfinder.add(edit log, [], fault_codes: [2, 1, 2])
  expect log == before

  stepfinder.add(edit log, [], is_curved: true, fault_codes: [3, 1])
  told = copy log
  expect told.size == before.size + 8
  stepfinder.add(edit log, [], is_curved: each(false, true), fault_codes: [2, 3])
  expect log == told
}

test "floats can be added, with the same choices" {
  (readings, is_curved) = (temperatures(300), each(false, true))
  var log = stepfinder.encode_floats([])
  stepfinder.add_floats(edit log, readings.map(bits => F64.from_bits(bits)), is_curved, [-9999.0])
  expect log == grown(readings, 300, is_curved, [(-9999.0).bits()])
}

test "a grown log can be read in part" {
  set_time_limit(120s)
  readings = temperatures(30_000, 6000)
  log = grown(readings, 60)
  expect stepfinder.decode_part_floats(log, 5998, 4)
    == [179.07692307692307, 178.97435897435898, 179.96703296703296, 180.07032967032967]
  expect stepfinder.reading_count(log) == 30_000
  expect stepfinder.decode_part(log, 0, 30_000) == readings
  expect stepfinder.decode_part(log, 30_000, 0) == []
  expect stepfinder.decode_part(log, 29_999, 2) fails OutOfRange { reading_count: 30_000 }
  expect stepfinder.decode_part(log, 30_001, 0) fails OutOfRange { reading_count: 30_000 }
}

test "a grown log with a changed bit or without its last byte is refused, and left as it was" {
  set_time_limit(120s)
  log = grown(temperatures(30_000, 6000), 60)
  var flipped = copy log
  flipped[99] ^= 4
  for damaged in [flipped[..], log[..log.size - 1]] {
    var kept = copy damaged
    expect stepfinder.add(edit kept, temperatures(60)) fails :bad_checksum
    expect stepfinder.add(edit kept, []) fails :bad_checksum
    expect stepfinder.decode_part(kept, 29_990, 10) fails DecodeError(:bad_checksum)
    expect stepfinder.reading_count(kept) fails :bad_checksum
    expect kept == damaged
  }
}

test "a log from before logs could grow can be read in part and added to" {
  set_time_limit(120s)
  readings = temperatures(30_000, 6000)
  var log = stepfinder.encode(readings[..6000])

  // These are the size and the checksum that the earlier version gave.
  expect log.size == 3983 and log.le32(3979) == 1_103_591_217
  expect stepfinder.decode_part(log, 5990, 10) == readings[5990..6000]

  for batch in readings[6000..].chunks(60) { stepfinder.add(edit log, batch) }
  expect is_on_time(reports_in(log), [6000]) and stepfinder.decode(log) == readings
}

test "no bytes at all aren't an empty log" {
  var log = List<u8>()
  expect stepfinder.add(edit log, [1]) fails :unknown_format
}

test "a drawn steady signal takes at most a tenth more than it would whole, plus 64 bytes" {
  set_time_limit(120s)
  storage = each(Storage.full, Storage.single, Storage.decimals(3), Storage.decimals(2))
  for seed in 0..8 {
    var rng = random.new(seed)
    counts = signals.steady(30_000, 0.3 * (30.0).pow(rng.float()), rng.between(900, 3200), seed)
    straight = Instrument { ..thermometer, scale: 0.03 + 0.1 * rng.float() }.read(counts)
    readings = if seed < 5 {
      storage.keep_all(straight)
    } else {
      Curve.flow_meter.read(counts, storage)
    }

    (log, whole) = (grown(readings, rng.between(1000, 5000)), stepfinder.encode(readings).size)
    expect (seed, log.size <= whole + whole / 10 + 64) == (seed, true)
  }
}

test "a noisy flow meter in six decimals takes at most a tenth more grown than whole, plus 64 bytes" {
  readings = Curve.flow_meter.read(signals.steady(40_000, 19.0, 2500, each(0..6)), :decimals(6))
  whole = stepfinder.encode(readings).size
  expect grown(readings, 5000).size <= whole + whole / 10 + 64
}

test "loose steps aren't recorded again, though the log doesn't say that they were loose" {
  readings =
    List.filled_by(30_000, i => (F64(500 + signals.pattern(i)) / 4095.0 * 250.0).round_to(2).bits())
  log = grown(readings, 3000)
  found = stepfinder.segments(log)
  var at = log.size - 4 - found.sum(each => each.byte_count)
  for i, segment in found {
    expect (log[at] == 2) == (i == 0)
    at += segment.byte_count
  }

  expect reference.decode(log) == readings
}
