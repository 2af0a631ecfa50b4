// What a user is told about the instrument, through the public calls alone.

import random
import stepfinder
import ../signals { Curve, Formula, Instrument, Storage, pattern, temperatures_of, thermometer }
import ./helpers { is_on_time, reported, reports_in, stored, whole_or_by_minutes }

test "segments cover the log, and give the scale that was found" {
  log = stepfinder.encode(thermometer.read_steady(5000) + signals.stepless(500))
  found = stepfinder.segments(log)
  expect found.map(each => (Int(each.start), Int(each.size)))
    == [(0, 4096), (4096, 904), (5000, 500)]
  expect found.sum(each => each.byte_count) == log.size - 10
  expect (found[0].calibration?.scale else 0.0).is_near(thermometer.scale, 1e-12)
  expect found[1].calibration == found[0].calibration and found[2].calibration is none
  expect stepfinder.segments(log[..100]) fails :bad_checksum
}

test "a new scale or offset is reported where it begins" {
  before = Instrument { ..thermometer, formula: each(Formula.all) }
  after = each(
    Instrument { ..before, scale: before.scale * 1.003 },
    Instrument { ..before, offset: before.offset + 0.02 },
    Instrument { ..before, scale: 0.0917, offset: -10.0 },
  )

  expect reported(before.read_steady(700) + after.read_steady(500, 2) + before.read_steady(300, 3))
    == [700, 1200]
}

test "a recalibration near the end of a full segment is reported where it begins" {
  after = Instrument { ..thermometer, offset: 40.02 }
  size = each(4090, 4096, 4099)
  expect reported(thermometer.read_steady(size) + after.read_steady(500, 2)) == [size]
}

test "a recalibration during an outage is reported once" {
  after = Instrument { ..thermometer, offset: 40.02 }
  outage = List.filled(300, signals.fault_markers[1])
  expect reported(thermometer.read_steady(500) + outage + after.read_steady(500, 2)) == [500]
}

test "a few readings on other steps aren't worth a calibration" {
  after = Instrument { ..thermometer, offset: 40.02 }
  expect reported(
    thermometer.read_steady(500) + after.read_steady(10) + thermometer.read_steady(500)
  ) == []
}

test "faults, gaps in the steps and jumps in the level aren't recalibrations" {
  instrument = Instrument { ..thermometer, formula: each(Formula.all) }
  counts = signals.steady(600, 0.7, 100) + signals.steady(600, 30.0, 4000) + signals.steady(600)
  readings = signals.with_faults(instrument.read(counts), 0.05)
  expect reported(readings[..900] + signals.stepless(200) + readings[900..]) == []
}

test "finding steps that a regular signal had skipped isn't a recalibration" {
  ramp = List.filled_by(600, i => 900 + 3 * i)
  expect reported(thermometer.read(ramp + signals.steady(600))) == []
  expect reported(thermometer.read(signals.steady(600) + ramp)) == []
}

// Some of the new readings, or all of them, are on the old steps too. So are the odd few of the old
// ones on the new steps, and nothing can say which side those belong to.
test "a new scale that shares steps with the old one is reported within a few readings" {
  before = Instrument { scale: 0.05, offset: 20.0 }
  after = Instrument { ..before, scale: each(0.1, 0.15, 0.5, 0.025, 0.075) }
  size = each(700, 4500)
  found = reported(before.read_steady(size) + after.read_steady(500, 2))
  expect found.size == 1 and (found[0] - size).abs() <= 8
}

test "rounded readings that had no steps don't hide the steps that follow" {
  rounded = signals.stepless(500).map(bits => F64.from_bits(bits).round_to(6).bits())
  readings = rounded + Instrument { ..thermometer, formula: :six_places }.read_steady(9000)
  expect reported(readings) == []

  last = stepfinder.segments(stepfinder.encode(readings)).last() else panic("there are readings")
  expect last.byte_count < last.size
}

test "a recalibration is reported even where the steps don't pay and aren't recorded" {
  nominal = Instrument { scale: 0.25, offset: 0.0 }.read_steady(1000)
  trimmed = Instrument { scale: 0.2513, offset: 0.1 }.read_steady(1000, 2)
  expect stepfinder.segments(stepfinder.encode(nominal))[0].calibration is none
  expect reported(nominal + trimmed + nominal + trimmed) == [1000, 2000, 3000]
}

test "random instruments with many faults have their one recalibration reported, and no other" {
  formula = each(Formula.all)
  for seed in 0..12 {
    var rng = random.new(seed), counts = List<Int>()
    before = Instrument { scale: 0.01 + 0.1 * rng.float(), offset: -100.0 * rng.float(), formula }
    after = Instrument { ..before, scale: before.scale * 1.02, offset: before.offset + 0.3 }
    for part in 0..3 {
      counts.append(signals.steady(500, 5.0, rng.below(4096), seed + part))
    }

    readings = before.read(counts) + after.read(counts[..500])
    found = reported(signals.with_faults(readings, 0.15, seed))
    expect found.size == 1 and (found[0] - 1500).abs() <= 32
  }
}

// The marker is on steps of half the size, which mustn't be taken for the instrument's.
test "a frequent fault marker doesn't refine the steps" {
  instrument = Instrument { scale: 0.3, offset: -9999.15 + 0.3 * 31_000.0 }
  counts = signals.steady(500)
  var readings = instrument.read(counts)
  for i in 0..100 by 20 { readings[i] = (-9999.0).bits() }
  found = stepfinder.segments(stepfinder.encode(readings))
  expect found.size == 1 and (found[0].calibration?.scale else 0.0).is_near(0.3, 1e-9)
}

test "rounding to a few decimals isn't taken for recalibration as the level drifts" {
  places = each(1..=4)
  noise = signals.steady(30_000, each(1.0, 4.0))
  readings = thermometer.read(List.filled_by(noise.size, i => noise[i] + i / 500))
  expect reported(readings.map(bits => F64.from_bits(bits).round_to(places).bits())) == []
}

test "a failing sensor, half of whose readings are faults, isn't taken to be recalibrated" {
  readings =
    thermometer.read_steady(500) + signals.with_faults(thermometer.read_steady(50_000), 0.5)
  expect reported(readings) == []
}

test "a new offset under a creeping level is reported exactly, in a small log" {
  storage = each(Storage.full, Storage.single)
  counts = signals.creeping()
  readings = List.filled_by(counts.size, i => {
    storage.keep((if i < 10_000 { 40.0 } else { 40.02 }) + F64(counts[i]) / 4095.0 * 210.0)
  })

  expect reported(readings) == [10_000]
  expect stepfinder.encode(readings).size < 14_000
}

test "a drifting instrument whose span grows again and again isn't taken for a curve" {
  formula = each(Formula.multiply_add, Formula.single)
  for seed in 0..40 {
    var rng = random.new(seed), instrument = Instrument { ..thermometer, formula }
    counts = signals.swinging(6000, 2.0 + 18.0 * rng.float(), 400.0 * rng.float(), seed: seed)
    var readings = List<u64>()
    for part in counts.chunks(1500) {
      readings.append(instrument.read(part))
      instrument.scale *= 1.002 + 0.01 * rng.float()
    }

    expect (seed, is_on_time(reported(readings), [1500, 3000, 4500])) == (seed, true)
  }
}

test "a log that shows a curve gets no report, even of a real recalibration" {
  var readings = Curve.platinum.read(signals.creeping(), :full)
  for edit bits in readings[10_000..] { bits = (1.01 * F64.from_bits(bits)).bits() }
  expect reported(readings) == []
}

test "a fault marker that both sides have doesn't hide a recalibration" {
  marker = each(0.0, -9999.0, 32_767.0, 3.0).bits()
  before = Instrument { ..thermometer, offset: each(-10.0, 20.0) }
  after = Instrument { ..thermometer, offset: each(-20.013, 0.013) }
  counts = signals.steady(2000, level: 100)
  var readings = before.read(counts[..1000]) + after.read(counts[1000..])
  for i in 10..readings.size by 20 { readings[i] = marker }
  expect is_on_time(reported(readings), [1000])
}

test "an instrument that falls as its count rises is reported, and its scales are positive" {
  readings = List.filled_by(10_000, i => {
    (250.0 - F64(2700 + pattern(i)) / 4095.0 * if i < 5000 { 210.0 } else { 211.5 }).bits()
  })

  log = stored(readings, each(whole_or_by_minutes))
  expect readings[0] == (111.53846153846155).bits() and reports_in(log) == [5000]

  scales = stepfinder.segments(log).filter_map(each => each.calibration?.scale)
  expect not scales.is_empty() and scales.all(scale => scale > 0.0)
}

test "an offset that moves by whole steps isn't reported, and one that moves by a half more is" {
  shift = each(3.0, 3.5)
  readings = List.filled_by(10_000, i => {
    count = F64(2700 + pattern(i)) + if i < 5000 { 0.0 } else { shift }
    (40.0 + count / 4095.0 * 210.0).bits()
  })

  found = reports_in(stored(readings, each(whole_or_by_minutes)))
  expect found == if shift == 3.5 { [5000] } else { List<Int>() }
}

test "a change among a log's first 40 values isn't reported, however long each is held" {
  (hold, too_early, late_enough) = each((1, 20, 100), (30, 600, 3000))
  counts = List.filled_by(10_000, i => 2700 + pattern(i / hold))
  writing = each(whole_or_by_minutes)
  expect reports_in(stored(temperatures_of(counts, too_early), writing)) == []
  expect reports_in(stored(temperatures_of(counts, late_enough), writing)) == [late_enough]
}
