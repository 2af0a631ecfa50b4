// The rules on reports hold for a log that's grown in batches.

import random
import stepfinder
import ../signals { Curve, Instrument, Storage, codes, pattern, temperatures, thermometer }
import ./helpers { grown, is_on_time, reports_in }

test "a new span between batches is reported once, soon after, and then settles" {
  set_time_limit(120s)
  readings = each(Storage.full, Storage.decimals(3)).keep_all(temperatures(30_000, 6000))
  var log = stepfinder.encode([]), earlier = List<Int>()
  for end in 60..=30_000 by 60 {
    stepfinder.add(edit log, readings[end - 60..end])
    found = reports_in(log)
    if end >= 6600 { expect (end, is_on_time(found, [6000])) == (end, true) }
    if end > 16_080 { expect found == earlier }
    earlier = found
  }

  expect stepfinder.decode(log) == readings
}

test "adding holds back a report that only 90 readings follow, though encoding doesn't" {
  readings = temperatures(5200, 5000)
  expect reports_in(stepfinder.encode(readings[..5090])) == [5000]

  var log = stepfinder.encode(readings[..5000])
  end = each(5090, 5200)
  stepfinder.add(edit log, readings[5000..end])
  expect reports_in(log) == if end == 5200 { [5000] } else { List<Int>() }
}

test "codes that were named with earlier batches hide no change in a long outage, and fake none" {
  set_time_limit(120s)
  has_changed = each(false, true)
  var readings = temperatures(30_000, if has_changed { 6000 } else { none })
  for i in 3000..27_000 { readings[i] = codes[i % 4] }

  var log = stepfinder.encode([])
  for i in 0..500 {
    named = if i < 2 { codes[2 * i..2 * i + 2] } else { codes[..0] }
    stepfinder.add(edit log, readings[60 * i..60 * i + 60], fault_codes: named)
    expect has_changed or reports_in(log) == []
  }

  expect not has_changed or (reports_in(log) is [at] and 3000 <= at <= 27_032)
  expect stepfinder.decode(log) == readings
}

test "a curve that's said once withholds the reports before it and after it" {
  readings = temperatures(30_000, 6000, 24_000)
  expect is_on_time(reports_in(grown(readings, 600)), [6000, 24_000])

  // By the last of these, the first report is settled.
  said_at = each(0, 12_000, 18_000)
  var log = stepfinder.encode(readings[..600], is_curved: said_at == 0)
  for start in 600..30_000 by 600 {
    if start == said_at { expect reports_in(log).size == 1 }
    stepfinder.add(edit log, readings[start..start + 600], is_curved: start == said_at)
    if start >= said_at { expect reports_in(log) == [] }
  }

  expect stepfinder.decode(log) == readings
}

type Outage = named | marker | not_a_number | stuck | stepless | filled_in

fn Outage.between(self, before: [u64], after: [u64], size: Size) -> List<u64> {
  (from, to) = (F64.from_bits(before[before.size - 1]), F64.from_bits(after[0]))
  gap = match self {
    :named => List.filled_by(size, i => codes[pattern(i) % 4])
    :marker => List.filled(size, (-999.0).bits())
    :not_a_number => List.filled(size, signals.fault_markers[1])
    :stuck => List.filled(size, from.bits())
    :stepless => signals.stepless(size)
    :filled_in => List.filled_by(size, i => (from + (to - from) * F64(i) / F64(size)).bits())
  }

  before + gap + after
}

test "a change in a long outage of any kind is reported once, and the outage alone isn't" {
  set_time_limit(120s)
  (outage, size) = (each(Outage.all), each(25_000, 150_000))
  (counts, gain) = (signals.steady(5000), each(1.0, 1.01))
  after = Instrument { ..thermometer, scale: gain * thermometer.scale }
  readings = outage.between(thermometer.read(counts[..3000]), after.read(counts[3000..]), size)
  found = reports_in(grown(readings, size / 30, fault_codes: codes))
  expect if gain == 1.0 { found == [] } else { found is [at] and 3000 <= at <= 3032 + size }
}

// The marker may be on the old steps by chance, and then no segment starts with the outage.
test "a change in a long run of one marker isn't reported before it, in three decimals" {
  set_time_limit(120s)
  for seed in 0..30 {
    before = Instrument { ..thermometer, scale: 0.07 + 0.00371 * F64(seed) }
    after = Instrument { ..before, scale: 1.03 * before.scale }
    counts = signals.steady(2500, 12.0, seed: seed)
    exact = Outage.marker.between(before.read(counts[..1500]), after.read(counts[1500..]), 12_000)
    readings = Storage.decimals(3).keep_all(exact)
    found = reports_in(grown(readings, 4000))
    expect (seed, found, found is [at] and 1468 <= at <= 13_532) == (seed, found, true)
  }
}

test "other steps just before a long outage are only reported if they go on after it" {
  (start, goes_on) = (each(2980, 2995), each(false, true))
  clean = temperatures(4000, start, if goes_on { 4000 } else { 3000 })
  log = grown(Outage.named.between(clean[..3000], clean[3000..], 20_000), 500, fault_codes: codes)
  expect reports_in(log) == if goes_on { [start] } else { List<Int>() }
}

test "drawn changes show by 500 readings, and never move once they're settled" {
  set_time_limit(120s)
  storage = each(Storage.full, Storage.single, Storage.decimals(4))
  for seed in 0..6 {
    var rng = random.new(seed), instrument = thermometer, readings = List<u64>()
    counts = signals.drawn(26_000, seed)
    changes = [rng.between(200, 7000), rng.between(7200, 15_000), rng.between(15_200, 25_000)]
    for end in changes[..] + [counts.size] {
      readings.append(storage.keep_all(instrument.read(counts[readings.size..end])))
      instrument.scale *= 1.01 + 0.1 * rng.float()
    }

    var log = stepfinder.encode([]), end = 0, settled = List<Int>()
    while end < readings.size {
      batch = readings[end..].first_items((6000.0).pow(rng.float()).to_int_clamped())
      stepfinder.add(edit log, batch)
      end += batch.size

      (found, due) = (reports_in(log), changes.count(change => change + 500 <= end))
      is_right = found.size >= due and is_on_time(found, changes.first_items(found.size))
      expect (seed, end, found, is_right) == (seed, end, found, true)
      expect found.first_items(settled.size) == settled
      settled = found.filter(at => at + 10_000 <= end)
    }
  }
}

// Plain does as well as steps on these readings, so the log doesn't show that they have any.
test "a smooth signal with no noise keeps its report" {
  before = Instrument { ..thermometer, scale: each(0.09693, 0.16591, 0.09172) / 1.0001 }
  after = Instrument { ..before, scale: 1.03 * before.scale }
  counts = signals.swinging(50_000, 0.0, 700.0, 2000)[..25_000]
  readings = Storage.decimals(4).keep_all(before.read(counts[..9000]) + after.read(counts[9000..]))
  expect is_on_time(reports_in(grown(readings, 2500)), [9000])
}

test "a flow meter that drifts in batches ends with no report" {
  readings =
    List.filled_by(30_000, i => (250.0 * (F64(1500 + i / 20 + pattern(i)) / 4095.0).sqrt()).bits())
  expect reports_in(grown(readings, 600)) == []
}

test "a curve that shows late withholds a settled report, and later ones" {
  straight = temperatures(20_000, 3000)
  readings = straight[..] + Curve.flow_meter.read(signals.creeping(), :decimals(4)) + straight
  expect reports_in(grown(readings, 2000)) == []
}

test "a curve that only showed long ago withholds the report of a jump" {
  set_time_limit(120s)
  counts = signals.swinging(200_000, 4.0, 40.0)
    + signals.steady(25_000)
    + signals.steady(3000, level: 1500)
  readings = each(Curve.flow_meter, Curve.platinum).read(counts, :decimals(each(3, 4)))
  expect reports_in(grown(readings, 12_000)) == reports_in(stepfinder.encode(readings))
}
