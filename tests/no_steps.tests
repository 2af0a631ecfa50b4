// Where steps can't be made out, a log takes about what it would without them.

import random
import ../signals { Curve }
import ./reference
import ./helpers { Writing, reports_in, stored, whole_or_by_minutes }

test "a large running total takes about what it would with no steps, and has no report" {
  (base, max_size) = each((400_000_000_000.0, 7000), (40_000_000_000.0, 1999))
  readings = List.filled_by(4000, i => (base + 0.1 * F64(i)).bits())
  log = stored(readings, each(whole_or_by_minutes))
  expect log.size <= max_size and reports_in(log) == []
}

// Checks a log against its readings as full plain segments, which are hardly larger than raw.
fn expect_about_plain(readings: [u64], writing: Writing, seed: Int) {
  plain = readings.chunks(4096).map(run => reference.smallest_plain_size(run)).sum()
  size = stored(readings, writing).size
  expect (seed, size, plain, size <= plain + plain / 10 + 64) == (seed, size, plain, true)
}

// How a total grows from one reading to the next.
type Growth = multiplied | added_up | counted

test "a total of any size never takes much more than plain, however it grows" {
  set_time_limit(120s)
  (growth, writing) = (each(Growth.all), each(Writing.whole, Writing.in_batches(700)))
  for seed in 0..24 {
    var rng = random.new(seed)
    base = (10.0).pow(3.0 + 14.0 * rng.float())
    step = base * (10.0).pow(-16.0 + F64(seed) / 4.0)
    var total = base
    readings = List.filled_by(1500, i => {
      total = match growth {
        :multiplied => base + step * F64(i)
        :added_up => total + step
        :counted => total + step * F64(rng.below(4))
      }

      total.bits()
    })

    expect_about_plain(readings, writing, seed)
  }
}

// Steps are found all along these, but each lasts for only a few readings.
test "a curve with no noise, in a binary fraction, never takes much more than plain" {
  set_time_limit(120s)
  (curve, writing) = (each(Curve.all), each(Writing.whole, Writing.in_batches(1500)))
  for hold in [1, 7, 60] {
    exact = curve.read(List.filled_by(min(2500 * hold, 12_000), i => 800 + i / hold), :full)
    readings = exact.map(bits => ((F64.from_bits(bits) * 1024.0).round() / 1024.0).bits())
    expect_about_plain(readings, writing, hold)
  }
}
