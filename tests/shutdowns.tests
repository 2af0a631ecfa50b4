// A recalibration around a long outage of one value that wasn't named is reported once.

import ./reports { reports_in, stored, temperatures }

fn is_one_within(reports: [Int], first: Int, last: Int) -> Bool {
  reports is [at] and first <= at <= last
}

test "a change just before a shutdown is reported, and the shutdown alone isn't" {
  set_time_limit(120s)
  (has_changed, value) = (each(true, false), each(F64.nan(), -999.0, 0.0))
  var readings = temperatures(30_000, 5995, if has_changed { 30_000 } else { 0 })
  for edit bits in readings[6000..13_200] { bits = value.bits() }
  found = reports_in(stored(readings, each(0, 60)))
  expect if has_changed { is_one_within(found, 5995, 13_232) } else { found == [] }
}

test "so is one that first shows in a trial run inside a shutdown" {
  set_time_limit(120s)
  has_changed = each(true, false)
  var readings = temperatures(30_000, 5000, if has_changed { 30_000 } else { 0 })
  for edit bits in readings[5000..8600] { bits = F64.nan().bits() }
  for edit bits in readings[8620..12_220] { bits = F64.nan().bits() }
  found = reports_in(stored(readings, each(0, 60)))
  expect if has_changed { is_one_within(found, 5000, 12_252) } else { found == [] }
}
