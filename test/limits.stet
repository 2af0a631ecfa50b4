// Checks README.md's table of missed recalibrations, at the edges of its cells. It tries the two
// corners of each that are usually worst. slow/limits.sh passes `all`, to try every corner.

import math { tau }
import parallel
import random
import stepfinder

const readme: [u8] = embed "../README.md"

const log_size = 6000

// With far fewer, chance alone would take a corner over its limit.
const logs_per_corner = 4000

// The table's columns, as standard deviations in counts.
const noise_ranges = [[2.0, 4.0], [4.0, 8.0], [8.0, 50.0]]

// The table stops short of watch.stet's `max_scale_change`, from which more are missed.
const changes = [0.005, 0.19]
const swings = [0.0, 400.0]

// `finest` is the row's smallest step, in last decimals. `binary` is one that floats hold exactly,
// which misleads more often. In each column, at most 1 log in `one_in` is wrong.
table Row | title: Str   | finest: F64 | binary: F64 | one_in: [Int; 3] {
  coarse  | "64 or more" | 64.0        | 187.5       | [80, 100, 100]
  fine    | "32 to 64"   | 32.0        | 62.5        | [8, 40, 100]
  blurred | "16 to 32"   | 16.0        | 31.25       | [2, 3, 8]
}

// The finer of the two steps is drawn from `step` up to `spread` more, as a share. The other is
// larger by the share `change`. The level goes up and down by `swing` counts.
data Corner { step: F64, spread: F64 = 0.0, noise: F64, change: F64, swing: F64 }

fn Row.worst_corners(self, noises: [F64; 2]) -> List<Corner> {
  [
    Corner { step: @finest, noise: noises[0], change: changes[0], swing: swings[0] },
    Corner { step: @binary, noise: noises[1], change: changes[0], swing: swings[1] },
  ]
}

fn Row.all_corners(self, noises: [F64; 2]) -> List<Corner> {
  var all = List<Corner>()
  for (step, spread) in [(@finest, 0.0), (@finest, 0.1), (@binary, 0.0)] {
    for noise in noises {
      for change in changes {
        for swing in swings { all.push(Corner { step, spread, noise, change, swing }) }
      }
    }
  }

  all
}

// Whether a log with one change of span gets just one report, within 32 readings.
fn Corner.is_reported(self, seed: Int) -> Bool {
  var rng = random.new(seed)
  fine = @step * (1.0 + @spread * rng.float()) / 1000.0
  coarse = fine * (1.0 + @change)
  (old_scale, new_scale) = if rng.chance(0.5) { (fine, coarse) } else { (coarse, fine) }
  new_offset = if rng.chance(0.5) { 40.0 } else { 40.0 + rng.normal() / 2.0 }
  (level, change_at) = (F64(rng.between(600, 3500)), rng.between(200, log_size - 200))
  readings = List.filled_by(log_size, i => {
    count = (level + @swing * (tau * F64(i) / F64(log_size)).sin() + @noise * rng.normal()).round()
    reading = if i < change_at { 40.0 + count * old_scale } else { new_offset + count * new_scale }
    reading.round_to(3).bits()
  })

  found = stepfinder.segments(stepfinder.encode(readings)) catch _ { panic("the log is whole") }
  found.filter(each => each.is_recalibration) is [report] and (report.start - change_at).abs() <= 32
}

fn Corner.is_within(self, one_in: Int) -> Bool {
  wrong = parallel.filled_by(logs_per_corner, seed => Int(not @is_reported(seed))).sum()
  allowed = logs_per_corner / one_in
  Console.print("{wrong} wrong, and {allowed} allowed, at {self}")
  wrong <= allowed
}

fn main() -> u8 {
  tries_all = Env.args() is ["all"]
  var has_passed = true
  for row in Row.all {
    line = "| {row.title} | {row.one_in.map(each => "1 in {each}").join(" | ")} |"
    if not readme.contains(line) {
      Console.print("README.md should have the row {line}")
      has_passed = false
    }

    for column, noises in noise_ranges {
      corners = if tries_all { row.all_corners(noises) } else { row.worst_corners(noises) }
      for corner in corners {
        if not corner.is_within(row.one_in[column]) { has_passed = false }
      }
    }
  }

  if has_passed { 0 } else { 1 }
}
