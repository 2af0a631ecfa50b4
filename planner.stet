// Decides where each segment ends, and which new steps to propose for it. It only proposes:
// `segment.smallest` decides whether they pay.

import ./grid { Grid }
import ./inference

// A stray adds this to a debt, and a reading on a step pays off 1, so steps last for as long as
// under a third of the readings are strays.
const stray_debt = 2

// Steps have ended once the debt is above this. A shorter run of strays costs less than the headers
// that a cut would add.
const max_debt = 64

// How far into readings that have no steps the first look for new ones is. Each look goes twice as
// far.
const first_probe = 64

pub data Plan { size: Size, proposed: Grid? = none }

// Plans a segment that starts where `window` does. `current` is the last grid that was recorded.
pub fn next(window: [u64], current: Grid?) -> Plan {
  require not window.is_empty()

  if current is some(steps) {
    size = reach(window, steps)
    if size > 0 { return Plan { size } }
  }

  search(window)
}

// Looks for new steps. If they only start further on, the readings before them get a segment.
fn search(window: [u64]) -> Plan {
  last_probe = max(window.size - first_probe, 0)
  var probe = 0
  loop {
    if inference.infer(window[probe..]) is some(steps) {
      size = reach(window, steps)
      if size > probe { return Plan { size, proposed: steps } }

      start = probe - reach(window[..probe].reversed(), steps)
      if start > 0 { return Plan { size: start } }
    }

    if probe == last_probe { return Plan { size: window.size } }
    probe = min(max(2 * probe, first_probe), last_probe)
  }
}

// Returns how many of the first readings belong to these steps. They end with one that's on a step.
fn reach(readings: [u64], steps: Grid) -> Size {
  claim result <= readings.size

  var end = 0, debt = 0
  for i, bits in readings {
    // A repeat or a NaN says nothing about the calibration, and is cheap even as a stray.
    is_news = (i == 0 or bits != readings[i - 1]) and F64.from_bits(bits).is_finite()
    if steps.count_of(bits) is not none {
      if is_news and debt > 0 { debt -= 1 }
      if debt == 0 { end = i + 1 }
    } else if is_news {
      debt += stray_debt
      if debt > max_debt { break }
    }
  }

  end
}
