// Moving levels and drawn recalibrations, for the tests in this folder.

import random { Rng }
import ../signals { Instrument }

// How a level can move, apart from its noise.
pub type Course = ramp | zigzag | swing | rise | warm_up | saturation

// A level that waits at `base` until reading `start`, and then takes its course over `reach`. Both
// are shares of the sensor's range. `duration` is how many readings it takes to rise, to warm up
// most of the way, or to swing through one radian.
pub data Movement { course: Course, base: F64, reach: F64, start: Int, duration: F64 }

// The counts of a sensor that stops at `top`, with a standard deviation of `noise`.
pub fn Movement.counts(self, size: Size, top: F64, noise: F64, edit rng: Rng) -> List<Int> {
  List.filled_by(size, i => {
    time = F64(max(i - @start, 0)) / @duration
    level = match @course {
      :ramp => @level_at(F64(i) / F64(size), top)
      :zigzag => @level_at((time.floor_mod(2.0) - 1.0).abs(), top)
      :swing => @level_at(time.sin(), top)
      :rise => @level_at(min(time, 1.0), top)
      :warm_up => @level_at(1.0 - (-time).exp(), top)

      // It only dips below the top now and then, by under 100 counts.
      :saturation => top - 100.0 * @reach + 400.0 * rng.float()
    }

    min(level + noise * rng.normal(), top).round().to_int_clamped()
  })
}

fn Movement.level_at(self, progress: F64, top: F64) -> F64 { top * (@base + @reach * progress) }

// A thermometer whose counts go up to `top`, before and after its span grows. That's by a share
// from `least` to a tenth.
pub fn drawn_recalibration(top: F64, least: F64, edit rng: Rng) -> (Instrument, Instrument) {
  before = Instrument { scale: (150.0 + 200.0 * rng.float()) / top, offset: 40.0 }
  growth = least * (0.1 / least).pow(rng.float())
  (before, Instrument { ..before, scale: before.scale * (1.0 + growth) })
}
