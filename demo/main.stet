// Compresses three hours of a dryer's inlet temperature, at one reading a second. The sensor drops
// out for a minute in the first hour, and is recalibrated after the second.

import random
import stepfinder

// A NaN whose payload is the transmitter's code for a broken wire.
const broken_wire: u64 = 0x7ff8_0000_0000_0e01

fn simulate_dryer() -> List<u64> {
  var rng = random.new(7)
  List.filled_by(3 * 3600, second => {
    count = (2700.0 + 40.0 * (F64(second) / 900.0).sin() + 4.0 * rng.normal()).round()
    (low, high) = if second < 7200 { (40.0, 250.0) } else { (39.6, 251.3) }
    if 1500 <= second < 1560 { broken_wire } else { (low + count / 4095.0 * (high - low)).bits() }
  })
}

fn main() {
  readings = simulate_dryer()
  Console.print("The log begins {readings[..3].map(bits => F64.from_bits(bits))}.")

  log = stepfinder.encode(readings)
  bytes_each = (F64(log.size) / F64(readings.size)).to_fixed(2)
  Console.print("{readings.size} readings take {log.size} bytes, or {bytes_each} each.")
  Console.print("Every bit comes back: {stepfinder.decode(log) == readings}")

  for segment in stepfinder.segments(log) {
    coding = if segment.calibration is some(found) {
      "steps of {found.scale.to_fixed(6)}"
    } else {
      "plain"
    }

    news = if segment.is_recalibration { ", recalibrated" } else { "" }
    Console.print("From second {segment.start}: {coding}{news}")
  }
}
