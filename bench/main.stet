// Measures size and speed on simulated logs. Its argument is how many readings each has, which by
// default is a year's worth at one a second.

import random { Rng }
import stepfinder

const readings_per_year = 365 * 86_400
const rounds = 3

const fault_codes = [-9999.0, -9998.0, -9997.0, -9996.0]

table Signal   | title: Str {
  quiet        | "steady, noise of 1 count"
  steady       | "steady, noise of 4 counts"
  noisy        | "steady, noise of 20 counts"
  single       | "through a 32-bit float"
  six_places   | "rounded to six decimals"
  three_places | "rounded to three decimals"
  two_places   | "rounded to two decimals"
  faulty       | "1% faults and strays"
  named_codes  | "outages, with named codes"
  recalibrated | "recalibrated every 10,000"
  curved       | "a curve, to four decimals"
  sweeping     | "24 bits, sweeping its range"
  stuck        | "stuck at one value"
  stepless     | "no steps"
}

// A 12-bit thermometer for 40 to 250 °C, whose level drifts slowly.
fn temperature(i: Int, noise: F64, edit rng: Rng) -> F64 {
  count = (2700.0 + 300.0 * (F64(i) / 20_000.0).sin() + noise * rng.normal()).round()
  count / 4095.0 * 210.0 + 40.0
}

fn Signal.reading(self, i: Int, edit rng: Rng) -> F64 {
  match self {
    :quiet => temperature(i, 1.0, edit rng)
    :steady => temperature(i, 4.0, edit rng)
    :noisy => temperature(i, 20.0, edit rng)
    :single => F64(F32(temperature(i, 4.0, edit rng)))
    :six_places => temperature(i, 4.0, edit rng).round_to(6)
    :three_places => temperature(i, 4.0, edit rng).round_to(3)
    :two_places => temperature(i, 4.0, edit rng).round_to(2)
    :faulty => match rng.below(200) {
      0 => F64.nan()
      1 => 178.0 + rng.normal()
      else => temperature(i, 4.0, edit rng)
    }
    :named_codes => if i % 10_000 < 300 {
      fault_codes[rng.below(fault_codes.size)]
    } else {
      temperature(i, 4.0, edit rng)
    }
    :recalibrated => temperature(i, 4.0, edit rng) * (1.0 + 0.001 * F64(i / 10_000 % 7))
    :curved => (9.0 * temperature(i, 4.0, edit rng).sqrt()).round_to(4)
    :sweeping => {
      count = (8.0e6 - 7.0e6 * (F64(i) / 100_000.0).cos() + 10.0 * rng.normal()).round()
      count / 16_777_215.0 * 500.0 - 3.2
    }
    :stuck => 178.3
    :stepless => 178.0 + rng.normal()
  }
}

fn measure(signal: Signal, size: Size) {
  var rng = random.new(1)
  readings = List.filled_by(size, i => signal.reading(i, edit rng).bits())
  codes: List<u64> = if signal == :named_codes { fault_codes.map(code => code.bits()) } else { [] }

  var log = List<u8>(), encoding = 24h, decoding = 24h
  for _ in 0..rounds {
    start = Clock.monotonic()
    log = stepfinder.encode(readings, fault_codes: codes)
    middle = Clock.monotonic()
    decoded = stepfinder.decode(log)
    encoding = min(encoding, middle - start)
    decoding = min(decoding, Clock.monotonic() - middle)
    if decoded != readings { panic("the readings didn't come back") }
  }

  recalibrations = stepfinder.segments(log).count(each => each.is_recalibration)
  figures = [F64(log.size), 1e9 * encoding.float_seconds(), 1e9 * decoding.float_seconds()]
  columns = figures.map(total => (total / F64(size)).to_fixed(2).pad_start(11)).join("")
  Console.print("{signal.title.pad_end(28)}{columns}{"{recalibrations}".pad_start(16)}")
}

fn main() -> u8 {
  size = if Env.args() is [argument] { argument.to_int() } else { readings_per_year }
  if size is some(count) and count > 0 {
    Console.print("for each reading                  bytes  encode ns  decode ns  recalibrations")
    for signal in Signal.all { measure(signal, count) }
    return 0
  }

  Log.line("the argument is how many readings to simulate")
  2
}
