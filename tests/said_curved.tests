// A log whose instrument was said to be curved never has a report.

import stepfinder
import ../signals
import ./helpers { reported }

test "a flow meter that goes from one steady level to another isn't reported" {
  flows = List.filled_by(10_000, i => {
    count = (if i < 5000 { 2700 } else { 1500 }) + signals.pattern(i)
    (250.0 * (F64(count) / 4095.0).sqrt()).round_to(3)
  })

  readings = flows.map(flow => flow.bits())
  expect reported(readings, is_curved: true) == []

  log = stepfinder.encode(readings, is_curved: true)
  expect log.size <= 10_000
  expect stepfinder.encode_floats(flows, is_curved: true) == log
}

test "a thermometer's new span is reported, unless it's said to be curved" {
  readings = signals.temperatures(10_000, 5000)
  expect reported(readings) == [5000]
  expect reported(readings, is_curved: true) == []
  expect stepfinder.encode(readings, is_curved: each(false, true)).size <= 10_000
}
