import ./signals { Formula, Instrument, thermometer }

const recalibrated = Instrument { scale: thermometer.scale * 1.003, offset: 39.79 }

fn known() -> Grid? { inference.infer(thermometer.read_steady(100)) }

test "steps that go on fitting fill the window, faults and all" {
  window = signals.with_faults(thermometer.read_steady(2000), 0.15) + thermometer.read_steady(50)
  expect next(window, known()) == Plan { size: window.size, steps: known() }
  expect next(window, none).size == window.size
}

test "a segment ends exactly where the instrument was recalibrated" {
  formula = each(Formula.all)
  size = each(100, 777)
  before = Instrument { ..thermometer, formula }.read_steady(size)
  after = Instrument { ..recalibrated, formula }.read_steady(300)
  first = next(before + after, none)
  expect first.size == size

  second = next(after, first.steps)
  expect second.size == after.size
  expect (second.steps?.calibration.scale else 0.0).is_near(recalibrated.scale, 1e-5)
}

test "a short burst off the steps stays in its segment, and a long one doesn't" {
  around = thermometer.read_steady(200)
  expect next(around + signals.stepless(30) + around, known()).size == 430
  expect next(around + signals.stepless(40) + around, known()).size == 200
}

test "an outage doesn't end a segment, however long it is" {
  around = thermometer.read_steady(200)
  outage = List.filled(1000, each(signals.fault_markers))
  expect next(around + outage + around, known()) == Plan { size: 1400, steps: known() }
}

test "readings without steps end exactly where steps begin" {
  size = each(50, 64, 1000, 1900)
  window = signals.stepless(size) + thermometer.read_steady(2000 - size)
  expect next(window, each(none, known())) == Plan { size }
  expect next(window[..size], known()) == Plan { size }
}
