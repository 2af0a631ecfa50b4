import ./signals { thermometer }

fn grid_of(scale: F64, offset: F64) -> Grid {
  Grid { calibration: Calibration { scale, offset }, noise: 1e-12, span: 100.0 }
}

const right = grid_of(thermometer.scale, thermometer.offset)
const wrong = grid_of(0.0371, 0.01)

// Its steps include the thermometer's, so it costs one or two bits more for each reading.
const too_fine = grid_of(thermometer.scale / 3.0, thermometer.offset)

fn kind_for(readings: [u64], recorded: Grid?, proposed: Grid?) -> Kind {
  smallest(readings, recorded, proposed).0
}

fn read_all(bytes: [u8], known: Calibration?) -> List<u64> {
  var input = cursor.new(bytes), calibration = known, readings = List<u64>()
  _ = read(edit input, edit calibration, edit readings)
  readings
}

test "steps are used only where they beat plain" {
  steady = thermometer.read(signals.steady(200))
  expect kind_for(steady, right, none) == :same_steps
  expect kind_for(steady, none, right) == :new_steps
  expect kind_for(steady, none, none) == :plain
  expect kind_for(steady, wrong, wrong) == :plain

  // These are on the steps, but plain does as well without them.
  expect kind_for(thermometer.read(List.filled(1000, 7)), right, right) == :plain
}

test "a calibration is recorded only where it pays for its header" {
  steady = thermometer.read(signals.steady(1000))
  expect kind_for(steady, right, right) == :same_steps
  expect kind_for(steady, wrong, right) == :new_steps
  expect kind_for(steady[..3], right, none) == :same_steps
  expect kind_for(steady[..3], none, right) == :plain
  expect kind_for(steady[..40], too_fine, right) == :same_steps
  expect kind_for(steady, too_fine, right) == :new_steps
}

test "the smallest way is chosen at every length, and reads back" {
  steady = thermometer.read(signals.steady(150))
  recorded = each(wrong, too_fine)
  for size in 1..=steady.size {
    readings = steady[..size]
    sizes = [
      as_plain(readings).size,
      with_same_steps(readings, recorded).size,
      with_new_steps(readings, right).size,
    ]

    (kind, bytes) = smallest(readings, recorded, right)
    expect bytes.size == sizes.min()
    expect Int(kind) == sizes.find(bytes.size) and bytes[0] == Int(kind)
    expect read_all(bytes, recorded.calibration) == readings
  }
}

test "steps without a calibration, or with an impossible one, are refused" {
  readings = thermometer.read([1, 2, 3])
  expect read_all(with_same_steps(readings, right), none) fails Malformed {}

  bad = each(
    grid_of(0.0, 0.0),
    grid_of(-1.0, 0.0),
    grid_of(F64.infinity(), 0.0),
    grid_of(1.0, F64.nan()),
  )
  expect read_all(with_new_steps(readings, bad), none) fails Malformed {}

  var bytes = with_new_steps(readings, right)
  bytes[header_size + 16] = 2
  expect read_all(bytes, none) fails Malformed {}
}
