import ./signals { Formula, Instrument, thermometer }

fn grid_of(scale: F64, offset: F64, is_single: Bool = false) -> Grid {
  Grid { calibration: Calibration { scale, offset, is_single }, noise: 1e-4, span: 4096.0 }
}

fn written(readings: [u64], grid: Grid) -> List<u8> {
  var out = List<u8>()
  write(readings, grid, edit out)
  out
}

fn read_all(bytes: [u8], calibration: Calibration, count: Size) -> List<u64> {
  var input = cursor.new(bytes), readings = List.filled(count, u64(99))
  read(edit input, calibration, edit readings)
  expect input.is_at_end()
  readings
}

fn comes_back(readings: [u64], grid: Grid) -> Bool {
  read_all(written(readings, grid), grid.calibration, readings.size) == readings
}

test "a stepped body, worked by hand" {
  // The counts are 3, 2, none and 3. Both readings of 3 are one bit high, which is stored once.
  readings = [(11.75).bits() + 1, (11.25).bits(), 7, (11.75).bits() + 1]
  changes: List<u8> = [3, 0, 0b00_001_110, 0b010_0]
  corrections: List<u8> = [2, 0, 0b10]
  strays: List<u8> = [1, 0, 2, 1, 0b10, 4, 0, 14]
  expect written(readings, grid_of(0.5, 10.25)) == changes + corrections + strays
  expect comes_back(readings, grid_of(0.5, 10.25))
}

test "any readings come back from any grid, even a senseless one" (
  readings: List<u64>,
  grid: Grid,
) {
  expect comes_back(readings, grid)
}

test "every formula's roundings come back, and cost little" {
  formula = each(Formula.all)
  readings = Instrument { ..thermometer, formula }.read(signals.steady(4096))
  grid = grid_of(thermometer.scale, thermometer.offset, formula == :single)
  expect comes_back(readings, grid)
  expect comes_back(signals.with_faults(readings, 0.1), grid)
  expect written(readings, grid).size <= 4096
}

test "readings on both sides of zero come back, as do counts that share a memory slot" {
  counts = [-3, 0, 3, 4096 + 3, 3, -4096, 0, 1, -1, 8192]
  readings = Instrument { scale: 0.1, offset: -0.3, formula: each(Formula.all) }.read(counts)
  expect comes_back(readings + signals.fault_markers, grid_of(0.1, 0.7))
}

test "strays that are too many or out of place are refused" {
  calibration = Calibration { scale: 1.0, offset: 0.0 }
  expect read_all([0, 0, 0, 0, 1, 0, 0, 0, 2, 0, 2], calibration, 1) == [1]
  expect read_all([0, 0, 0, 0, 2, 0, 0, 0, 0, 0], calibration, 1) fails Malformed {}
  expect read_all([0, 0, 0, 0, 1, 0, 2, 0, 2, 0, 0], calibration, 1) fails Malformed {}
  expect read_all([0, 0, 0, 0, 1, 0, 1, 0, 1, 0, 0], calibration, 1) fails Malformed {}
}
