// Any part of a log can be read alone.

import stepfinder { OutOfRange }
import ../signals { thermometer }

test "a part comes back wherever it meets the edges of segments" {
  readings = thermometer.read(signals.steady(9000)) + signals.stepless(100)
  log = stepfinder.encode(readings)
  edges = [0, 1, 4095, 4096, 4097, 8192, 8999, 9000, 9001, 9100]
  for i, start in edges {
    for end in edges[i..] {
      expect stepfinder.decode_part(log, start, end - start) == readings[start..end]
    }
  }
}

test "a part that isn't all in the log is refused, with the number of readings" {
  log = stepfinder.encode([7, 8, 9])
  (start, count) = each((2, 2), (4, 0), (-1, 1), (1, -1), (1, Int.max_value()))
  expect stepfinder.decode_part(log, start, count) fails OutOfRange { reading_count: 3 }
  expect stepfinder.decode_part_floats(log, start, count) fails OutOfRange { reading_count: 3 }
  expect stepfinder.copy_part(log, start, count) fails OutOfRange { reading_count: 3 }
}

test "an empty log has an empty part" {
  expect stepfinder.decode_part(stepfinder.encode([]), 0, 0) == []
}

test "a part can be read as floats" {
  expect stepfinder.decode_part_floats(stepfinder.encode_floats([1.5, 2.5, 3.5]), 1, 2)
    == [2.5, 3.5]
}
